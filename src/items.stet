// One item's price, in each place where it hangs and at the register.
//
// Paper can't be called back. So from the moment that a label is released, the item counts it as
// one that might be hanging, until staff say something that rules that out.
//
// - An *edition* is a number that an item gives to each change that takes a new label. A label
//   carries the edition that it was printed for, and so do its reprints.
// - A *spot* is what one of the item's places needs: which edition, and whether that label is due
//   to be printed, out for staff to hang, or up.
// - A *paper* is a label that counts, with what staff have said of it. It's outdated unless its
//   place has a spot for its edition, but it counts all the same.
//
// Say that tea's 5.00 label, of edition 0, is up, and a list asks for 6.00. The spot moves on to
// edition 1 and is due, which leaves the 5.00 paper outdated. A print adds a 6.00 paper of edition
// 1, and the spot is out. Confirming that puts the spot up and replaces the 5.00 paper. No paper is
// cheaper than the list now, so the register rises.
part cancels, confirmations, old_items

import bytes { Bytes }
import ./codes { Code }
import ./labels { Label, Place, Price, Wording }

// How far a place's latest label has got.
pub type Stage =
  | due(reprint_of: Code?)              // It has to be printed.
  | out(code: Code, reprint_of: Code?)  // It's on a sheet, for staff to hang.
  | up(Code)                            // Staff have confirmed it.

fn Stage.is_about(self, code: Code) -> Bool {
  self is :out(current, _) | :up(current) and current == code
}

// What one of an item's places needs. A label there of any other edition is outdated.
pub data Spot {
  edition: Int,
  stage: Stage,
  // The editions of other confirmed labels that said the same when a cancel went back to them.
  twins: List<Int> = [],
}

fn Spot.takes(self, edition: Int) -> Bool { edition == @edition or @twins.has(edition) }

pub type Spots = Map<Place, Spot>

// Returns the stage of this label's place, or none if the label is outdated.
fn stage_for(spots: Spots, label: Label) -> Stage? {
  spot = try spots.get(label.wording.place)
  if spot.takes(label.edition) { spot.stage } else { none }
}

fn are_all_up(spots: Spots) -> Bool { spots.all((_, spot) => spot.stage is :up(_)) }

// A label that might be hanging, now or later.
pub data Paper {
  label: Label,
  // Once the label is confirmed, this is the first sheet that hadn't been released at that time.
  confirmed_before: Int?,
  // Staff singled it out as lost, so what they go on to say of its sheet isn't about it.
  is_lost: Bool = false,
  no_undo: NoUndo? = none,
}

fn Paper.is_current(self, code: Code, place: Place, spot: Spot) -> Bool {
  @label.code == code and @label.wording.place == place and spot.takes(@label.edition)
}

fn Paper.was_never_sent(self, first: Int, last_begun: Int) -> Bool {
  @label.code.sheet >= first and @label.code.sheet > last_begun and @confirmed_before is none
}

pub type Item {
  pub readonly sku: Text,
  pub readonly wanted: Wording,  // What the latest change asked for. Its place is the home.
  pub readonly edition: Int,     // The last one that any place was given.
  pub readonly register: Price,
  pub readonly spots: Spots,  // The home and the displays.
  pub readonly papers: List<Paper>,
  pub readonly replaced: List<Replaced> = [],
  pub readonly cancels: List<Cancel> = [],  // The oldest is first.
}
  // The register never charges more than a label that might be hanging, or than the latest list.
  claim every paper in @papers { @register <= paper.label.wording.price }
  claim @register <= @wanted.price

  // A price only goes up once every place has a confirmed label for the latest change. It does go
  // up then, unless a cheaper label might be hanging.
  claim @spots.has(@wanted.place)
  claim every method { @register <= old @register or @is_up_everywhere() }
  // allow(slow-guard): both loops are over one item's places.
  claim every place, spot in @spots {
    if spot.stage is :up(code) {
      @papers.any(
        paper => paper.is_current(code, place, spot) and paper.confirmed_before is not none
      )
    }
  }
  claim if @register < @wanted.price and are_all_up(@spots) {
    @papers.any(paper => paper.label.wording.price < @wanted.price)
  }

  // A label that staff are to hang exists, and says what the latest change asked for.
  // allow(slow-guard): both loops are over one item's places.
  claim every place, spot in @spots {
    if spot.stage is :out(code, _) {
      @papers.any(paper => paper.is_current(code, place, spot) and paper.confirmed_before is none)
    }
  }
  claim every paper in @papers {
    paper.label.sku == @sku
      and paper.label.edition <= @edition
      and (stage_for(@spots, paper.label) is none or says(paper.label, @wanted))
  }

  // Only a cancel goes back to an earlier edition, so otherwise a label that's outdated stays so.
  claim every _, spot in @spots { spot.edition <= @edition }
  claim every method except [cancel] {
    @edition >= old @edition and every place, spot in @spots {
      (spot.edition > old @edition and spot.twins.is_empty())
        or ((old @spots).get(place) is some(was) and spot.has_same_editions(was))
    }
  }

  // A label is confirmed only after its own release, so it never gives way to an earlier one.
  claim every paper in @papers {
    if paper.confirmed_before is some(sheet) { paper.label.code.sheet < sheet }
  }

  // A label only goes without the reprint mark if no copy of it might be about.
  claim every paper in @papers {
    match stage_for(@spots, paper.label) {
      some(:due(none)) => false
      some(:out(code, none)) => paper.label.code == code and paper.confirmed_before is none
      else => true
    }
  }

  // All of that still holds if a replaced label is brought back.
  claim every gone in @replaced {
    gone.label.sku == @sku
      and gone.label.edition <= @edition
      and (stage_for(@spots, gone.label) is none or says(gone.label, @wanted))
      and gone.label.code.sheet < gone.confirmed_before
  }
  claim every gone in @replaced {
    stage_for(@spots, gone.label) is not some(:due(none) | :out(_, none))
  }

  // Only a cancel changes which labels are cancelled.
  claim every method except [cancel] { identical(@cancels, old @cancels) }

  // No list, cancel, print, loss or recovery makes it forget what a label replaced.
  claim every method except [confirm, unconfirm, discard] { @replaced == old @replaced }

// This is the only way that a price goes up. It takes an item's fields and not the item, since the
// item's claims needn't hold until it has run.
fn raise_if_safe(edit register: Price, listed: Price, spots: Spots, papers: [Paper]) {
  if are_all_up(spots) and papers.all(paper => paper.label.wording.price >= listed) {
    register = listed
  }
}

fn just_home(place: Place, spot: Spot) -> Spots {
  var spots = Spots()
  spots[place] = spot
  spots
}

fn says(label: Label, wanted: Wording) -> Bool {
  label.wording.name == wanted.name and label.wording.price == wanted.price
}

// An item that has no label on any shelf yet.
pub fn Item.new(sku: Str, wanted: Wording) -> Item {
  claim result.sku == sku and result.wanted == wanted and result.register == wanted.price
  claim result.papers.is_empty()
  claim every place, spot in result.spots { place == wanted.place and spot.stage == :due(none) }

  spots = just_home(wanted.place, Spot { edition: 0, stage: :due(none) })
  Item { sku, wanted, edition: 0, register: wanted.price, spots, papers: [] }
}

pub fn Item.is_outdated(self, label: Label) -> Bool {
  claim result == not @is_latest(label)

  stage_for(@spots, label) is none
}

// The label is in a place that the item has, and was printed for the latest change there, or for
// one that a cancel has gone back to.
pub spec fn Item.is_latest(self, label: Label) -> Bool {
  @spots.get(label.wording.place) is some(spot)
    and (spot.edition == label.edition or spot.twins.has(label.edition))
}

spec fn Spot.has_same_editions(self, was: Spot) -> Bool {
  @edition == was.edition and @twins == was.twins
}

// The place is due a label that isn't a reprint, and all that were printed before are outdated
// there.
pub spec fn Item.is_due_afresh(self, place: Place, was: Item) -> Bool {
  @spots.get(place) is some(spot)
    and spot.stage == :due(none)
    and spot.edition > was.edition
    and spot.twins.is_empty()
}

pub spec fn Item.is_up_everywhere(self) -> Bool {
  every _, spot in @spots { spot.stage is :up(_) }
}

pub spec fn Item.has_same_places(self, was: Item) -> Bool {
  (every place, _ in @spots { was.spots.has(place) }) and every place, spot in was.spots {
    @spots.get(place) is some(now) and now.has_same_editions(spot)
  }
}

// Returns whether this label could have been printed for this item.
pub fn Item.owns(self, label: Label) -> Bool {
  label.sku == @sku and label.edition <= @edition and (@is_outdated(label) or says(label, @wanted))
}

pub fn Item.counts(self, label: Label) -> Bool { @papers.any(paper => paper.label == label) }

// Returns whether this label is still about, and nobody has said that it's up or lost.
pub fn Item.is_left_on_sheet(self, label: Label) -> Bool {
  @papers.any(
    paper => paper.label == label and paper.confirmed_before is none and not paper.is_lost
  )
}

pub fn Item.is_lost(self, label: Label) -> Bool {
  @papers.any(paper => paper.label == label and paper.confirmed_before is none and paper.is_lost)
}

// Returns the labels that staff have to look for, since hanging the latest won't account for them.
pub fn Item.strays(self, next_sheet: Int) -> List<Label> {
  @papers.filter(paper => @is_stray(paper, next_sheet)).map(paper => paper.label)
}

fn Item.is_stray(self, paper: Paper, next_sheet: Int) -> Bool {
  place = paper.label.wording.place
  spot = @spots.get(place) else return true
  match spot.stage {
    :due(_) => not paper.gives_way_to(next_sheet, place)
    :out(code, _) => paper.label.code != code and not paper.gives_way_to(code.sheet, place)
    // Once the latest is up it accounts for no more, even if `unconfirm` brings one back.
    :up(code) => paper.label.code != code
  }
}

pub fn Item.has_display(self, place: Place) -> Bool { place != @wanted.place and @spots.has(place) }

pub fn Item.change(edit self, wanted: Wording) {
  require not @has_display(wanted.place)

  // A cut is charged at once, and an increase isn't.
  claim @register == if wanted.price < old @register { wanted.price } else { old @register }
  claim @wanted == wanted and @papers == old @papers
  claim if wanted == old @wanted {
    self == old self
  } else {
    @is_due_afresh(wanted.place, old self)
  }

  // The displays stay where they are, and take a new label just for a new price or name.
  claim every place, _ in @spots {
    place == wanted.place or (place != (old @wanted).place and (old @spots).has(place))
  }

  claim every place, was in old @spots {
    if place != (old @wanted).place {
      if wanted.price == (old @wanted).price and wanted.name == (old @wanted).name {
        @spots.get(place) == was
      } else {
        @is_due_afresh(place, old self)
      }
    }
  }

  if wanted == @wanted { return }
  if wanted.price < @register { @register = wanted.price }
  @edition += 1
  due = Spot { edition: @edition, stage: :due(none) }
  if wanted.price != @wanted.price or wanted.name != @wanted.name {
    for _, edit spot in @spots { spot = due }
  }

  _ = @spots.swap_remove(@wanted.place)
  @spots[wanted.place] = due
  @wanted = wanted
}

// Returns false if the item has this place already.
pub fn Item.add_display(edit self, place: Place) -> Bool {
  claim result == not (old @spots).has(place)
  claim if result { @is_due_afresh(place, old self) } else { identical(self, old self) }
  claim every other, was in old @spots { @spots.get(other) == was }
  claim every other, _ in @spots { other == place or (old @spots).has(other) }
  claim @register == old @register and @wanted == old @wanted and @papers == old @papers

  if @spots.has(place) { return false }
  @edition += 1
  @spots[place] = Spot { edition: @edition, stage: :due(none) }
  true
}

// Returns false if the item has no display there. Its labels there go on counting.
pub fn Item.end_display(edit self, place: Place) -> Bool {
  claim result == (place != @wanted.place and (old @spots).has(place))
  claim if result { not @spots.has(place) } else { identical(self, old self) }
  claim every other: Place {
    other == place or @spots.get(other) == (old @spots).get(other)
  }

  claim @wanted == old @wanted and @papers == old @papers

  if not @has_display(place) { return false }
  _ = @spots.swap_remove(place)
  raise_if_safe(edit @register, @wanted.price, @spots, @papers)
  true
}

// Makes the label that's due in this place, which might be hanging from now on.
pub fn Item.release(edit self, place: Place, code: Code) -> Label {
  require @spots.get(place)?.stage is some(:due(_))
  claim result.code == code and result.sku == @sku
  claim result.wording == Wording { ..@wanted, place } and @is_latest(result)
  claim (old @spots)[place].stage == :due(result.reprint_of)
  claim @spots[place].stage == :out(code, result.reprint_of)
  claim @has_same_places(old self)
  claim every other, was in old @spots { other == place or @spots[other] == was }
  claim @papers == old @papers + [Paper { label: result, confirmed_before: none }]
  claim @register == old @register

  edit spot = @spots[place]
  reprint_of = if spot.stage is :due(earlier) { earlier } else { none }
  wording = Wording { ..@wanted, place }
  label = Label { code, sku: @sku, wording, edition: spot.edition, reprint_of }
  spot.stage = :out(code, reprint_of)
  @papers.push(Paper { label, confirmed_before: none })
  label
}

// Staff have destroyed this label, or know that it never came out of the printer.
pub fn Item.discard(edit self, code: Code) {
  claim @papers == (old @papers).filter(paper => paper.label.code != code)
  claim @replaced == (old @replaced).filter(gone => gone.label.code != code)
  claim @has_same_places(old self)
  claim every place, was in old @spots {
    @spots[place].stage == if was.stage.is_about(code) { :due(code) } else { was.stage }
  }

  @reprint(code)
  @papers.retain(paper => paper.label.code != code)
  @replaced.retain(gone => gone.label.code != code)
  raise_if_safe(edit @register, @wanted.price, @spots, @papers)
}

// This label can't be counted on to be hung, but it might be.
pub fn Item.reprint(edit self, code: Code) {
  claim @papers == old @papers and @register == old @register
  claim @has_same_places(old self)
  claim every place, was in old @spots {
    @spots[place].stage == if was.stage.is_about(code) { :due(code) } else { was.stage }
  }

  for _, edit spot in @spots {
    if spot.stage.is_about(code) { spot.stage = :due(code) }
  }
}

// This label is lost, so no other can take its place, even if it was confirmed. From now on, only
// its own code can confirm or discard it. Call `reprint` first.
pub fn Item.mark_lost(edit self, label: Label) {
  require not @spots.any((_, spot) => spot.stage.is_about(label.code))
  claim not @is_left_on_sheet(label)
  claim identical(@spots, old @spots) and @register == old @register

  for edit paper in @papers {
    if paper.label == label {
      paper.confirmed_before = none
      paper.is_lost = true
    }
  }
}

// A print of the sheets from `first` on has died. They're sent one at a time, so those before
// `last_begun` are printed, those after it aren't, and nobody knows about that one.
pub fn Item.recover(edit self, first: Int, last_begun: Int) {
  // No label that may have left the program is forgotten.
  claim every paper in old @papers { paper.label.code.sheet > last_begun or @papers.has(paper) }

  // A label is due again just when it may not have come out.
  claim @has_same_places(old self)
  claim every place, was in old @spots {
    if was.stage is :out(code, reprint_of) and code.sheet >= first and code.sheet >= last_begun {
      @spots[place].stage is :due(earlier)
        and earlier == if code.sheet > last_begun { reprint_of } else { code }
    } else {
      @spots[place] == was
    }
  }

  for _, edit spot in @spots {
    if spot.stage is :out(code, reprint_of) and code.sheet >= first and code.sheet >= last_begun {
      spot.stage = :due(if code.sheet == last_begun { code } else { reprint_of })
    }
  }

  @papers.retain(paper => not paper.was_never_sent(first, last_begun))
  raise_if_safe(edit @register, @wanted.price, @spots, @papers)
}
