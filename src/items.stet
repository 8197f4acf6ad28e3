// One item's price, on the shelf and at the register.
//
// Paper can't be called back. So from the moment that a label is released, the item counts it as
// one that might be hanging, until staff say something that rules that out.
import bytes { Bytes }
import ./codes { Code }
import ./labels { Label, Place, Price, Wording }

// How far the label for the latest change has got.
pub type Stage =
  | due(reprint_of: Code?)              // It has to be printed.
  | out(code: Code, reprint_of: Code?)  // It's on a sheet, for staff to hang.
  | up(Code)                            // Staff have confirmed it.

fn Stage.is_about(self, code: Code) -> Bool {
  self is :out(current, _) | :up(current) and current == code
}

// A label that might be hanging, now or later.
pub data Paper {
  label: Label,
  // Once the label is confirmed, this is the first sheet that hadn't been released at that time.
  confirmed_before: Int?,
  // Staff singled it out as lost, so what they go on to say of its sheet isn't about it.
  is_set_aside: Bool = false,
  no_undo: NoUndo? = none,
}

// Why it isn't known what a label's confirmations replaced, so that they can't be taken back.
pub type NoUndo = brought_back | older_build

pub Paper is Bytes {
  version = 2

  // Sheet 0 replaced nothing, and has to read as `init` makes it, so that `init` can be repeated.
  fn upgrade(take old: PaperV1) -> Paper {
    is_unrecorded = old.confirmed_before is not none and old.label.code.sheet != 0
    Paper {
      label: old.label,
      confirmed_before: old.confirmed_before,
      is_set_aside: old.is_set_aside,
      no_undo: if is_unrecorded { :older_build } else { none },
    }
  }
}

data PaperV1 { label: Label, confirmed_before: Int?, is_set_aside: Bool = false }

pub PaperV1 is Bytes

// A label that stopped counting when its successor was confirmed, which may have been a mistake.
pub data Replaced { label: Label, confirmed_before: Int, successor: Code }

// Staff may report labels in another order than they hung them. So a label is only known to have
// taken another's place if that one was already confirmed when this one's sheet was released.
fn Paper.gives_way_to(self, newer_sheet: Int, place: Place) -> Bool {
  @confirmed_before is some(sheet) and sheet <= newer_sheet and @label.wording.place == place
}

// The same rule for claims, which mustn't share a slip with the code. Nothing is replaced in a
// place that the item has left.
pub spec fn Item.would_replace(self, paper: Paper, newer: Label) -> Bool {
  newer.wording.place == @wanted.place
    and paper.confirmed_before is some(first_unreleased)
    and newer.code.sheet >= first_unreleased
    and newer.wording.place == paper.label.wording.place
}

fn Paper.is_current(self, code: Code, edition: Int) -> Bool {
  @label.code == code and @label.edition == edition
}

fn Paper.was_never_sent(self, first: Int, last_begun: Int) -> Bool {
  @label.code.sheet >= first and @label.code.sheet > last_begun and @confirmed_before is none
}

pub type Item {
  pub readonly sku: Text,
  pub readonly wanted: Wording,  // What the latest change asked for.
  pub readonly edition: Int,     // How many changes there have been.
  pub readonly register: Price,
  pub readonly stage: Stage,
  pub readonly papers: List<Paper>,
  pub readonly replaced: List<Replaced> = [],
}
  // The register never charges more than a label that might be hanging, or than the latest list.
  claim every paper in @papers { @register <= paper.label.wording.price }
  claim @register <= @wanted.price

  // A price only goes up once a label for the latest change is confirmed. It does go up then,
  // unless a cheaper label might be hanging.
  claim every method { @register <= old @register or @stage is :up(_) }
  claim if @stage is :up(code) {
    @papers.any(paper => paper.is_current(code, @edition) and paper.confirmed_before is not none)
  }
  claim if @stage is :up(_) and @register < @wanted.price {
    @papers.any(paper => paper.label.wording.price < @wanted.price)
  }

  // A label that staff are to hang exists, and says what the latest change asked for.
  claim if @stage is :out(code, _) {
    @papers.any(paper => paper.is_current(code, @edition) and paper.confirmed_before is none)
  }
  claim every paper in @papers {
    paper.label.sku == @sku
      and paper.label.edition <= @edition
      and (paper.label.edition < @edition or paper.label.wording == @wanted)
  }

  // A label is confirmed only after its own release, so it never gives way to an earlier one.
  claim every paper in @papers {
    if paper.confirmed_before is some(sheet) { paper.label.code.sheet < sheet }
  }

  // A label only goes without the reprint mark if no copy of it might be about.
  claim if @stage == :due(none) { @papers.all(paper => paper.label.edition != @edition) }
  claim if @stage is :out(code, none) {
    @papers.all(
      paper => paper.label.edition != @edition
        or (paper.label.code == code and paper.confirmed_before is none)
    )
  }

  // All of that still holds if a replaced label is brought back.
  claim every gone in @replaced {
    gone.label.sku == @sku
      and gone.label.edition <= @edition
      and (gone.label.edition < @edition or gone.label.wording == @wanted)
      and gone.label.code.sheet < gone.confirmed_before
  }
  claim if @stage is :due(none) | :out(_, none) {
    @replaced.all(gone => gone.label.edition != @edition)
  }

  // No list, print, loss or recovery makes it forget what a label replaced.
  claim every method except [confirm, unconfirm, discard] { @replaced == old @replaced }

pub Item is Bytes

// An item that has no label on any shelf yet.
pub fn Item.new(sku: Str, wanted: Wording) -> Item {
  claim result.sku == sku and result.wanted == wanted and result.register == wanted.price
  claim result.stage == :due(none) and result.papers.is_empty()

  Item { sku, wanted, edition: 0, register: wanted.price, stage: :due(none), papers: [] }
}

// Returns whether this label could have been printed for this item.
pub fn Item.owns(self, label: Label) -> Bool {
  label.sku == @sku
    and label.edition <= @edition
    and (label.edition < @edition or label.wording == @wanted)
}

pub fn Item.counts(self, label: Label) -> Bool { @papers.any(paper => paper.label == label) }

pub spec fn Item.remembers(self, label: Label, successor: Code) -> Bool {
  @replaced.any(gone => gone.label == label and gone.successor == successor)
}

// Returns whether this label is still about, and nobody has said that it's up or set it aside.
pub fn Item.is_left_on_sheet(self, label: Label) -> Bool {
  @papers.any(
    paper => paper.label == label and paper.confirmed_before is none and not paper.is_set_aside
  )
}

pub fn Item.is_set_aside(self, label: Label) -> Bool {
  @papers.any(
    paper => paper.label == label and paper.confirmed_before is none and paper.is_set_aside
  )
}

// Returns the labels that staff have to look for, since hanging the latest won't account for them.
pub fn Item.strays(self, next_sheet: Int) -> List<Label> {
  latest: Code? = match @stage {
    :due(_) => none
    :out(code, _) | :up(code) => code
  }

  // Once the latest is up it accounts for no more, even if `unconfirm` brings one back.
  sheet = latest?.sheet else next_sheet
  @papers
    .filter(
      paper => paper.label.code != latest
        and (@stage is :up(_) or not paper.gives_way_to(sheet, @wanted.place))
    )
    .map(paper => paper.label)
}

pub fn Item.change(edit self, wanted: Wording) {
  // A cut is charged at once, and an increase isn't.
  claim @register == if wanted.price < old @register { wanted.price } else { old @register }
  claim @wanted == wanted and @papers == old @papers
  claim if wanted == old @wanted {
    self == old self
  } else {
    @stage == :due(none) and @edition > old @edition
  }

  if wanted == @wanted { return }
  if wanted.price < @register { @register = wanted.price }
  @wanted = wanted
  @edition += 1
  @stage = :due(none)
}

// Makes the label that's due, which might be hanging from now on.
pub fn Item.release(edit self, code: Code) -> Label {
  require @stage is :due(_)
  claim result.code == code and result.sku == @sku
  claim result.wording == @wanted and result.edition == @edition
  claim old @stage == :due(result.reprint_of) and @stage == :out(code, result.reprint_of)
  claim @papers == old @papers + [Paper { label: result, confirmed_before: none }]
  claim @register == old @register

  reprint_of = if @stage is :due(earlier) { earlier } else { none }
  label = Label { code, sku: @sku, wording: @wanted, edition: @edition, reprint_of }
  @papers.push(Paper { label, confirmed_before: none })
  @stage = :out(code, reprint_of)
  label
}

// Staff have hung this label. It may be one that was thought to be gone.
pub fn Item.confirm(edit self, label: Label, next_sheet: Int) {
  require @owns(label) and label.code.sheet < next_sheet

  // An outdated label never raises the price, and never stands in for the current one.
  claim if label.edition != @edition { @register <= old @register }
  claim if label.wording.place != @wanted.place { @stage == old @stage }
  claim if label.edition != @edition and label.wording.place == @wanted.place {
    @stage is not :up(_)
  }

  claim if label.edition == @edition { @stage == :up(label.code) }

  // The label stands confirmed. Nothing else is added, and no moment but the present is recorded.
  claim @papers.any(paper => paper.label == label and paper.confirmed_before is not none)
  claim every paper in @papers {
    (old @papers).has(paper)
      or paper == Paper { label, confirmed_before: next_sheet, no_undo: paper.no_undo }
  }

  // It takes the place of just those that were confirmed there before it was released. The others
  // stay as they were, so a repeated confirmation keeps the moment of the first.
  claim every paper in old @papers {
    if (old self).would_replace(paper, label) {
      not @papers.has(paper)
    } else {
      @papers.has(paper) or (paper.label == label and paper.confirmed_before is none)
    }
  }

  // Those are remembered, along with all that was replaced earlier by a label that still counts.
  claim every paper in old @papers {
    if (old self).would_replace(paper, label) { @remembers(paper.label, label.code) }
  }

  claim every gone in old @replaced {
    if @papers.any(paper => paper.label.code == gone.successor) {
      @remembers(gone.label, gone.successor)
    }
  }

  // Nothing else is remembered, and no moment is made up.
  claim every gone in @replaced {
    (old @replaced).has(gone)
      or (gone.label == label and gone.confirmed_before == next_sheet)
      or (gone.successor == label.code
        and (old @papers).any(
          paper => paper.label == gone.label
            and paper.confirmed_before == gone.confirmed_before
            and (old self).would_replace(paper, label)
        ))
  }

  if label.wording.price < @register { @register = label.wording.price }
  place = label.wording.place
  has_place = place == @wanted.place
  for paper in @papers {
    if has_place
        and paper.gives_way_to(label.code.sheet, place)
        and paper.confirmed_before is some(confirmed_before) {
      @replaced.push(Replaced { label: paper.label, confirmed_before, successor: label.code })
    }
  }

  // If a replaced label has turned up again, this is the moment that it comes back with.
  if not @papers.any(paper => paper.label == label and paper.confirmed_before is not none) {
    for edit gone in @replaced {
      if gone.label == label { gone.confirmed_before = next_sheet }
    }
  }

  if has_place {
    @papers.retain(paper => not paper.gives_way_to(label.code.sheet, place))
  }

  match @papers.find_where(paper => paper.label == label) {
    some(at) => if @papers[at].confirmed_before is none {
      @papers[at] = Paper { ..@papers[at], confirmed_before: next_sheet, is_set_aside: false }
    }
    none => @papers.push(Paper { label, confirmed_before: next_sheet })
  }

  // Only a label that counts can be taken back, so no history builds up.
  @replaced.retain(gone => @papers.any(paper => paper.label.code == gone.successor))

  if label.edition == @edition {
    @stage = :up(label.code)
  } else if has_place and @stage is :up(covered) {
    @stage = :due(covered)
  }

  if may_raise(@stage, @papers, @wanted.price) { @register = @wanted.price }
}

// This label wasn't up after all, so the ones that it was thought to replace might still be.
pub fn Item.unconfirm(edit self, code: Code) {
  // The register never rises, and only falls as far as a label that counts.
  claim @register <= old @register
  claim @register == old @register or @papers.any(paper => paper.label.wording.price == @register)

  // The label is unconfirmed. Nothing else changes about those that counted, so a lost one stays
  // lost.
  claim @papers.all(paper => paper.label.code != code or paper.confirmed_before is none)
  claim every paper in old @papers {
    @papers.has(
      if paper.label.code == code { Paper { ..paper, confirmed_before: none } } else { paper }
    )
  }

  // Just the labels that it replaced count again, confirmed as they were.
  claim every paper in @papers {
    (old self).counts(paper.label) or (old self).remembers(paper.label, code)
  }

  claim every gone in old @replaced {
    if gone.successor == code { @counts(gone.label) }
  }

  claim every paper in @papers {
    (old @papers).has(paper)
      or paper.label.code == code
      or (paper.no_undo == :brought_back
        and (old @replaced).any(
          gone => gone.successor == code
            and gone.label == paper.label
            and gone.confirmed_before == paper.confirmed_before
        ))
  }

  claim if old @stage == :up(code) {
    @stage is :out(current, _) and current == code
  } else {
    @stage == old @stage
  }

  for gone in @replaced {
    if gone.successor == code and not @papers.any(paper => paper.label == gone.label) {
      @papers.push(Paper {
        label: gone.label,
        confirmed_before: gone.confirmed_before,
        no_undo: :brought_back,
      })

      if gone.label.wording.price < @register { @register = gone.label.wording.price }
    }
  }

  @replaced.retain(gone => gone.successor != code)
  for edit paper in @papers {
    if paper.label.code == code { paper.confirmed_before = none }
  }

  // It has been printed, so any further copy is a reprint of it.
  if @stage == :up(code) { @stage = :out(code, code) }
}

// Staff have destroyed this label, or know that it never came out of the printer.
pub fn Item.discard(edit self, code: Code) {
  claim @papers == (old @papers).filter(paper => paper.label.code != code)
  claim @replaced == (old @replaced).filter(gone => gone.label.code != code)
  claim @stage == if (old @stage).is_about(code) { :due(code) } else { old @stage }

  @papers.retain(paper => paper.label.code != code)
  @replaced.retain(gone => gone.label.code != code)
  if @stage.is_about(code) { @stage = :due(code) }
  if may_raise(@stage, @papers, @wanted.price) { @register = @wanted.price }
}

// This label can't be counted on to be hung, but it might be.
pub fn Item.reprint(edit self, code: Code) {
  claim @papers == old @papers and @register == old @register
  claim @stage == if (old @stage).is_about(code) { :due(code) } else { old @stage }

  if @stage.is_about(code) { @stage = :due(code) }
}

// This label is lost, so no other can take its place, even if it was confirmed. From now on, only
// its own code can confirm or discard it. Call `reprint` first.
pub fn Item.set_aside(edit self, label: Label) {
  require not @stage.is_about(label.code)
  claim not @is_left_on_sheet(label)
  claim @stage == old @stage and @register == old @register

  for edit paper in @papers {
    if paper.label == label {
      paper.confirmed_before = none
      paper.is_set_aside = true
    }
  }
}

// A print of the sheets from `first` on has died. They're sent one at a time, so those before
// `last_begun` are printed, those after it aren't, and nobody knows about that one.
pub fn Item.recover(edit self, first: Int, last_begun: Int) {
  // No label that may have left the program is forgotten.
  claim every paper in old @papers { paper.label.code.sheet > last_begun or @papers.has(paper) }

  // A label is due again just when it may not have come out.
  claim if old @stage is :out(code, reprint_of)
      and code.sheet >= first
      and code.sheet >= last_begun {
    @stage is :due(earlier) and earlier == if code.sheet > last_begun { reprint_of } else { code }
  } else {
    @stage == old @stage
  }

  if @stage is :out(code, reprint_of) and code.sheet >= first and code.sheet >= last_begun {
    @stage = :due(if code.sheet == last_begun { code } else { reprint_of })
  }

  @papers.retain(paper => not paper.was_never_sent(first, last_begun))
  if may_raise(@stage, @papers, @wanted.price) { @register = @wanted.price }
}

fn may_raise(stage: Stage, papers: [Paper], price: Price) -> Bool {
  stage is :up(_) and papers.all(paper => paper.label.wording.price >= price)
}
