// All of a store's items, and the grouping of their labels into sheets.
import bytes { Bytes }
import ./codes { Code }
import ./items { Item, Paper }
import ./labels { Label, Place, Price, Wording }

pub const labels_per_sheet = 16

// One row of a list. What it leaves out stays as it was.
pub data Change { sku: Text, price: Price, name: Text? = none, place: Place? = none }

// An item in one place.
pub data Posting { sku: Text, place: Place }

pub type ListError =
  | listed_twice(Text)
  | bad_repeat(Text)
  | incomplete_new_item(Text)
  | other_zeros(new: Text, known: Text)
  | moves_onto_display(Posting)
  | unknown_sku(Text)
  | ends_home(Posting)

pub ListError is Shown {
  fn text(self) -> Text {
    match self {
      :listed_twice(sku) => "SKU {sku} is listed twice"
      :bad_repeat(sku) =>
        "SKU {sku} is listed twice, which needs the same price and name in another place"
      :incomplete_new_item(sku) => "SKU {sku} is new, so it needs a name, aisle, bay and shelf"
      :other_zeros(new, known) =>
        "SKU {new} is new, but differs from SKU {known} only by leading zeros"
      :moves_onto_display(at) => "SKU {at.sku} can't move to {at.place}, where it has a display"
      :unknown_sku(sku) => "there's no SKU {sku}"
      :ends_home(at) => "{at.place} is the home of SKU {at.sku}, so it can't be ended"
    }
  }
}

// A print that died. It had released the sheets `first..end`, and begun those up to `last_begun`.
pub data DeadPrint { first: Int, end: Int, last_begun: Int }

pub type Store {
  pub readonly items: Map<Text, Item>,
  pub readonly next_sheet: Int,
  // The sheets from this one on were released, but aren't known to have reached the printer.
  pub readonly printing_from: Int? = none,
  pub readonly dead_prints: List<DeadPrint> = [],
}
  claim every sku, item in @items { item.sku == sku }

  // Every label was released, and confirmed, before the next sheet. No sheet's number is used
  // twice.
  claim every _, item in @items {
    every paper in item.papers {
      paper.label.code.sheet < @next_sheet
        and (paper.confirmed_before else @next_sheet) <= @next_sheet
    }
  }
  claim every _, item in @items {
    every gone in item.replaced { gone.confirmed_before <= @next_sheet }
  }
  claim every method { @next_sheet >= old @next_sheet }

  // Only a report from staff, or a recovery, makes the store forget a label.
  claim every method except [confirm, discard, recover] {
    every sku, was in old @items {
      @items.get(sku) is some(now)
        and every paper in was.papers { now.papers.any(kept => kept.label == paper.label) }
    }
  }

  // Only those, or a report that it's lost or wasn't up, change what's known of a label.
  claim every method except [confirm, discard, recover, mark_lost, unconfirm] {
    every sku, was in old @items {
      @items.get(sku) is some(now) and every paper in was.papers { now.papers.has(paper) }
    }
  }

  // Only a confirmation or a cancel makes a place's label stand confirmed, and a price can't rise
  // until all do.
  claim every method except [confirm, cancel] {
    every sku, now in @items {
      every place, spot in now.spots {
        if spot.stage is :up(_) {
          (old @items).get(sku) is some(was) and was.spots.get(place) == spot
        }
      }
    }
  }
  claim every method {
    every sku, was in old @items {
      @items.get(sku) is some(now) and (now.register <= was.register or now.is_up_everywhere())
    }
  }

  // Only a recovery changes what's known of dead prints.
  claim every method except [recover] { @dead_prints == old @dead_prints }

  // Only a list of changes or a cancel changes what an item should cost. Only lists and cancels
  // change where it hangs, or which of its labels are outdated.
  claim every method except [apply, cancel] {
    every sku, was in old @items { @items[sku].wanted == was.wanted }
  }
  claim every method except [apply, add_displays, end_displays, cancel] {
    every sku, was in old @items {
      @items[sku].edition == was.edition and @items[sku].has_same_places(was)
    }
  }

pub Store is Bytes { is_saved = true }

// Starts from the labels that are hanging already, which count as sheet 0. An item's first row is
// its home, and the rest are its displays.
pub fn Store.new(catalog: [Change]) -> Store {
  claim if succeeds {
    every row in catalog {
      result.items.get(row.sku) is some(item)
        and item.register == row.price
        and item.papers.any(
          paper => paper.label.wording.price == row.price and paper.label.wording.place == row.place
        )
        and row.place is some(place)
        and item.spots.has(place)
    }
  }

  var store = Store { items: Map(), next_sheet: 1 }
  for index, row in catalog {
    invariant every done in catalog[..index] {
      store.items.get(done.sku) is some(item)
        and item.register == done.price
        and item.papers.any(
          paper => paper.label.wording.price == done.price
            and paper.label.wording.place == done.place
        )
        and done.place is some(place)
        and item.spots.has(place)
    }

    invariant every _, item in store.items {
      item.register == item.wanted.price
        and every paper in item.papers { item.spots.has(paper.label.wording.place) }
    }

    if edit store.items.get(row.sku) is some(item) {
      place = row.place else fail ListError.bad_repeat(row.sku)
      is_alike = row.price == item.wanted.price and row.name == item.wanted.name
      if not (is_alike and item.add_display(place)) { fail ListError.bad_repeat(row.sku) }
      hang_at_init(edit item, place, slot: index + 1)
    } else {
      var item = new_item(row)
      hang_at_init(edit item, item.wanted.place, slot: index + 1)
      store.items[row.sku] = item
    }
  }

  store
}

fn hang_at_init(edit item: Item, place: Place, slot: Int) {
  proved require item.papers.all(paper => paper.label.wording.place != place)
  proved require item.register == item.wanted.price
  claim item.wanted == old item.wanted and item.register == old item.register
  claim item.sku == old item.sku and item.has_same_places(old item) and item.spots.has(place)
  claim every paper in old item.papers { item.papers.has(paper) }
  claim item.papers.any(paper => paper.label.wording == Wording { ..item.wanted, place })
  claim every paper in item.papers {
    (old item.papers).has(paper) or paper.label.wording.place == place
  }

  item.confirm(item.release(place, Code { sheet: 0, slot }), next_sheet: 1)
}

fn new_item(row: Change) -> Item {
  (some(name), some(place)) = (row.name, row.place) else fail ListError.incomplete_new_item(row.sku)
  Item(row.sku, Wording { name, place, price: row.price })
}

// If this fails, some of the changes may have been made, so don't save the store.
pub fn Store.apply(edit self, changes: [Change]) {
  // No list raises a price, or makes the store forget a label.
  claim every sku, was in old @items {
    @items.get(sku) is some(now) and now.register <= was.register and now.papers == was.papers
  }

  // Every row is taken, so no item costs more than its row says. No other item changes.
  claim if succeeds {
    every change in changes {
      @items.get(change.sku) is some(item) and has_taken(item, change)
    }
  }

  claim every sku, was in old @items {
    changes.any(change => change.sku == sku) or @items[sku] == was
  }

  // A new item has no label yet, so it's charged its price at once.
  claim every sku, item in @items {
    (old @items).has(sku) or (item.register == item.wanted.price and item.papers.is_empty())
  }

  // No home lands on a display, and no display is added or ended.
  claim if succeeds {
    changes.all(change => not moves_onto_display(old @items, change))
  }

  claim every sku, was in old @items {
    every place: Place { @items[sku].has_display(place) == was.has_display(place) }
  }

  // No SKU is added that the store had with more or fewer leading zeros.
  claim if succeeds {
    changes.all(change => not has_other_zeros(old @items, change.sku))
  }

  // A list is only refused for that, a repeated SKU, a new one that lacks something, or a move onto
  // a display.
  claim if fails {
    any at, change in changes {
      changes[..at].any(earlier => earlier.sku == change.sku)
        or (not (old @items).has(change.sku) and (change.name is none or change.place is none))
        or has_other_zeros(old @items, change.sku)
        or moves_onto_display(old @items, change)
    }
  }

  check_zeros(@items, changes)
  var seen = Set<Text>()
  for at, change in changes {
    invariant every sku: Text { seen.has(sku) == changes[..at].any(done => done.sku == sku) }
    invariant every sku, item in @items {
      (old @items).has(sku)
        or (seen.has(sku) and item.register == item.wanted.price and item.papers.is_empty())
    }

    invariant every done in changes[..at] {
      @items.get(done.sku) is some(item) and has_taken(item, done)
    }

    invariant every sku, was in old @items {
      @items.get(sku) is some(now)
        and (every place: Place { now.has_display(place) == was.has_display(place) })
        and every place, spot in now.spots {
          spot.stage is not :up(_) or was.spots.get(place) == spot
        }
    }

    invariant every done in changes[..at] { not moves_onto_display(old @items, done) }

    if not seen.add(change.sku) { fail ListError.listed_twice(change.sku) }
    if edit @items.get(change.sku) is some(item) {
      name = change.name else item.wanted.name
      place = change.place else item.wanted.place
      if item.has_display(place) {
        fail ListError.moves_onto_display(Posting { sku: change.sku, place })
      }

      item.change(Wording { name, place, price: change.price })
    } else {
      @items[change.sku] = new_item(change)
    }
  }
}

// A spreadsheet turns 007 into 7, and that row would add an item in place of changing one.
fn check_zeros(items: Map<Text, Item>, changes: [Change]) {
  claim fails == changes.any(change => has_other_zeros(items, change.sku))

  var by_number = Map<Text, Text>()
  for sku, _ in items {
    invariant every number, known in by_number {
      items.has(known) and significant_digits(known) == number
    }

    invariant every done, _ in items {
      if significant_digits(done) is some(number) { _rest.has(done) or by_number.has(number) }
    }

    if significant_digits(sku) is some(number) { by_number[number] = sku }
  }

  for change in changes {
    if not items.has(change.sku)
        and significant_digits(change.sku) is some(number)
        and by_number.get(number) is some(known) {
      fail ListError.other_zeros(change.sku, known)
    }
  }
}

// Returns none unless the SKU is all digits. It may have too many for an integer.
fn significant_digits(sku: Str) -> Str? {
  if sku.bytes.all(byte => byte.is_digit()) { sku.trim_start_chars("0") } else { none }
}

// Returns how many were new. If this fails, don't save the store.
pub fn Store.add_displays(edit self, displays: [Posting]) -> Int {
  // Each is a place of its item now. No price changes, and no label but a new display's.
  claim if succeeds { displays.all(display => @hangs(display)) }
  claim fails == displays.any(display => not (old @items).has(display.sku))
  claim every sku, was in old @items {
    @items.get(sku) is some(now)
      and now.register == was.register
      and now.papers == was.papers
      and (every place, spot in was.spots { now.spots.get(place) == spot })
      and every place, _ in now.spots {
        was.spots.has(place)
          or (displays.has(Posting { sku, place }) and now.is_due_afresh(place, was))
      }
  }

  var added = 0
  for display in displays {
    invariant every sku, was in old @items {
      @items.get(sku) is some(now)
        and now.edition >= was.edition
        and (every place, spot in was.spots { now.spots.get(place) == spot })
        and every place, _ in now.spots {
          was.spots.has(place)
            or (displays.has(Posting { sku, place }) and now.is_due_afresh(place, was))
        }
    }

    edit item = @items.get(display.sku) else fail ListError.unknown_sku(display.sku)
    if item.add_display(display.place) { added += 1 }
  }

  added
}

// Returns those that the items had. If this fails, don't save the store.
pub fn Store.end_displays(edit self, displays: [Posting]) -> List<Posting> {
  // None of them is a place of its item now. Their labels still count, and no other place changes.
  claim if succeeds { displays.all(display => not @hangs(display)) }
  claim fails == displays.any(display => {
    not (old @items).has(display.sku) or (old @items)[display.sku].wanted.place == display.place
  })

  claim every sku, was in old @items {
    @items.get(sku) is some(now)
      and now.papers == was.papers
      and (every place, spot in now.spots { was.spots.get(place) == spot })
      and every place, _ in was.spots {
        now.spots.has(place) or displays.has(Posting { sku, place })
      }
  }

  var ended = List<Posting>()
  for display in displays {
    edit item = @items.get(display.sku) else fail ListError.unknown_sku(display.sku)
    if display.place == item.wanted.place { fail ListError.ends_home(display) }
    if item.end_display(display.place) { ended.push(display) }
  }

  ended
}

// If this fails, some of the items may have been cancelled, so don't save the store.
pub fn Store.cancel(edit self, skus: [Text]) {
  claim succeeds == skus.all(sku => (old @items).get(sku) is some(was) and was.knows_its_shelves())
  claim if succeeds {
    every sku in skus { @items[sku].is_back_at_shelves((old @items)[sku]) }
  }

  // No other item changes, and nor does one with nothing to cancel.
  claim every sku, was in old @items {
    if not skus.has(sku) or was.is_up_everywhere() { @items[sku] == was }
  }

  for at, sku in skus {
    invariant every other, was in old @items {
      @items.get(other) is some(now)
        and if skus[..at].has(other) {
          was.knows_its_shelves()
            and now.is_back_at_shelves(was)
            and (now == was or not was.is_up_everywhere())
        } else {
          identical(now, was)
        }
    }

    invariant every other, _ in @items { (old @items).has(other) }
    invariant every done in skus[..at] { @items.has(done) }

    edit item = @items.get(sku) else fail ListError.unknown_sku(sku)
    item.cancel()
  }
}

// Returns the labels that have to be printed, in walking order.
pub fn Store.due(self) -> List<Posting> {
  claim every posting: Posting { result.has(posting) == @is_due(posting) }
  claim every posting: Posting { result.count(other => other == posting) <= 1 }
  claim every i in 1..result.size { result[i - 1].place <= result[i].place }

  var postings = List<Posting>()
  for sku, item in @items {
    invariant every posting in postings { @is_due(posting) }
    invariant every posting: Posting {
      if @is_due(posting) { _rest.has(posting.sku) or postings.has(posting) }
    }

    invariant every posting in postings { not _rest.has(posting.sku) }
    invariant every posting: Posting { postings.count(other => other == posting) <= 1 }

    spec earlier = postings
    for place, spot in item.spots {
      invariant every posting in earlier { postings.has(posting) }
      invariant every posting in postings {
        if posting.sku == sku { not _rest.has(posting.place) } else { earlier.has(posting) }
      }

      invariant every posting: Posting { postings.count(other => other == posting) <= 1 }
      invariant every posting: Posting {
        if @is_due(posting) and posting.sku == sku {
          _rest.has(posting.place) or postings.has(posting)
        }
      }

      if spot.stage is :due(_) { postings.push(Posting { sku, place }) }
    }
  }

  postings.sort_by(posting => posting.place)
  postings
}

// Puts every label that's due on a new sheet, and returns them in walking order.
pub fn Store.release(edit self) -> List<Label> {
  require @printing_from is none

  // Each label that was due comes out once, and no other does.
  claim every i in 0..result.size {
    every j in 0..i {
      result[i].sku != result[j].sku or result[i].wording.place != result[j].wording.place
    }
  }

  claim result.map(label => Posting { sku: label.sku, place: label.wording.place })
    == (old self).due()
  claim every _, item in @items {
    every _, spot in item.spots { spot.stage is not :due(_) }
  }

  claim every label in result { @is_expecting(label) }
  claim every i in 1..result.size { follows(result[i - 1], result[i]) }
  claim every label in result {
    old @next_sheet <= label.code.sheet < @next_sheet and 1 <= label.code.slot <= 16
  }

  var released = List<Label>()
  postings = @due()
  for at, posting in postings {
    invariant released.map(label => Posting { sku: label.sku, place: label.wording.place })
      == postings[..at]
    invariant every sku, item in @items {
      every place, spot in item.spots {
        if spot.stage is :due(_) { postings[at..].has(Posting { sku, place }) }
      }
    }

    code = next_code(released.last(), posting.place, @next_sheet)
    released.push(@items[posting.sku].release(posting.place, code))
  }

  if released.last() is some(last) {
    @printing_from = @next_sheet
    @next_sheet = last.code.sheet + 1
  }

  released
}

pub fn Store.confirm(edit self, label: Label) {
  // A confirmation can only raise the price of its own item, and only if it's for the latest
  // change.
  claim every sku, was in old @items {
    @items.get(sku) is some(now)
      and (now.register <= was.register or (sku == label.sku and was.is_latest(label)))
  }

  // Only its own place's label can come to stand confirmed, or stop doing so.
  claim every sku, was in old @items { sku == label.sku or @items[sku] == was }
  claim every place, was in (old @items)[label.sku].spots {
    if place != label.wording.place {
      @items[label.sku].spots[place] == was
    } else {
      (@items[label.sku].spots[place].stage is :up(_)) == (old @items)[label.sku].is_latest(label)
    }
  }

  // The moment that's recorded comes after every sheet that has been released, and before the rest.
  claim @next_sheet == old @next_sheet
  claim @items[label.sku].papers.any(
    paper => paper.label == label and paper.confirmed_before is not none
  )
  claim every sku, was in old @items {
    every paper in @items[sku].papers {
      was.papers.has(paper)
        or paper == Paper { label, confirmed_before: @next_sheet, no_undo: paper.no_undo }
    }
  }

  // It replaces just the labels of its own item that were confirmed before it was released.
  claim every sku, was in old @items {
    every paper in was.papers {
      if sku == label.sku and was.would_replace(paper, label) {
        not @items[sku].papers.has(paper)
      } else {
        @items[sku].papers.has(paper) or (paper.label == label and paper.confirmed_before is none)
      }
    }
  }

  @items[label.sku].confirm(label, @next_sheet)
}

pub fn Store.unconfirm(edit self, label: Label) {
  // No price rises, and no other item changes.
  claim every sku, was in old @items {
    @items.get(sku) is some(now)
      and now.register <= was.register
      and (sku == label.sku or now == was)
  }

  claim every gone in (old @items)[label.sku].replaced {
    if gone.successor == label.code { @items[label.sku].register <= gone.label.wording.price }
  }

  // The label is unconfirmed and takes no new print, and a lost label stays lost.
  claim @items[label.sku].papers.all(
    paper => paper.label != label or paper.confirmed_before is none
  )
  claim every paper in (old @items)[label.sku].papers {
    if paper.confirmed_before is none { @items[label.sku].papers.has(paper) }
  }

  claim every place, was in (old @items)[label.sku].spots {
    if was.stage == :up(label.code) {
      @items[label.sku].spots[place].stage is :out(code, _) and code == label.code
    } else {
      @items[label.sku].spots[place] == was
    }
  }

  @items[label.sku].unconfirm(label.code)
}

pub fn Store.discard(edit self, label: Label) {
  claim every sku, was in old @items {
    @items.get(sku) is some(now)
      and every paper in was.papers { paper.label.code == label.code or now.papers.has(paper) }
  }

  // The label stops counting, and if it was the current one, it's printed again.
  claim @items[label.sku].papers.all(paper => paper.label.code != label.code)
  claim is_due_again((old @items)[label.sku], @items[label.sku], label.code)

  @items[label.sku].discard(label.code)
}

pub fn Store.reprint(edit self, label: Label) {
  // A current label is printed again, whether it was lost before it was hung or after.
  claim is_due_again((old @items)[label.sku], @items[label.sku], label.code)

  @items[label.sku].reprint(label.code)
}

pub fn Store.mark_lost(edit self, label: Label) {
  // A label that counted is now lost and unconfirmed, so no other replaces it. Any other is
  // ignored.
  claim if (old @items)[label.sku].papers.any(paper => paper.label == label) {
    @items[label.sku].papers.any(
      paper => paper.label == label and paper.confirmed_before is none and paper.is_lost
    )
  } else {
    @items[label.sku] == (old @items)[label.sku]
  }

  @items[label.sku].mark_lost(label)
}

// The printer has taken every sheet that was released.
pub fn Store.finish_printing(edit self) { @printing_from = none }

// Works out what a print left behind when it died, from the last sheet that it began to send.
pub fn Store.recover(edit self, last_begun: Int) {
  // No label that may have left the program is forgotten.
  claim every sku, was in old @items {
    @items.get(sku) is some(now)
      and every paper in was.papers { paper.label.code.sheet > last_begun or now.papers.has(paper) }
  }

  // The labels that may not have come out are due again, and nothing else changes its stage.
  claim every sku, was in old @items {
    every place, spot in was.spots {
      if old @printing_from is some(from)
          and spot.stage is :out(code, reprint_of)
          and code.sheet >= max(from, last_begun) {
        @items[sku].spots[place].stage
          == :due(if code.sheet == last_begun { code } else { reprint_of })
      } else {
        @items[sku].spots[place] == spot
      }
    }
  }

  // The sheet that it was sending is in doubt from now on, along with those that already were.
  claim every sheet: Int {
    @is_in_doubt(sheet)
      == ((old self).is_in_doubt(sheet)
        or (old @printing_from is some(from) and from <= sheet and sheet == last_begun))
  }

  // The sheets after that one are known for good not to have been sent, and no others are.
  claim every sheet: Int {
    @was_never_sent(sheet)
      == ((old self).was_never_sent(sheet)
        or (old @printing_from is some(from)
          and from <= sheet < @next_sheet
          and sheet > last_begun))
  }

  first = @printing_from else return
  for _, edit item in @items { item.recover(first, last_begun) }
  @dead_prints.push(DeadPrint { first, end: @next_sheet, last_begun })
  @printing_from = none
}

// Returns whether a print died on this sheet, so that any part of it may have come out.
pub fn Store.is_in_doubt(self, sheet: Int) -> Bool {
  @dead_prints.any(dead => dead.first <= sheet and sheet == dead.last_begun)
}

// Returns whether a print released this sheet, and died before it began to send it.
pub fn Store.was_never_sent(self, sheet: Int) -> Bool {
  @dead_prints.any(dead => dead.first <= sheet < dead.end and sheet > dead.last_begun)
}

pub spec fn Store.is_expecting(self, label: Label) -> Bool {
  @items.get(label.sku) is some(item)
    and item.spots.get(label.wording.place)?.stage == :out(label.code, label.reprint_of)
    and label.wording == Wording { ..item.wanted, place: label.wording.place }
    and item.papers.any(paper => paper.label == label)
}

spec fn Store.hangs(self, posting: Posting) -> Bool {
  @items.get(posting.sku) is some(item) and item.spots.has(posting.place)
}

spec fn Store.is_due(self, posting: Posting) -> Bool {
  @items.get(posting.sku) is some(item) and item.spots.get(posting.place)?.stage is some(:due(_))
}

// The place whose current label had this code is due a reprint of it, and no other place changes.
spec fn is_due_again(was: Item, now: Item, lost: Code) -> Bool {
  every place, spot in was.spots {
    if spot.stage is :out(code, _) | :up(code) and code == lost {
      now.spots.get(place)?.stage == :due(code)
    } else {
      now.spots.get(place) == spot
    }
  }
}

spec fn has_taken(item: Item, change: Change) -> Bool {
  item.wanted.price == change.price
    and item.register <= change.price
    and (change.name is none or change.name == item.wanted.name)
    and (change.place is none or change.place == item.wanted.place)
}

spec fn has_other_zeros(items: Map<Text, Item>, sku: Text) -> Bool {
  not items.has(sku)
    and significant_digits(sku) is some(number)
    and any known, _ in items { significant_digits(known) == number }
}

spec fn moves_onto_display(items: Map<Text, Item>, change: Change) -> Bool {
  items.get(change.sku) is some(item)
    and change.place is some(place)
    and place != item.wanted.place
    and item.spots.has(place)
}

spec fn follows(before: Label, after: Label) -> Bool {
  before.wording.place <= after.wording.place
    and if after.code.sheet == before.code.sheet {
      after.code.slot == before.code.slot + 1
        and after.wording.place.aisle == before.wording.place.aisle
    } else {
      after.code.sheet == before.code.sheet + 1 and after.code.slot == 1
    }
}

// A sheet is for one aisle, so that each aisle can be handed to a different person.
fn next_code(previous: Label?, place: Place, first_sheet: Int) -> Code {
  some(label) = previous else return Code { sheet: first_sheet, slot: 1 }
  if label.wording.place.aisle == place.aisle and label.code.slot < labels_per_sheet {
    Code { sheet: label.code.sheet, slot: label.code.slot + 1 }
  } else {
    Code { sheet: label.code.sheet + 1, slot: 1 }
  }
}
