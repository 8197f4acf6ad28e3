// Six theorems, each of which rules out one way that a shopper could be overcharged.
//
// Nothing calls these functions, and they aren't in the program. Each plays out a few steps from
// any state that meets its `require`, and returns true if no harm came of them. `stet prove` proves
// its `claim result`, which says that it always does. They're functions because a claim can't make
// a call that changes something.
//
// The claims on each method say what one step does, so they'd share a mistake in the rule itself.
// These say what must never happen, whatever the rules are.
import ./items { Item, Paper }
import ./labels { Label, Place, Price }
import ./stores { Store }

// A label that was left on an ended display still holds the price, and confirming it raises
// nothing, even once the item is back there.
pub fn ended_display_is_safe(take item: Item, left: Label, returns: Bool, next_sheet: Int) -> Bool {
  require item.counts(left) and item.has_display(left.wording.place)
  claim result

  _ = item.end_display(left.wording.place)
  if returns { _ = item.add_display(left.wording.place) }
  charged = item.register
  item.confirm(left, next_sheet)
  item.register <= charged and charged <= left.wording.price
}

// Once a cancel is taken, nobody pays more than a mistyped label that's out on the floor, and
// confirming that label doesn't make its price.
pub fn cancelled_label_is_safe(take item: Item, mistyped: Label, next_sheet: Int) -> Bool {
  require item.counts(mistyped) and mistyped.code.sheet < next_sheet
  claim result

  item.cancel() catch _ { return true }
  charged = item.register
  is_cancelled = mistyped.wording.price != item.wanted.price
  item.confirm(mistyped, next_sheet)
  charged <= mistyped.wording.price and (item.register <= charged or not is_cancelled)
}

// After a cancel, no label that a sheet's code can confirm lets another cancel go to a different
// price.
pub fn second_cancel_is_safe(take item: Item, label: Label, next_sheet: Int) -> Bool {
  require item.counts(label)
    and label.code.sheet < next_sheet
    and item.spots.any((_, spot) => spot.stage is not :up(_))
  claim result

  item.cancel() catch _ { return true }
  price = item.wanted.price
  if item.is_cancelled(label) { return true }

  // A label at that price is confirmed at home, and only a copy of it can replace it.
  spec home = item.wanted.place
  prove item.papers.any(paper => {
    is_up_at(paper, home, price) and (item.is_latest(label) or not item.would_replace(paper, label))
  })

  prove if item.is_latest(label) { label.wording.price == price }
  item.confirm(label, next_sheet)
  prove item.papers.any(paper => is_up_at(paper, home, price))
  item.cancel() catch _ { return true }
  item.wanted.price == price
}

spec fn is_up_at(paper: Paper, place: Place, price: Price) -> Bool {
  paper.confirmed_before is not none
    and paper.label.wording.place == place
    and paper.label.wording.price == price
}

// If a label is first reported after another was released, it may have been hung last. So
// confirming the other can't take the register above it.
pub fn late_report_is_safe(take store: Store, late: Label, other: Label) -> Bool {
  require other.code.sheet < store.next_sheet
  require store.items[late.sku].papers.all(
    paper => paper.label != late or paper.confirmed_before is none
  )
  claim result

  spec now = store.next_sheet
  store.confirm(late)
  prove store.items[late.sku].papers.any(
    paper => paper.label == late and paper.confirmed_before == now
  )
  store.confirm(other)

  // `other` was released before `now`, so it doesn't replace `late`.
  prove store.items[late.sku].papers.any(
    paper => paper.label == late and paper.confirmed_before == now
  )
  item = store.items[late.sku]
  prove every paper in item.papers { item.register <= paper.label.wording.price }
  item.register <= late.wording.price
}

// Whichever label was really hanging, nobody pays more than it says once a mistaken confirmation is
// taken back.
pub fn mistake_is_undone(take store: Store, mistake: Label, hanging: Label) -> Bool {
  require store.items[mistake.sku].counts(hanging)
  claim result

  store.confirm(mistake)
  prove store.items[mistake.sku].counts(hanging)
    or store.items[mistake.sku].remembers(hanging, mistake.code)
  spec before = store.items[mistake.sku]
  store.unconfirm(mistake)
  prove every paper in before.papers { before.register <= paper.label.wording.price }
  store.items[mistake.sku].register <= hanging.wording.price
}

// Anybody may find a lost label and hang it, so confirming another can't take the register above
// it.
pub fn lost_label_is_safe(take store: Store, lost: Label, other: Label) -> Bool {
  require other != lost and store.items[lost.sku].papers.any(paper => paper.label == lost)
  claim result

  store.reprint(lost)
  store.mark_lost(lost)
  store.confirm(other)
  item = store.items[lost.sku]
  prove every paper in item.papers { item.register <= paper.label.wording.price }
  item.register <= lost.wording.price
}
