// One item and its real paper, with no store, sheets or command line in between.
//
// Staff hang any label that they hold, in any order, and bin the one that it replaces. What they
// report is true, but it may be late, repeated, out of order or never made. The model only follows
// the paper, and knows none of the rules by which the item counts it.
import ../codes { Code }
import ../items { Item, Spot, due_places, place_in, wording }
import ../labels { Label, Money, Place }

test "whatever staff do, nobody pays more than the real shelf says" (
  rounds: List<(Pick, List<Step>, Bool)>,
) {
  var item = Item("tea", wording(2)), shelves = Shelves {}
  for (dollars, steps, finishes) in rounds {
    shelves.check(edit item, :change(dollars, false))
    shelves.check(edit item, :print(true))
    for step in steps { shelves.check(edit item, step) }
    if finishes {
      for _ in 0..item.spots.size {
        shelves.check(edit item, :hang(0))
        shelves.check(edit item, :report_hung(0))
      }
    }
  }

  // However it went, clearing out the old paper and hanging new labels settles the price.
  for label in shelves.released { item.discard(label.code) }
  for slot, place in due_places(item) {
    item.confirm(
      item.release(place, Code { sheet: shelves.released.size, slot }),
      shelves.released.size + 1,
    )
  }

  expect item.register == item.wanted.price
}

type Pick = Int where 0 <= it <= 3

type Step =
  | change(dollars: Pick, moves: Bool)
  | cancel
  | add_display(is_far: Bool)
  | end_display(is_far: Bool)
  | print(comes_out: Bool)
  | hang(Pick)
  | report_hung(Pick)
  | bin(Pick)
  | ask_for_reprint(Pick)
  | fall_off(Pick)

// Where each label really is, and has been.
type Shelves {
  in_hand: List<Label> = [],
  on_shelf: List<Label> = [],
  ever_hung: List<Label> = [],
  released: List<Label> = [],
}

fn pick(labels: [Label], from_end: Pick) -> Label? { labels.get(labels.size - 1 - from_end) }

fn is_for(label: Label, place: Place, spot: Spot) -> Bool {
  label.wording.place == place and ([spot.edition] + spot.twins).has(label.edition)
}

fn Shelves.act(edit self, edit item: Item, step: Step) {
  next_sheet = @released.size
  match step {
    :change(dollars, moves) => {
      aisle = if moves and not item.has_display(place_in(2)) { 2 } else { 1 }
      item.change(wording(Money.units(dollars * 100), aisle))
    }
    :cancel => {
      item.cancel() catch _ { return }
      expect due_places(item).is_empty()
    }
    :add_display(is_far) => _ = item.add_display(place_in(if is_far { 9 } else { 2 }))
    :end_display(is_far) => _ = item.end_display(place_in(if is_far { 9 } else { 2 }))
    :print(comes_out) => for place in due_places(item) {
      label = item.release(place, Code { sheet: @released.size, slot: 1 })
      copies = @released.filter(other => is_for(other, place, item.spots[place]))
      expect if label.reprint_of is some(code) {
        copies.any(other => other.code == code)
      } else {
        copies.is_empty()
      }

      @released.push(label)
      if comes_out { @in_hand.push(label) }
    }
    :hang(which) => if pick(@in_hand, which) is some(label) {
      @on_shelf.retain(other => other.wording.place != label.wording.place)
      @on_shelf.push(label)
      @ever_hung.push(label)
      @in_hand.retain(other => other != label)
    }
    :report_hung(which) => if pick(@ever_hung, which) is some(label) {
      item.confirm(label, next_sheet)
    }
    :bin(which) => if pick(@released, which) is some(label) {
      @in_hand.retain(other => other != label)
      @on_shelf.retain(other => other != label)
      item.discard(label.code)
    }
    :ask_for_reprint(which) => if pick(@released, which) is some(label) { item.reprint(label.code) }
    // It's reported lost, and whoever finds it may hang it again.
    :fall_off(which) => if pick(@on_shelf, which) is some(label) {
      @on_shelf.retain(other => other != label)
      @ever_hung.retain(other => other != label)
      @in_hand.push(label)
      item.reprint(label.code)
      item.mark_lost(label)
    }
  }
}

fn Shelves.check(edit self, edit item: Item, step: Step) {
  before = item.register
  @act(edit item, step)
  for label in @on_shelf + @in_hand { expect item.register <= label.wording.price }
  for label in @released {
    expect item.is_outdated(label) or not item.is_cancelled(label)
  }

  if item.register > before {
    expect step is :report_hung(_) | :bin(_) | :end_display(_) | :cancel
    for place, spot in item.spots {
      expect @ever_hung.any(
        label => is_for(label, place, spot) and label.wording.price == item.register
      )
    }
  }
}
