import ./labels { Money, Place }

pub fn place_in(aisle: Int) -> Place { Place { aisle, bay: 1, shelf: 1 } }

pub fn wording(price: Price, aisle: Int = 1) -> Wording {
  Wording { name: "Tea", place: place_in(aisle), price }
}

fn Item.print(edit self, sheet: Int) -> Label { @release(@wanted.place, Code { sheet, slot: 1 }) }

fn Item.home_stage(self) -> Stage { @spots[@wanted.place].stage }

pub fn due_places(item: Item) -> List<Place> {
  item.spots.keys().filter(place => item.spots[place].stage is :due(_))
}

// Tea whose label, from sheet 0, is up and says 5.00.
fn tea() -> Item {
  var item = Item("tea", wording(5))
  item.confirm(item.print(0), next_sheet: 1)
  item
}

test "a cut is charged before its label is printed" {
  var item = tea()
  item.change(wording(4))
  expect item.register == 4
}

test "an increase waits until its label is confirmed" {
  var item = tea()
  item.change(wording(6))
  label = item.print(1)
  expect item.register == 5

  item.confirm(label, next_sheet: 2)
  expect item.register == 6 and item.papers.size == 1
}

test "an outdated label raises nothing, even if it shows as much as the latest change" {
  var item = tea()
  item.change(wording(7))
  outdated = item.print(1)
  item.change(wording(8))
  item.change(wording(each(6, 7, 9)))
  item.confirm(outdated, next_sheet: 2)
  expect item.register == 5 and item.home_stage() == :due(none)
}

test "a cheaper label that's unaccounted for holds an increase until it's discarded" {
  var item = tea()
  item.change(wording(4))
  cheaper = item.print(1)
  item.change(wording(6))
  dearer = item.print(2)
  if each(false, true) { item.confirm(cheaper, next_sheet: 3) }  // It may have been hung last.
  item.confirm(dearer, next_sheet: 3)
  expect item.register == 4

  item.discard(cheaper.code)
  expect item.register == 6
}

test "a label that turns up again brings the price back down, and calls for a reprint" {
  var item = tea()
  first = item.papers[0].label
  item.change(wording(6))
  second = item.print(1)
  item.confirm(second, next_sheet: 2)
  item.confirm(first, next_sheet: 2)
  expect item.register == 5

  third = item.print(2)
  expect third.reprint_of == second.code
  item.confirm(third, next_sheet: 3)
  expect item.register == 6
}

test "a label that turns up again isn't replaced by confirming the newer one again" {
  var item = tea()
  first = item.papers[0].label
  item.change(wording(6))
  second = item.print(1)
  for label in [second, first, second] { item.confirm(label, next_sheet: 2) }
  expect item.register == 5 and item.papers.any(paper => paper.label == first)
}

test "repeating a confirmation after a newer label is printed doesn't hold its increase" {
  var item = tea()
  first = item.papers[0].label
  item.change(wording(6))
  second = item.print(1)
  item.confirm(first, next_sheet: 2)
  item.confirm(second, next_sheet: 2)
  expect item.register == 6
}

test "a label in a new place doesn't replace the one in the old place" {
  var item = tea()
  item.change(wording(6, aisle: 2))
  item.confirm(item.print(1), next_sheet: 2)
  expect item.register == 5

  item.discard(Code { sheet: 0, slot: 1 })
  expect item.register == 6
}

test "confirming a label in the old place replaces nothing, and calls for no reprint" {
  var item = tea()
  item.change(wording(6))
  left_behind = item.print(1)
  item.change(wording(6, aisle: 2))
  moved = item.print(2)
  for label in each([moved, left_behind], [left_behind, moved]) {
    item.confirm(label, next_sheet: 3)
  }

  expect item.register == 5 and item.home_stage() == :up(moved.code)
  expect item.strays(next_sheet: 3).map(label => label.code.sheet) == [0, 1]
}

// Lists a price, prints its label on this sheet, and confirms it.
fn Item.reprice(edit self, price: Price, sheet: Int) -> Label {
  @change(wording(price))
  label = @print(sheet)
  @confirm(label, next_sheet: sheet + 1)
  label
}

fn Item.lose(edit self, label: Label) {
  @reprint(label.code)
  @mark_lost(label)
}

test "a confirmation that's taken back leaves its label to hang, at the old price" {
  var item = tea()
  label = item.reprice(6, sheet: 1)
  if each(false, true) {
    if each(false, true) { item.lose(label) }
    if each(false, true) { item.discard(label.code) }
    item.confirm(label, next_sheet: 2)
  }

  item.unconfirm(label.code)
  expect item.register == 5 and item.home_stage() is :out(code, _) and code == label.code
  expect item.is_left_on_sheet(label) and item.strays(next_sheet: 2).is_empty()

  item.confirm(label, next_sheet: 2)
  expect item.register == 6 and item.papers.size == 1
}

test "taking back a label that's lost or outdated leaves it so, and the next one due" {
  var item = tea()
  label = item.reprice(6, sheet: 1)
  is_lost = each(false, true)
  if is_lost { item.lose(label) } else { item.change(wording(7)) }
  stage = item.home_stage()
  item.unconfirm(label.code)
  expect item.register == 5 and item.home_stage() == stage and item.is_lost(label) == is_lost
}

test "a replaced label that was discarded since doesn't come back" {
  var item = tea()
  label = item.reprice(6, sheet: 1)
  item.discard(Code { sheet: 0, slot: 1 })
  item.unconfirm(label.code)
  expect item.register == 6 and item.papers == [Paper { label, confirmed_before: none }]
}

test "a replaced label that turned up, and was then lost, stays lost" {
  var item = tea()
  first = item.papers[0].label
  second = item.reprice(6, sheet: 1)
  item.confirm(first, next_sheet: 2)
  item.lose(first)
  item.unconfirm(second.code)
  expect item.is_lost(first) and item.papers.size == 2
}

test "a label that was replaced twice comes back as it was last confirmed" {
  var item = tea()
  first = item.papers[0].label
  second = item.reprice(6, sheet: 1)
  item.lose(second)
  item.confirm(first, next_sheet: 2)
  third = item.reprice(6, sheet: 2)
  for label in each([second, third], [third, second]) { item.unconfirm(label.code) }
  item.confirm(second, next_sheet: 3)
  expect item.register == 5 and item.papers.size == 3
}

test "a label that comes back under a copy that's still confirmed has to be looked for" {
  var item = tea()
  first = item.papers[0].label
  second = item.reprice(6, sheet: 1)
  item.lose(second)
  third = item.reprice(6, sheet: 2)
  item.unconfirm(second.code)
  expect item.register == 5 and item.home_stage() == :up(third.code)
  expect item.strays(next_sheet: 3) == [second, first]
}

test "an item remembers one step, however often its price changes" {
  var item = tea()
  for sheet in 1..=20 {
    _ = item.reprice(if sheet % 2 == 0 { 6 } else { 7 }, sheet)
  }

  expect item.replaced.map(gone => gone.label.code.sheet) == [19]
}

const display = place_in(9)

fn Item.print_display(edit self, sheet: Int) -> Label { @release(display, Code { sheet, slot: 2 }) }

// Tea whose labels at home and on a display are both up, and say 5.00.
fn promoted_tea() -> Item {
  var item = tea()
  expect item.add_display(display)
  item.confirm(item.print_display(0), next_sheet: 1)
  item
}

test "an increase waits for the label in every place, even one that never had a label" {
  var item = if each(false, true) { promoted_tea() } else { tea() }
  item.change(wording(6))
  _ = item.add_display(display)
  labels = [item.print(1), item.print_display(1)]
  first = each(0, 1)
  item.confirm(labels[first], next_sheet: 2)
  expect item.register == 5

  item.confirm(labels[1 - first], next_sheet: 2)
  expect item.register == 6 and item.papers.size == 2
}

test "a new price or name takes a label in every place, and a move only at home" {
  aisle = each(1, 2)
  for wanted in [wording(4, aisle), Wording { ..wording(5, aisle), name: "Green tea" }] {
    var item = promoted_tea()
    item.change(wanted)
    expect item.spots.size == 2 and item.spots.all((_, spot) => spot.stage == :due(none))
  }

  var item = promoted_tea()
  shown = item.spots[display]
  item.change(wording(5, aisle: 2))
  expect item.home_stage() == :due(none) and item.spots.size == 2 and item.spots[display] == shown
}

test "a display's label that was printed before the home moved still counts toward an increase" {
  var item = promoted_tea()
  item.change(wording(6))
  shown = item.print_display(1)
  item.change(wording(6, aisle: 2))
  item.discard(Code { sheet: 0, slot: 1 })
  for label in [item.print(2), shown] { item.confirm(label, next_sheet: 3) }
  expect item.register == 6
}

test "confirming a display's label leaves what was replaced at home to be taken back" {
  var item = promoted_tea()
  label = item.reprice(6, sheet: 1)
  item.discard(label.code)
  item.confirm(item.print_display(2), next_sheet: 3)
  item.confirm(label, next_sheet: 3)
  expect item.register == 6

  item.unconfirm(label.code)
  expect item.register == 5 and item.spots[display].stage is :up(_)
}
