import ./labels { Place }

fn wording(price: Price, aisle: Int = 1) -> Wording {
  Wording { name: "Tea", place: Place { aisle, bay: 1, shelf: 1 }, price }
}

fn Item.print(edit self, sheet: Int) -> Label { @release(Code { sheet, slot: 1 }) }

// Tea whose label, from sheet 0, is up and says 5.00.
fn tea() -> Item {
  var item = Item("tea", wording(5))
  item.confirm(item.print(0), next_sheet: 1)
  item
}

test "a cut is charged before its label is printed" {
  var item = tea()
  item.change(wording(4))
  expect item.register == 4
}

test "an increase waits until its label is confirmed" {
  var item = tea()
  item.change(wording(6))
  label = item.print(1)
  expect item.register == 5

  item.confirm(label, next_sheet: 2)
  expect item.register == 6 and item.papers.size == 1
}

test "an outdated label raises nothing, even if it shows as much as the latest change" {
  var item = tea()
  item.change(wording(7))
  outdated = item.print(1)
  item.change(wording(8))
  item.change(wording(each(6, 7, 9)))
  item.confirm(outdated, next_sheet: 2)
  expect item.register == 5 and item.stage == :due(none)
}

test "a cheaper label that's unaccounted for holds an increase until it's discarded" {
  var item = tea()
  item.change(wording(4))
  cheaper = item.print(1)
  item.change(wording(6))
  dearer = item.print(2)
  if each(false, true) { item.confirm(cheaper, next_sheet: 3) }  // It may have been hung last.
  item.confirm(dearer, next_sheet: 3)
  expect item.register == 4

  item.discard(cheaper.code)
  expect item.register == 6
}

test "a label that turns up again brings the price back down, and calls for a reprint" {
  var item = tea()
  first = item.papers[0].label
  item.change(wording(6))
  second = item.print(1)
  item.confirm(second, next_sheet: 2)
  item.confirm(first, next_sheet: 2)
  expect item.register == 5

  third = item.print(2)
  expect third.reprint_of == second.code
  item.confirm(third, next_sheet: 3)
  expect item.register == 6
}

test "a label in a new place doesn't replace the one in the old place" {
  var item = tea()
  item.change(wording(6, aisle: 2))
  item.confirm(item.print(1), next_sheet: 2)
  expect item.register == 5

  item.discard(Code { sheet: 0, slot: 1 })
  expect item.register == 6
}
