// These tests use the helpers in items.tests.

test "a cancel goes back to the confirmed labels, however many lists came since" {
  var item = promoted_tea()
  before = copy item
  for _ in 0..each(0..3) {
    item.change(each(wording(0.50), wording(50), wording(5), Wording { ..wording(5), name: "Tae" }))
  }

  item.cancel()
  expect item == Item { ..before, edition: item.edition, cancels: item.cancels }
}

test "a cancelled label counts until it's discarded, even one for a list that came back" {
  var item = tea()
  item.change(wording(0.50))
  cheap = item.print(1)
  item.change(wording(5))
  alike = item.print(2)
  item.cancel()
  expect item.register == 0.50 and item.strays(next_sheet: 3) == [cheap, alike]
  expect item.is_outdated(cheap) and item.is_outdated(alike)

  item.discard(cheap.code)
  expect item.register == 5 and due_places(item).is_empty()
}

test "a cancelled label doesn't stand in for a later list's, even at the same price" {
  var item = tea()
  item.change(wording(6))
  cancelled = item.print(1)
  item.cancel()
  if each(false, true) { item.change(wording(6)) }
  item.confirm(cancelled, next_sheet: 2)
  expect item.register == 5 and item.home_stage() is :due(_)
}

test "the labels since the confirmed one are cancelled, whatever becomes of them" {
  var item = tea()
  item.change(wording(4))
  earlier = item.print(1)
  kept = item.reprice(6, sheet: 2)
  item.change(wording(60))
  mistyped = item.print(3)
  item.change(wording(6))
  alike = item.print(4)
  if each(false, true) { item.discard(mistyped.code) }
  item.cancel()
  item.confirm(mistyped, next_sheet: 5)
  item.unconfirm(mistyped.code)
  item.change(wording(60))
  later = item.print(5)
  expect [earlier, kept, mistyped, alike, later].filter(label => item.is_cancelled(label))
    == [mistyped, alike]
}

test "an ended display's label is cancelled only if it's for a change that was" {
  var item = tea()
  is_mistyped = each(false, true)
  if is_mistyped { item.change(wording(50)) }
  expect item.add_display(display)
  shown = item.print_display(1)
  expect item.end_display(display)
  item.change(wording(50))
  item.cancel()
  expect item.is_cancelled(shown) == is_mistyped
}

test "going back to a cancelled label cancels the reprint that was to replace it" {
  var item = tea()
  item.change(wording(6))
  hung = item.print(1)
  item.cancel()
  item.confirm(hung, next_sheet: 2)
  reprint = item.print(2)
  expect item.is_cancelled(hung) and not item.is_cancelled(reprint)

  item.cancel()
  if each(false, true) { item.change(wording(7)) }
  expect item.is_cancelled(reprint) and not item.is_cancelled(hung)
}

test "a label that a cancel went back to can be lost, taken back or swapped for its copy" {
  var item = tea()
  item.change(wording(6))
  first = item.print(1)
  item.lose(first)
  second = item.reprice(6, sheet: 2)
  item.change(wording(0.60))
  item.cancel()
  expect item.register == 6

  var lost = copy item, taken_back = copy item
  lost.lose(second)
  expect lost.print(3).reprint_of == second.code
  taken_back.unconfirm(second.code)
  expect taken_back.register == 5 and taken_back.home_stage() == :out(second.code, second.code)
  item.confirm(first, next_sheet: 3)
  expect item.home_stage() == :up(first.code)
}

test "a cancel is refused for a place whose label is new, unconfirmed, lost or discarded" {
  var item = if each(false, true) { promoted_tea() } else { tea() }
  if item.add_display(display) {
    if each(false, true) { _ = item.print_display(1) }
  } else {
    shown = item.papers[1].label
    if each(false, true) { item.lose(shown) } else { item.discard(shown.code) }
  }

  before = copy item
  expect item.cancel() fails CantCancel { sku: "tea", doubt: :none_confirmed(display) }
  expect item == before
}

test "a cancel is refused if confirmed labels disagree, in one place or in two" {
  var item = if each(false, true) { promoted_tea() } else { tea() }
  first = item.papers[0].label
  item.change(each(wording(4), wording(6), Wording { ..wording(5), name: "Tae" }))
  item.confirm(item.print(1), next_sheet: 2)
  if item.spots.size == 1 { item.confirm(first, next_sheet: 2) }
  before = copy item
  expect item.cancel() fails CantCancel { doubt: :disagreement(_, _), .. }
  expect item == before
}

test "confirmed labels that agree are all current after a cancel, until the next list" {
  var item = tea()
  first = item.papers[0].label
  item.change(wording(6))
  second = item.reprice(5, sheet: 1)
  item.confirm(first, next_sheet: 2)
  item.change(wording(0.50))
  item.cancel()
  expect item.register == 5 and item.home_stage() == :up(second.code)
  expect item.strays(next_sheet: 2) == [first]

  item.confirm(first, next_sheet: 2)
  item.discard(second.code)
  expect item.home_stage() == :up(first.code)

  item.change(wording(6))
  expect item.is_outdated(first)
}

test "a cancel doesn't go by an ended display's label, which still holds the price" {
  var item = promoted_tea()
  expect item.end_display(display)
  _ = item.reprice(6, sheet: 1)
  item.change(wording(0.60))
  item.cancel()
  expect item.wanted == wording(6) and item.register == 0.60 and item.spots.size == 1

  item.discard(Code { sheet: 0, slot: 2 })
  expect item.register == 6
}

test "a cancel undoes no move, but goes by the old label if the item has moved back" {
  var item = tea()
  item.change(wording(4, aisle: 2))
  expect item.cancel() fails CantCancel { sku: "tea", doubt: :none_confirmed(place_in(2)) }

  item.change(wording(4))
  item.cancel()
  expect item.register == 5 and due_places(item).is_empty()
}
