fn row(sku: Str, price: Price, aisle: Int = 1, bay: Int = 1, shelf: Int = 1) -> Change {
  Change { sku, price, name: "Item {sku}", place: Place { aisle, bay, shelf } }
}

fn listed(labels: [Label]) -> List<Text> {
  labels.map(label => "{label.code.sheet}.{label.code.slot} {label.sku}")
}

test "a new store has nothing to print" {
  var store = Store([row("a", 5)])
  expect store.items["a"].register == 5 and store.release().is_empty()
}

test "a list is refused for a repeated SKU, or a new one with no place" {
  var store = Store([row("a", 5)])
  expect store.apply([row("a", 4), row("a", 6)]) fails :listed_twice("a")
  expect store.apply([Change { sku: "b", price: 1, name: "B" }]) fails :incomplete_new_item("b")
}

type Few = Int where 0 <= it <= 2

// One is too long for any integer, and the last three aren't numbers.
const stems: List<Text> = ["0", "7", "70", "123456789012345678901234567890", "7a", "-7", "7.0"]

type Stem = Int where 0 <= it <= 6

data Padded { zeros: Few, stem: Stem }

fn Padded.sku(self) -> Text { "0".repeat(@zeros) + stems[@stem] }

test "a list is refused just if it adds a number that the store had under other zeros" (
  catalog: Set<Padded>,
  list: Set<Padded>,
) {
  var store = Store(catalog.map(item => row(item.sku(), 5)))
  rows = list.map(item => row(item.sku(), 4))
  altered = list.keys().first_where(
    item => item.stem < 4 and not catalog.has(item) and catalog.any(had => had.stem == item.stem)
  )

  store.apply(rows) catch e {
    new = altered else panic("the list was refused for nothing")
    expect catalog.any(had => {
      had.stem == new.stem and "{e}".contains(" {new.sku()} ") and "{e}".contains(" {had.sku()} ")
    })

    return
  }

  expect altered is none and store.items.size == catalog.union(list).size
}

test "a catalog repeats a SKU only with the same price and name, in another place" {
  elsewhere = row("a", 5, aisle: 3)
  for repeat in [
    row("a", 5, aisle: 1),
    row("a", 5, aisle: 2),
    Change { ..elsewhere, price: 4 },
    Change { ..elsewhere, price: 6 },
    Change { ..elsewhere, name: "Other" },
    Change { ..elsewhere, name: none },
    Change { ..elsewhere, place: none },
  ] {
    expect Store([row("a", 5, aisle: 2), row("a", 5, aisle: 1), repeat]) fails :bad_repeat("a")
  }

  store = Store([row("a", 5, aisle: 2), row("a", 5, aisle: 1), elsewhere])
  expect store.items["a"].wanted.place.aisle == 2 and store.items["a"].spots.size == 3
  expect store.due().is_empty()
}

test "a row that changes nothing needs no label" {
  var store = Store([row("a", 5)])
  store.apply([Change { sku: "a", price: 5 }])
  expect store.due().is_empty()
}

test "labels are in walking order, and each aisle starts a sheet" {
  var store = Store([])
  store.apply([row("a", 1, 10), row("b", 1, 2, 2), row("c", 1, 2, 1, 3), row("d", 1, 2, 1, 1)])
  expect listed(store.release()) == ["1.1 d", "1.2 c", "1.3 b", "2.1 a"]

  store.finish_printing()
  expect store.release().is_empty() and store.next_sheet == 3
}

test "a full sheet runs on to the next" {
  var store = Store([])
  store.apply(List.filled_by(17, n => row("{n}", 1)))
  expect listed(store.release())[15..] == ["1.16 15", "2.1 16"]
}

test "a label that's reported late holds an increase, however many sheets came between" {
  var store = Store([row("tea", 5)])
  store.apply([row("tea", 4)] + List.filled_by(each(0..4), n => row("{n}", 1, aisle: n + 2)))
  cheaper = store.release()[0]
  store.finish_printing()
  store.apply([row("tea", 6)])
  dearer = store.release()[0]
  store.confirm(cheaper)
  store.confirm(dearer)
  expect store.items["tea"].register == 4

  store.discard(cheaper)
  expect store.items["tea"].register == 6
}

// Returns the labels of the next print, each with the sheet of the label that it reprints.
fn Store.next_print(edit self) -> List<(Text, Int?)> {
  @release().map(label => (label.sku, label.reprint_of?.sheet))
}

// One label is due in each of three aisles.
fn three_aisles() -> Store {
  var store = Store([])
  store.apply([row("a", 1, 1), row("b", 1, 2), row("c", 1, 3)])
  store
}

test "after a print dies, only the sheet that it was sending is a reprint" {
  var store = three_aisles()
  _ = store.release()
  store.recover(last_begun: 2)
  expect ["a", "b", "c"].map(sku => store.items[sku].papers.size) == [1, 1, 0]
  expect store.next_print() == [("b", 2), ("c", none)]
}

test "a reprint that was never sent is still a reprint, and its sheet's number isn't used again" {
  var store = three_aisles()
  _ = store.release()
  store.recover(last_begun: 2)
  _ = store.release()
  store.recover(last_begun: 2)
  expect store.next_print() == [("b", 2), ("c", none)] and store.printing_from == 6
}
