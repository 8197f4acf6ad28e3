// What the commands tell their user.
import unicode
import ./codes
import ./items { Item, Stage }
import ./labels { Label }
import ./stores { Store }

// Lists the work that's left.
pub fn status(store: Store) -> Text {
  var held = 0, to_print = 0
  var reprints = Map<Int, Int>(), to_hang = Map<(Int, Int), Int>(), strays = List<Label>()
  for _, item in store.items {
    if item.register < item.wanted.price { held += 1 }
    for place, spot in item.spots {
      match spot.stage {
        :due(earlier) => {
          to_print += 1
          if earlier is some(code) { reprints.increment(code.sheet) }
        }
        :out(code, _) => to_hang.increment((code.sheet, place.aisle))
        :up(_) => {}
      }
    }

    strays.append(item.strays(store.next_sheet))
  }

  var text = "Held back: {held.with_noun("increase", "increases")}\n"
  text.add("To print: {count_labels(to_print)}\n")
  for sheet in reprints.keys().sorted() {
    text.add("  {codes.sheet_code(sheet)} needs printing again: {count_labels(reprints[sheet])}\n")
  }

  if store.printing_from is not none { text.add("A print is running.\n") }
  text.add("To hang: {to_hang.size.with_noun("sheet", "sheets")}\n")
  for (sheet, aisle) in to_hang.keys().sorted_by(((sheet, aisle)) => (aisle, sheet)) {
    text.add(
      "  {codes.sheet_code(sheet)} in aisle {aisle}: {count_labels(to_hang[(sheet, aisle)])}\n"
    )
  }

  text.add("Might be hanging, to find and discard: {count_labels(strays.size)}\n")
  strays.sort_by(label => label.wording.place)
  text + indented_table(strays.map(label => stray_row(label, store.items[label.sku])))
}

fn stray_row(label: Label, item: Item) -> List<Text> {
  wording = label.wording
  var row: List<Text> = [
    "{label.code}",
    label.sku,
    wording.name,
    wording.price.text(),
    "{wording.place}",
  ]
  if wording.price < item.wanted.price { row.push("holds back {item.wanted.price}") }
  row
}

pub fn headline(item: Item) -> Text { "{item.sku} ({item.wanted.name}): {standing(item)}\n" }

// Lists every label of an item that might be hanging, and then its displays.
pub fn item_details(item: Item) -> Text {
  rows: List<List<Text>> = item.papers.map(paper => {
    label = paper.label
    state = if paper.confirmed_before is none { "unconfirmed" } else { "confirmed" }
    ["{label.code}", label.wording.price.text(), "{label.wording.place}", state]
  })

  displays = item.spots.keys().filter(place => item.has_display(place)).sorted()
  headline(item) + indented_table(rows) + displays.map(place => "Display: {place}\n").join("")
}

// Gives a line for each label, on where its item stands now.
pub fn outcomes(store: Store, labels: [Label]) -> Text {
  rows: List<List<Text>> = labels.map(label => {
    item = store.items[label.sku]
    outdated = if item.is_outdated(label) { "outdated; " } else { "" }
    ["{label.code}", label.sku, "{outdated}{standing(item)}"]
  })

  unicode.format_table(rows, [])
}

// Accounts for the labels that a report on their sheet wasn't applied to.
pub fn left_out(store: Store, number: Int, skipped: [Label]) -> Text {
  name = codes.sheet_code(number)
  lost = skipped.filter(label => store.items[label.sku].is_set_aside(label))

  // Nothing else has a report skip a label that's left on its sheet.
  cancelled = skipped.filter(label => store.items[label.sku].is_left_on_sheet(label))
  settled = skipped.size - lost.size - cancelled.size
  var text = ""
  if settled > 0 {
    text.add("{name}: left out {count_labels(settled)} already confirmed or discarded. ")
    text.add("To include one, give its own code.\n")
  }

  for label in lost { text.add(needs_own_code(label, "reported lost")) }
  for label in cancelled { text.add(needs_own_code(label, "cancelled")) }
  text
}

fn needs_own_code(label: Label, why: Str) -> Text {
  name = codes.sheet_code(label.code.sheet)
  "{name}: left out {label.code}, which was {why}. To include it, give its own code.\n"
}

// The same for `unconfirm`, which leaves out just the labels that no longer count.
pub fn no_longer_counted(number: Int, count: Int) -> Text {
  if count == 0 { return "" }
  "{codes.sheet_code(number)}: left out {count_labels(count)} already replaced or discarded.\n"
}

pub fn not_taken_back(label: Label) -> Text {
  which = "SKU {label.sku}, {label.wording.place}"
  "{label.code} ({which}) was left out, so check that shelf and list its price"
}

fn standing(item: Item) -> Text {
  price = item.wanted.price
  cheaper = item.papers.filter(paper => paper.label.wording.price < price)
  next_step = match next_stage(item) {
    :due(none) => "; print its label for {price}"
    :due(some(_)) => "; print its label for {price} again"
    :out(code, _) => "; hang {code} for {price}"
    :up(_) if cheaper.is_empty() => ""
    :up(_) =>
      "; {price} is held until you discard {cheaper.map(paper => "{paper.label.code}").join(", ")}"
  }

  "register {item.register}{next_step}"
}

// Returns the stage of the first place in walking order with a label to print or hang, if any has.
fn next_stage(item: Item) -> Stage {
  pending = item.spots.filter_map((place, spot) => if spot.stage is :up(_) { none } else { place })
  item.spots[pending.min() else item.wanted.place].stage
}

fn count_labels(count: Int) -> Text { count.with_noun("label", "labels") }

fn indented_table(rows: [List<Text>]) -> Text {
  unicode.format_table(rows, []).lines().map(line => "  {line}\n").join("")
}
