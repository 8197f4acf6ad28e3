// What the commands tell their user.
import unicode
import ./codes { Code }
import ./floor { Outcome, Reason }
import ./items { Item, Stage }
import ./labels { Label }
import ./stores { Change, Posting, Store }

// What a command has to say once its work is saved. It has failed if any part wasn't done.
pub data Answer {
  text: Text,
  failures: List<Text> = [],  // A line for each part that wasn't.
}

pub fn store_started(store: Store) -> Answer {
  Answer { text: "The register has {store.items.size.with_noun("item", "items")}.\n" }
}

pub fn prices_changed(store: Store, changes: [Change]) -> Answer {
  held = changes.count(change => store.items[change.sku].register < change.price)
  text = """
    In the register: {(changes.size - held).with_noun("price", "prices")}
    Held back: {held.with_noun("increase", "increases")}
    To print: {count_labels(store.due().size)}

    """
  Answer { text }
}

pub fn items_cancelled(store: Store, skus: [Text]) -> Answer {
  Answer { text: skus.map(sku => headline(store.items[sku])).join("") }
}

pub fn displays_added(store: Store, added: Int) -> Answer {
  text = """
    Added: {added.with_noun("display", "displays")}
    To print: {count_labels(store.due().size)}

    """
  Answer { text }
}

pub fn displays_ended(store: Store, ended: [Posting]) -> Answer {
  left = ended.sum(display => {
    store.items[display.sku].papers.count(paper => paper.label.wording.place == display.place)
  })

  text = """
    Ended: {ended.size.with_noun("display", "displays")}
    To take down: {count_labels(left)}

    """
  Answer { text }
}

// This goes to standard error, since the pages may be on standard output.
pub fn printed(labels: [Label]) -> Text {
  sheets = labels.chunks_by(label => label.code.sheet).size
  "Printed {count_labels(labels.size)} on {sheets.with_noun("sheet", "sheets")}."
}

// Lists the work that's left.
pub fn status(store: Store) -> Answer {
  var held = 0, to_print = 0
  var reprints = Map<Int, Int>(), to_hang = Map<(Int, Int), Int>(), strays = List<Label>()
  for _, item in store.items {
    if item.register < item.wanted.price { held += 1 }
    for place, spot in item.spots {
      match spot.stage {
        :due(earlier) => {
          to_print += 1
          if earlier is some(code) { reprints.increment(code.sheet) }
        }
        :out(code, _) => to_hang.increment((code.sheet, place.aisle))
        :up(_) => {}
      }
    }

    strays.append(item.strays(store.next_sheet))
  }

  var text = "Held back: {held.with_noun("increase", "increases")}\n"
  text.add("To print: {count_labels(to_print)}\n")
  for sheet in reprints.keys().sorted() {
    text.add("  {codes.sheet_code(sheet)} needs printing again: {count_labels(reprints[sheet])}\n")
  }

  if store.printing_from is not none { text.add("A print is running.\n") }
  text.add("To hang: {to_hang.size.with_noun("sheet", "sheets")}\n")
  for (sheet, aisle) in to_hang.keys().sorted_by(((sheet, aisle)) => (aisle, sheet)) {
    text.add(
      "  {codes.sheet_code(sheet)} in aisle {aisle}: {count_labels(to_hang[(sheet, aisle)])}\n"
    )
  }

  text.add("Might be hanging, to find and discard: {count_labels(strays.size)}\n")
  strays.sort_by(label => label.wording.place)
  text.add(indented_table(strays.map(label => stray_row(label, store.items[label.sku]))))
  Answer { text }
}

fn stray_row(label: Label, item: Item) -> List<Text> {
  wording = label.wording
  var row: List<Text> = [
    "{label.code}",
    label.sku,
    wording.name,
    wording.price.text(),
    "{wording.place}",
  ]
  if wording.price < item.wanted.price { row.push("holds back {item.wanted.price}") }
  row
}

fn headline(item: Item) -> Text { "{item.sku} ({item.wanted.name}): {standing(item)}\n" }

// Lists every label of an item that might be hanging, and then its displays.
pub fn item_details(item: Item) -> Answer {
  rows: List<List<Text>> = item.papers.map(paper => {
    label = paper.label
    state = if paper.confirmed_before is none { "unconfirmed" } else { "confirmed" }
    ["{label.code}", label.wording.price.text(), "{label.wording.place}", state]
  })

  displays = item.spots.keys().filter(place => item.has_display(place)).sorted()
  display_lines = displays.map(place => "Display: {place}\n").join("")
  Answer { text: headline(item) + indented_table(rows) + display_lines }
}

// Gives a line for each label that a report was applied to, on where its item stands now. Then it
// accounts for those that each sheet's code left out.
pub fn floor_report(store: Store, action: floor.Action, outcomes: [Outcome]) -> Answer {
  // An `unconfirm` has failed if it left a label out, since the mistake may still stand there.
  claim result.failures.is_empty()
    == (action is not :unconfirm or outcomes.all(outcome => outcome.left_out.is_empty()))

  var rows = List<List<Text>>(), notes = ""
  for outcome in outcomes {
    for label in outcome.applied { rows.push(applied_row(store, label)) }
    if not outcome.left_out.is_empty() { notes.add(left_out_notes(outcome)) }
  }

  text = unicode.format_table(rows, []) + notes
  if action is not :unconfirm { return Answer { text } }
  failures = outcomes.flat_map(outcome => outcome.left_out.map(left => shelf_to_check(left.label)))
  Answer { text, failures }
}

fn applied_row(store: Store, label: Label) -> List<Text> {
  item = store.items[label.sku]
  outdated = if item.is_outdated(label) { "outdated; " } else { "" }
  ["{label.code}", label.sku, "{outdated}{standing(item)}"]
}

fn left_out_notes(outcome: Outcome) -> Text {
  start = "{outcome.target}: left out"
  var text = ""
  for reason in Reason.all {
    left_out = outcome.left_out.filter_map(left => if left.reason == reason {
      left.label.code
    } else {
      none
    })

    if not left_out.is_empty() { text.add(explain(start, reason, left_out)) }
  }

  text
}

// Returns a line on all of these labels, or one on each.
fn explain(start: Str, reason: Reason, left_out: [Code]) -> Text {
  count = count_labels(left_out.size)
  match reason {
    :no_longer_counts => "{start} {count} already replaced or discarded.\n"
    :settled =>
      "{start} {count} already confirmed or discarded. To include one, give its own code.\n"
    :lost => left_out.map(code => needs_own_code(start, code, "reported lost")).join("")
    :cancelled => left_out.map(code => needs_own_code(start, code, "cancelled")).join("")
  }
}

fn needs_own_code(start: Str, code: Code, why: Str) -> Text {
  "{start} {code}, which was {why}. To include it, give its own code.\n"
}

fn shelf_to_check(label: Label) -> Text {
  which = "SKU {label.sku}, {label.wording.place}"
  "{label.code} ({which}) was left out, so check that shelf and list its price"
}

fn standing(item: Item) -> Text {
  price = item.wanted.price
  cheaper = item.papers.filter(paper => paper.label.wording.price < price)
  next_step = match next_stage(item) {
    :due(none) => "; print its label for {price}"
    :due(some(_)) => "; print its label for {price} again"
    :out(code, _) => "; hang {code} for {price}"
    :up(_) if cheaper.is_empty() => ""
    :up(_) =>
      "; {price} is held until you discard {cheaper.map(paper => "{paper.label.code}").join(", ")}"
  }

  "register {item.register}{next_step}"
}

// Returns the stage of the first place in walking order with a label to print or hang, if any has.
fn next_stage(item: Item) -> Stage {
  pending = item.spots.filter_map((place, spot) => if spot.stage is :up(_) { none } else { place })
  item.spots[pending.min() else item.wanted.place].stage
}

fn count_labels(count: Int) -> Text { count.with_noun("label", "labels") }

fn indented_table(rows: [List<Text>]) -> Text {
  unicode.format_table(rows, []).lines().map(line => "  {line}\n").join("")
}
