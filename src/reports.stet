// What the commands tell their user.
import unicode
import ./codes
import ./items { Item }
import ./labels { Label }
import ./stores { Store }

// Gives a line for each label, on where its item stands now.
pub fn outcomes(store: Store, labels: [Label]) -> Text {
  rows: List<List<Text>> = labels.map(label => {
    item = store.items[label.sku]
    outdated = if label.edition != item.edition { "outdated; " } else { "" }
    ["{label.code}", label.sku, "{outdated}{standing(item)}"]
  })

  unicode.format_table(rows, [])
}

pub fn left_out(sheet: Int, count: Int) -> Text {
  labels = count.with_noun("label", "labels")
  "{codes.sheet_code(sheet)}: left out {labels} already confirmed or discarded. To include one, give its own code.\n"
}

fn standing(item: Item) -> Text {
  price = item.wanted.price
  cheaper = item.papers.filter(paper => paper.label.wording.price < price)
  next_step = match item.stage {
    :due(none) => "; print its label for {price}"
    :due(some(_)) => "; print its label for {price} again"
    :out(code, _) => "; hang {code} for {price}"
    :up(_) if cheaper.is_empty() => ""
    :up(_) =>
      "; {price} is held until you discard {cheaper.map(paper => "{paper.label.code}").join(", ")}"
  }

  "register {item.register}{next_step}"
}
