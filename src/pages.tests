// Reads printed pages, for the tests that run the whole program.
import ./labels { Money, Price }

// A label as staff see it.
pub data Printed { sku: Text, price: Price, place: Text, code: Text, reprint_of: Text? }

pub fn price_of(text: Str) -> Price {
  Price.of(Money.read(text) else panic("not a number")) else panic("not a price")
}

pub fn sheet_code_on(page: Str) -> Str {
  (_, some(foot)) = page.cut_text("all up, confirm ") else panic("a page has a code")
  foot.cut('.').0
}

// Cuts up the pages, and returns each label whose five lines all came out.
pub fn labels_on(pages: Str) -> List<Printed> {
  var found = List<Printed>()
  for row in pages.lines().filter(line => line.starts_with("|") and line.size > 38).chunks(5) {
    if row.size < 5 { break }
    cells = row.map(line => line.split('|').map(cell => cell.trim()))
    for column in 1..cells[4].size - 1 {
      (place, some(code)) = cells[3][column].cut_last(' ') else panic("a label has a code")
      found.push(Printed {
        sku: cells[2][column].trim_prefix("SKU "),
        price: price_of(cells[1][column]),
        place: place.trim(),
        code,
        reprint_of: cells[4][column].strip_prefix("REPRINT of "),
      })
    }
  }

  found
}
