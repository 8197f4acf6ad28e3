// The CSV files: lists of prices or places that come in, and the register file that goes out.
import csv
import ./labels { Place, Price }
import ./stores { Change, Posting, Store }

// This ends up at a printer, which would act on a control character.
type Printable = Text
  where not it.is_blank(), "can't be blank",
    not it.chars.any(c => c.is_unsafe_to_print()), "can't have control characters"

data PriceRow {
  sku: Printable,
  price: Price,
  name: Printable?,
  aisle: Size?,
  bay: Size?,
  shelf: Size?,
}

PriceRow is csv.Csv

data PlaceRow { sku: Printable, aisle: Size, bay: Size, shelf: Size }

PlaceRow is csv.Csv

pub type FormatError = no_price_header | no_place_header | partial_place(line: Int)

pub FormatError is Shown {
  fn text(self) -> Text {
    match self {
      :no_price_header => "the first line has to name the columns, including sku and price"
      :no_place_header => "the first line has to name the columns sku, aisle, bay and shelf"
      :partial_place(line) => "line {line}: give all of aisle, bay and shelf, or none of them"
    }
  }
}

// Reads the header, whose names may be in any case and order. Fails with `missing` if it lacks one
// of these columns.
fn read_header(text: Str, columns: [Str], missing: FormatError) -> csv.Reader {
  var reader = csv.named_reader(text, ',')
  reader.rename_columns(name => name.trim().lower_ascii())
  if not columns.all(name => reader.names.has(name)) { fail missing }
  reader
}

// Reads a catalog, or a list for `change`.
pub fn parse_prices(text: Str) -> List<Change> {
  var reader = read_header(text, ["sku", "price"], :no_price_header)
  options = csv.RecordOptions { allow_missing: ["name", "aisle", "bay", "shelf"], trim_cells: true }
  var changes = List<Change>()
  while reader.next() {
    row = reader.decode<PriceRow>(options)
    place: Place? = match (row.aisle, row.bay, row.shelf) {
      (some(aisle), some(bay), some(shelf)) => Place { aisle, bay, shelf }
      (none, none, none) => none
      else => fail FormatError.partial_place(reader.line)
    }

    changes.push(Change { sku: row.sku, price: row.price, name: row.name, place })
  }

  changes
}

// Reads a list for `place` or `unplace`.
pub fn parse_places(text: Str) -> List<Posting> {
  var reader = read_header(text, ["sku", "aisle", "bay", "shelf"], :no_place_header)
  var postings = List<Posting>()
  while reader.next() {
    row = reader.decode<PlaceRow>(csv.RecordOptions { trim_cells: true })
    place = Place { aisle: row.aisle, bay: row.bay, shelf: row.shelf }
    postings.push(Posting { sku: row.sku, place })
  }

  postings
}

pub fn register_file(store: Store) -> Text {
  // After the header, each item has one row, with its register price.
  claim result.bytes
    == csv_line("sku", "price")
      + store.items.entry_list().flat_map(entry => csv_line(entry.key, entry.value.register.text()))

  var writer = csv.Writer.for_programs(',', line_ending: :lf)
  writer.write_row(["sku", "price"])
  for sku, item in store.items { writer.write_row([sku, item.register.text()]) }
  writer.take_text()
}

spec fn csv_line(first: Text, second: Text) -> [u8] {
  csv.format_row([first, second], 2, ',') + "\n"
}
