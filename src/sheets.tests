import ./codes { Code }
import ./labels { Money, Place, Price, Wording }
import ./stores

fn label(slot: Int, name: Str, price: Price, reprint_of: Code? = none) -> Label {
  wording = Wording { name, place: Place { aisle: 3, bay: slot, shelf: 1 }, price }
  Label { code: Code { sheet: 12, slot }, sku: "100{slot}", wording, edition: 1, reprint_of }
}

test "a sheet" {
  sheet = [
    label(1, "Crème fraîche", 2.49),
    label(2, "Stone-ground wholemeal spelt flour, 1.5 kg", 12, Code { sheet: 9, slot: 4 }),
    label(3, "抹茶", 0.5),
  ]

  expect page(sheet) == """
    SHEET 12: aisle 3, 3 labels
    REPRINT of 1 label. If an earlier copy turns up, bin it and discard its code.
    +-------------------------------------+-------------------------------------+
    | Crème fraîche                       | Stone-ground wholeme...lour, 1.5 kg |
    |                                2.49 |                               12.00 |
    | SKU 1001                            | SKU 1002                            |
    | aisle 3, bay 1, shelf 1      12-01F | aisle 3, bay 2, shelf 1      12-02G |
    |                                     | REPRINT of 9-04H                    |
    +-------------------------------------+-------------------------------------+
    | 抹茶                                |
    |                                0.50 |
    | SKU 1003                            |
    | aisle 3, bay 3, shelf 1      12-03H |
    |                                     |
    +-------------------------------------+
    Bin each label that you take down. When these are all up, confirm S12E.
    \u{c}
    """
}

test "a long name keeps its size" {
  for (size, end) in [("500ml", "ressed 500ml"), ("1l", "d pressed 1l")] {
    oil = label(1, "Organic extra virgin olive oil cold pressed {size}", 6)
    expect face(oil)[0] == "Organic extra virgin...{end}"
  }
}

const mark = "\u{200e}"

test "an Arabic name is marked off from the label beside it" {
  name = "\u{634}\u{627}\u{64a}"
  expect page([label(1, name, 3.90), label(2, "Plum jam", 1.90)]).lines()[1..5] == [
    "+-------------------------------------+-------------------------------------+",
    "{mark}| {name}{" ".repeat(33)}{mark}| Plum jam{" ".repeat(28)}{mark}|",
    "{mark}|{" ".repeat(32)}3.90 {mark}|{" ".repeat(32)}1.90 {mark}|",
    "{mark}| SKU 1001{" ".repeat(28)}{mark}| SKU 1002{" ".repeat(28)}{mark}|",
  ]
}

fn label_at(place: Place, sheet: Int) -> Label {
  tea = label(1, "Tea", 4)
  Label { ..tea, code: Code { sheet, slot: 1 }, wording: Wording { ..tea.wording, place } }
}

test "a long code doesn't push the shelf's number off a label" {
  tea = label_at(Place { aisle: 12, bay: 101, shelf: 10 }, 1000)
  expect face(tea)[3] == "at 12/101/10               {tea.code}"
}

test "a label shows all three numbers of its place, and its code" (
  aisle: u16,
  bay: u16,
  shelf: u16,
  sheet: u32,
) {
  tea = label_at(Place { aisle, bay, shelf }, sheet)
  line = face(tea)[3]
  expect line.size == label_width and line.ends_with(" {tea.code}")
  expect line.split_in(ascii_set(" ,/")).filter_map(word => word.to_int())
    == [Int(aisle), Int(bay), Int(shelf)]
}

test "a page that jams after its first row doesn't show the sheet's code" {
  text = page([label(1, "Tea", 4), label(2, "Jam", 6), label(3, "Rye", 7)])
  expect not text.cut_text("Rye").0.contains("S12E")
}

test "wherever a page is cut off, a code comes after every price that it confirms" {
  earlier: Code? = if each(false, true) { Code { sheet: 9, slot: 4 } } else { none }
  sheet = List.filled_by(
    each(1..=stores.labels_per_sheet),
    at => label(at + 1, "Tea", Money.units(700 + at), earlier),
  )

  text = page(sheet)
  for label in sheet {
    for code in ["S12E", "{label.code}"] {
      (above, below) = text.cut_text(code)
      expect below is not none and above.contains(label.wording.price.text())
    }
  }
}

test "a full sheet fits a page, shows each price whole, and marks only reprints" (
  price: Price,
  name_length: u8,
  is_reprint: Bool,
) {
  name = "é".repeat(name_length)
  earlier: Code? = if is_reprint { Code { sheet: 1, slot: 1 } } else { none }
  text = page(List.filled_by(stores.labels_per_sheet, at => label(at + 1, name, price, earlier)))
  expect text.lines().size <= 60 and text.lines().all(line => line.char_count() <= 80)
  expect text.count(" {price} |") == 16
  expect text.count("REPRINT") == if is_reprint { 17 } else { 0 }
}

// By their four-letter codes.
const right_to_left_scripts = """
  Adlm Arab Armi Avst Chrs Cprt Elym Gara Hatr Hebr Hung Khar Lydi Mand Mani Mend Merc Mero Narb
  Nbat Nkoo Orkh Ougr Palm Phli Phlp Phnx Prti Rohg Samr Sarb Sidt Sogd Sogo Syrc Thaa Yezi
  """

// The tatweel, the Arabic question mark and a Siyaq number belong to no one script.
fn needs_marks(c: Char) -> Bool {
  c is '\u{640}' | '\u{61f}' | '\u{1ec71}'
    or right_to_left_scripts.contains(unicode.script(c).label)
}

test "a character of any right-to-left script has its page marked, and one of any other doesn't" {
  for number in 0..0x20000 {
    c = Char.of(u32(number)) else continue
    if unicode.script(c) is :common | :inherited | :unknown { continue }
    expect page([label(1, "{c}", 1)]).contains(mark) == needs_marks(c)
  }
}

// Each of these is one whole character, though it may take several code points, or no room.
const pieces: List<Text> = [
  "a",
  "7",
  " ",
  "|",
  "(",
  "抹",
  "e\u{301}",
  "\u{feff}",
  "\u{915}\u{93f}",
  "\u{915}\u{94d}\u{937}",
  "\u{1f1ee}\u{1f1f9}",
  "\u{2764}\u{fe0f}",
  "\u{1f469}\u{200d}\u{1f373}",
  "\u{5ea}",
  "\u{634}",
  "\u{663}",
  "\u{640}",
  "\u{61f}",
  "\u{1ec71}",
]

type Piece = Int where 0 <= it <= 18
type RunLength = Int where 1 <= it <= 20
type Runs = List<(Piece, RunLength)> where it.size <= 6

fn characters(runs: Runs) -> List<Text> {
  runs.flat_map(((piece, length)) => List.filled(length, pieces[piece]))
}

type Drawn = List<(Runs, Runs)> where 1 <= it.size <= 3

// A line takes its direction from its first letter or mark, and only a mark or a left-to-right
// letter ends a right-to-left run. So a border stays put if a mark comes just before it.
test "whatever the names and SKUs, every border is in line, and marked just if its page needs it" (
  drawn: Drawn,
) {
  sheet = List.filled_by(drawn.size, at => {
    (name, sku) = drawn[at]
    Label { ..label(at + 1, characters(name).join(""), 1), sku: characters(sku).join("") }
  })

  text = page(sheet)
  edge = if text.chars.any(needs_marks) { "{mark}|" } else { "|" }
  var rows = List<Text>()
  for row in sheet.chunks(2) {
    for line in 0..5 {
      cells = row.map(label => " {face(label)[line]} ")
      expect cells.all(cell => unicode.display_width(cell) == 37 and not cell.contains(mark))
      rows.push("{edge}{cells.join(edge)}{edge}")
    }
  }

  expect text.lines().filter(line => line.contains("|") or line.contains(mark))
    == rows.map(row => row[..])
}

// Returns as many of the first characters as fit.
fn fitting(characters: [Text], columns: Int) -> List<Text> {
  var kept = List<Text>()
  for character in characters {
    if unicode.display_width(kept.join("") + character) > columns { break }
    kept.push(character)
  }

  kept
}

test "a long name keeps whole characters from both ends, and a long SKU from its start" (
  runs: Runs,
) {
  whole = characters(runs)
  text = whole.join("")
  lines = face(Label { ..label(1, text, 1), sku: text })
  start = fitting(whole, 20).join("")
  end = fitting(whole.reversed(), 12).reversed().join("")
  name = if fitting(whole, 35) == whole { text } else { "{start}...{end}" }
  sku = if fitting(whole, 31) == whole { text } else { "{fitting(whole, 28).join("")}..." }
  expect lines[0] == unicode.pad_end(name, 35) and lines[2] == unicode.pad_end("SKU {sku}", 35)
}

test "a name is only shortened once it's wider than the label" {
  character = pieces[each(0..pieces.size)]
  name = "{"x".repeat(35 - unicode.display_width(character))}{character}"
  expect face(label(1, name, 1))[0] == name
  expect face(label(1, "x{name}", 1))[0] == "{"x".repeat(20)}...{name[23..]}"
}
