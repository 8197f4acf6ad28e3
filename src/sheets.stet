// Lays out a sheet of labels as a page of plain text, 80 columns wide.
import unicode
import ./codes
import ./labels { Label }

const columns = 2
const label_width = 35

// The labels have to be all those of one sheet, in order.
pub fn page(sheet: [Label]) -> Text {
  require not sheet.is_empty()

  number = sheet[0].code.sheet
  var text = "SHEET {number}: aisle {sheet[0].wording.place.aisle}, "
  text.add("{sheet.size.with_noun("label", "labels")}\n")
  reprints = sheet.count(label => label.reprint_of is not none)
  if reprints > 0 {
    text.add("REPRINT of {reprints.with_noun("label", "labels")}. ")
    text.add("If an earlier copy turns up, bin it and discard its code.\n")
  }

  // Right-to-left text would be drawn across a border, unless a left-to-right mark stops it there.
  faces = sheet.map(face)
  has_right_to_left = faces.any(lines => lines.any(line => line.chars.any(is_right_to_left)))
  edge = if has_right_to_left { "\u{200e}|" } else { "|" }
  text.add(border(min(sheet.size, columns)))
  for row in faces.chunks(columns) {
    for line in 0..row[0].size {
      text.add("{edge} {row.map(lines => lines[line]).join(" {edge} ")} {edge}\n")
    }

    text.add(border(row.size))
  }

  // The sheet's code is only at the foot, so a page that was cut off doesn't offer it.
  name = codes.sheet_code(number)
  text.add("Bin each label that you take down. When these are all up, confirm {name}.\n\u{c}")
  text
}

// These are the ranges that Unicode sets aside for right-to-left scripts, now and in future.
fn is_right_to_left(c: Char) -> Bool {
  c is '\u{590}'..='\u{8ff}' | '\u{fb1d}'..='\u{fdcf}' | '\u{fdf0}'..='\u{fdff}'
    | '\u{fe70}'..='\u{fefe}' | '\u{10800}'..='\u{10fff}' | '\u{1e800}'..='\u{1efff}'
}

// The code comes after the price, so a label whose price was cut off can't be confirmed.
fn face(label: Label) -> List<Text> {
  [
    spread(short_name(label.wording.name), ""),
    spread("", label.wording.price.text()),
    spread("SKU {label.sku}", ""),
    place_line(label),
    spread(if label.reprint_of is some(earlier) { "REPRINT of {earlier}" } else { "" }, ""),
  ]
}

// A long name loses its middle, since its end is what tells one size from another.
fn short_name(name: Str) -> Text {
  if unicode.display_width(name) <= label_width { return name }
  "{unicode.truncate(name, 20, "")}...{unicode.truncate_start(name, 12, "")}"
}

// Codes grow as a store prints more sheets. The place gives up its words before any of its numbers.
fn place_line(label: Label) -> Text {
  place = label.wording.place
  code = " {label.code}"
  if "{place}{code}".size <= label_width { return spread("{place}", code) }
  spread("at {place.aisle}/{place.bay}/{place.shelf}", code)
}

// Only the left part is ever shortened.
fn spread(left: Str, right: Str) -> Text {
  room = label_width - right.size
  unicode.pad_end(unicode.truncate(left, room, "..."), room) + right
}

fn border(labels: Int) -> Text { "+{"{"-".repeat(label_width + 2)}+".repeat(labels)}\n" }
