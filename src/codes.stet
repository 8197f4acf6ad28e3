// The codes that staff type to say which sheet or label they mean, such as S12E and 12-03H.
//
// A slip that named some other label could raise a price before its label is up, so each code ends
// in a check letter.
import bytes { Bytes }

// Identifies one piece of paper. A reprint gets a new code, and no code is used twice.
pub data Code { sheet: Int, slot: Int }

pub Code is Bytes

pub Code is Shown {
  fn text(self) -> Text { "{@sheet}-{@slot.zero_pad(2)}{check_letter(@sheet, @slot)}" }
}

// The S keeps a label's code with a mistyped hyphen from passing for a sheet's.
pub fn sheet_code(sheet: Int) -> Text { "S{sheet}{check_letter(sheet, 0)}" }

pub type Target = sheet(Int) | label(Code)

pub Target is Shown {
  fn text(self) -> Text {
    match self {
      :sheet(number) => sheet_code(number)
      :label(code) => "{code}"
    }
  }
}

pub fn Target.sheet_number(self) -> Int {
  match self {
    :sheet(number) => number
    :label(code) => code.sheet
  }
}

// Reads a code in either case. Returns none unless it's spelled as it was printed.
pub fn parse(typed: Str) -> Target? {
  text = typed.upper_ascii()
  numbers = try text.slice(0, text.size - 1)
  if numbers.strip_prefix("S") is some(digits) {
    sheet = try parse_number(digits)
    return if sheet_code(sheet) == text { :sheet(sheet) } else { none }
  }

  (sheet, slot) = numbers.cut('-')
  code = Code { sheet: try parse_number(sheet), slot: try parse_number(try slot) }
  if "{code}" == text { :label(code) } else { none }
}

fn parse_number(digits: Str) -> Int? { Int.of(try digits.parse_digits(10)) }

// I, O and Q are left out, since they look like digits. That leaves 23, and because 23 is prime,
// one wrong digit or two swapped neighbors always change the letter.
const check_letters = "ABCDEFGHJKLMNPRSTUVWXYZ"

fn check_letter(sheet: Int, slot: Int) -> Char {
  count = check_letters.size
  Char(check_letters[(sheet.floor_mod(count) * 100 + slot.floor_mod(count)) % count])
}
