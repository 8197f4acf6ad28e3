expect sheet_code(12) == "S12E"
expect "{Code { sheet: 12, slot: 3 }}" == "12-03H"
expect parse("12-03h") == :label(Code { sheet: 12, slot: 3 })

test "a code reads back" (sheet: Size, slot: Size) {
  code = Code { sheet, slot }
  expect parse("{code}") == :label(code)
  expect parse(sheet_code(sheet)) == :sheet(sheet)
}

test "other text isn't a code" {
  expect parse(each("", "E", "12", "12-03", "12-3H", "S-12E", "12é", "99999999999999999999A"))
    is none
}

test "a sheet's code is only read with its own letter" {
  sheet = each(0..=30)
  for letter in "ABCDEFGHIJKLMNOPQRSTUVWXYZ0123456789".chars {
    typed = "S{sheet}{letter}"
    expect (parse(typed) is not none) == (typed == sheet_code(sheet))
  }
}

test "one wrong digit, or two swapped neighbors, never name another label" {
  for sheet in 1..=120 {
    for slot in 1..=16 {
      printed = "{Code { sheet, slot }}".into_bytes()
      for at in 0..printed.size - 1 {
        for digit in "0123456789".bytes {
          var mistyped = copy printed
          mistyped[at] = digit
          expect mistyped == printed or parse(mistyped.utf8_lossy()) is none
        }

        var swapped = copy printed
        swapped.swap(at, at + 1)
        expect swapped == printed or parse(swapped.utf8_lossy()) is none
      }
    }
  }
}
