// Reporting from the floor with `confirm`, `discard` and `reprint`, and reading `status` and
// `show`.
import server/scenarios { read_file_bytes, write_file }
import ./helpers {
  expect_refusal, print_sheets, register, shelf, with_monday, with_monday_printed, with_store,
}

with scenarios

test "confirming a sheet activates its increases" {
  with_monday_printed(() => {
    expect shelf("confirm s1j") == "1-01K  oat  register 1.80\n1-02L  jam  register 3.50\n"
    expect register() == "4.00 3.50 1.80"
    expect shelf("confirm S1J")
      == "S1J: left out 2 labels already confirmed or discarded. To include one, give its own code.\n"
  })
}

test "Monday's label doesn't activate Tuesday's increase, and holds it until it's gone" {
  with_monday_printed(() => {
    _ = shelf("change tuesday")
    expect print_sheets() == "3-01C"
    expect shelf("confirm 2-01U") == "2-01U  tea  outdated; register 4.00; hang 3-01C for 6.00\n"
    expect shelf("confirm 3-01C")
      == "3-01C  tea  register 4.00; 6.00 is held until you discard 2-01U\n"
    expect shelf("discard 2-01U") == "2-01U  tea  outdated; register 6.00\n"
    expect register() == "6.00 3.00 1.80"

    // It turns out to be hanging after all.
    expect shelf("confirm 2-01U")
      == "2-01U  tea  outdated; register 4.00; print its label for 6.00 again\n"
    expect register() == "4.00 3.00 1.80"
  })
}

test "what's left of a lost or spoiled sheet is printed again, and marked" {
  with_monday_printed(() => {
    _ = shelf("confirm 1-01K")
    _ = shelf("{each("reprint", "discard")} S1J")
    expect print_sheets() == "3-01C *1-02L"

    // The first copy is for the same change, so it will do if it turns up.
    _ = shelf("confirm 1-02L")
    expect register() == "4.00 3.50 1.80"
  })
}

test "confirming the rest of a sheet doesn't raise the price of a label that was reported lost" {
  with_monday_printed(() => {
    _ = shelf("reprint 1-02L")
    expect shelf("confirm S1J") == """
      1-01K  oat  register 1.80
      S1J: left out 1-02L, which was reported lost. To include it, give its own code.

      """
    expect register() == "4.00 3.00 1.80"
    expect print_sheets() == "3-01C *1-02L"

    // It turns up.
    _ = shelf("confirm 1-02L")
    expect register() == "4.00 3.50 1.80"
  })
}

test "discarding the rest of a sheet doesn't forget a label that was reported lost" {
  with_monday_printed(() => {
    _ = shelf("reprint 1-01K")
    _ = shelf("discard S1J")
    write_file("list", "sku,price\noat,2.20\n")
    _ = shelf("change list")
    _ = print_sheets()
    expect shelf("confirm 3-01C")
      == "3-01C  oat  register 1.80; 2.20 is held until you discard 1-01K\n"
  })
}

test "a label that's lost after it was confirmed is printed again" {
  with_monday_printed(() => {
    _ = shelf("confirm S1J")
    expect shelf("reprint 1-02L") == "1-02L  jam  register 3.50; print its label for 3.50 again\n"
    expect print_sheets() == "3-01C *1-02L"
    expect shelf("confirm 3-01C") == "3-01C  jam  register 3.50\n"
    expect shelf("status")
      .ends_with("1 label\n  1-02L  jam  Plum jam  3.50  aisle 1, bay 4, shelf 2\n")
  })
}

test "a lost label that's hung and confirmed afresh can be replaced again" {
  with_store(() => {
    _ = shelf("reprint 0-02C")
    expect shelf("confirm 0-02C") == "0-02C  jam  register 3.00\n"
    _ = shelf("change monday")
    _ = print_sheets()
    expect shelf("confirm 1-02L") == "1-02L  jam  register 3.50\n"

    // It no longer counts, so it can't be lost.
    state = read_file_bytes("s/state")
    expect shelf("reprint 0-02C") == "0-02C  jam  outdated; register 3.50\n"
    expect read_file_bytes("s/state") == state
  })
}

test "a confirmed label that falls off holds back an increase until it's discarded" {
  with_monday(() => {
    expect shelf("reprint 0-02C")
      == "0-02C  jam  outdated; register 3.00; print its label for 3.50\n"
    _ = print_sheets()
    expect shelf("confirm S1J") == """
      1-01K  oat  register 1.80
      1-02L  jam  register 3.00; 3.50 is held until you discard 0-02C

      """
    expect shelf("status").ends_with(
      "1 label\n  0-02C  jam  Plum jam  3.00  aisle 1, bay 4, shelf 2  holds back 3.50\n"
    )

    _ = shelf("{each("confirm", "discard")} S0A")
    expect register() == "4.00 3.00 1.80"
    expect shelf("discard 0-02C") == "0-02C  jam  outdated; register 3.50\n"
  })
}

test "one wrong code refuses the whole report" {
  with_monday_printed(() => {
    report = each("confirm", "unconfirm")
    if report == "unconfirm" { _ = shelf("confirm 1-02L") }
    expect_refusal("{report} 1-02L 1-01L", `"1-01L" is mistyped`)
    expect_refusal("{report} 1-02L 1-03M", "there's no label 1-03M")
    expect_refusal("{report} 1-00J", "there's no label 1-00J")
    expect_refusal("{report} 1-02L S3B", "there's no sheet S3B")
  })
}

test "status lists the sheets to hang by aisle, whenever they were printed" {
  with_monday_printed(() => {
    _ = shelf("discard 1-02L")
    _ = print_sheets()
    expect shelf("status")
      .contains("  S1J in aisle 1: 1 label\n  S3B in aisle 1: 1 label\n  S2T in aisle 2: 1 label\n")
  })
}

test "status lists the work that's left, and the labels that might be hanging" {
  with_monday_printed(() => {
    _ = shelf("reprint S1J")
    _ = shelf("change tuesday")
    expect shelf("status") == """
      Held back: 2 increases
      To print: 3 labels
        S1J needs printing again: 2 labels
      To hang: 0 sheets
      Might be hanging, to find and discard: 3 labels
        1-01K  oat  Oat milk   1.80  aisle 1, bay 1, shelf 3
        1-02L  jam  Plum jam   3.50  aisle 1, bay 4, shelf 2
        2-01U  tea  Green tea  4.00  aisle 2, bay 1, shelf 1  holds back 6.00

      """

    _ = print_sheets()
    expect shelf("show tea") == """
      tea (Green tea): register 4.00; hang 4-01L for 6.00
        0-01B  5.00  aisle 2, bay 1, shelf 1  confirmed
        2-01U  4.00  aisle 2, bay 1, shelf 1  unconfirmed
        4-01L  6.00  aisle 2, bay 1, shelf 1  unconfirmed

      """
    expect_refusal("show teb", "there's no SKU teb")

    _ = shelf("discard S1J S2T")
    _ = shelf("confirm 3-01C S4K")
    expect shelf("status") == """
      Held back: 1 increase
      To print: 0 labels
      To hang: 1 sheet
        S3B in aisle 1: 1 label
      Might be hanging, to find and discard: 0 labels

      """
  })
}
