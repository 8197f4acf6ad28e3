// Cancelling a mistyped change.
import server/scenarios { read_file_bytes, run_command, write_file }
import ./helpers {
  expect_refusal, print_sheets, register, shelf, with_monday, with_monday_printed, with_store,
}

with scenarios

test "a cancel needs a SKU, and one that's unknown or in doubt refuses it all" {
  with_monday_printed(() => {
    expect run_command("s cancel").exit_code == 2
    expect_refusal("cancel jam teb", "there's no SKU teb")
    _ = shelf("confirm 2-01U 0-01B")
    expect_refusal(
      "cancel jam tea",
      "can't cancel SKU tea: its confirmed labels 2-01U and 0-01B disagree on the price or the name",
    )
  })
}

test "a cancel gives a line for each SKU, and changes nothing if there's nothing to cancel" {
  with_monday(() => {
    if each(false, true) {
      _ = shelf("cancel tea oat")
    } else {
      _ = print_sheets()
      _ = shelf("confirm S1J S2T")
    }

    state = read_file_bytes("s/state")
    expect shelf("cancel oat tea oat")
      == ["oat", "tea", "oat"].map(sku => "{shelf("show {sku}").lines()[0]}\n").join("")
    expect read_file_bytes("s/state") == state
  })
}

test "a cancelled label that was printed isn't to hang, and a cheaper one holds the price" {
  with_monday_printed(() => {
    expect shelf("cancel tea jam") == """
      tea (Green tea): register 4.00; 5.00 is held until you discard 2-01U
      jam (Plum jam): register 3.00

      """
    expect shelf("status") == """
      Held back: 1 increase
      To print: 0 labels
      To hang: 1 sheet
        S1J in aisle 1: 1 label
      Might be hanging, to find and discard: 2 labels
        1-02L  jam  Plum jam   3.50  aisle 1, bay 4, shelf 2
        2-01U  tea  Green tea  4.00  aisle 2, bay 1, shelf 1  holds back 5.00

      """
    expect shelf("discard 2-01U") == "2-01U  tea  outdated; register 5.00\n"

    // Jam's is hung after all.
    expect shelf("confirm 1-02L")
      == "1-02L  jam  outdated; register 3.00; print its label for 3.00 again\n"
    expect print_sheets() == "3-01C *0-02C"
  })
}

test "a sheet's code doesn't confirm a cancelled label, so another cancel can't charge its price" {
  with_store(() => {
    write_file("list", "sku,price\noat,2.50\njam,35.00\n")
    _ = shelf("change list")
    expect print_sheets() == "1-01K 1-02L"
    _ = shelf("cancel jam")
    confirmed = shelf("confirm S1J")
    expect shelf("cancel jam") == "jam (Plum jam): register 3.00\n"
    expect confirmed == """
      1-01K  oat  register 2.50
      S1J: left out 1-02L, which was cancelled. To include it, give its own code.

      """
  })
}

test "a cancelled label that its sheet leaves out still holds the price, after later lists too" {
  with_monday_printed(() => {
    for command in ["cancel tea", "change tuesday"] { _ = shelf(command) }
    expect print_sheets() == "3-01C"
    expect shelf("confirm S2T S3B") == """
      3-01C  tea  register 4.00; 6.00 is held until you discard 2-01U
      S2T: left out 2-01U, which was cancelled. To include it, give its own code.

      """
    for report in ["unconfirm", "reprint", "discard"] {
      expect shelf("{report} S2T").starts_with("2-01U  tea  outdated;")
    }

    expect register() == "6.00 3.00 1.80"
  })
}

test "a cancelled label that's left out for another reason gets no line of its own" {
  with_monday_printed(() => {
    report = each("confirm", "discard", "reprint")
    for command in ["cancel oat jam", "{report} 1-02L"] { _ = shelf(command) }
    other = if report == "reprint" {
      "1-02L, which was reported lost. To include it"
    } else {
      "1 label already confirmed or discarded. To include one"
    }

    expect shelf("confirm S1J") == """
      S1J: left out {other}, give its own code.
      S1J: left out 1-01K, which was cancelled. To include it, give its own code.

      """
  })
}

test "a mistyped label that was confirmed by mistake can be taken back and cancelled" {
  with_monday_printed(() => {
    if each(false, true) { _ = shelf("cancel tea") }
    for command in ["confirm S2T", "unconfirm S2T", "discard S2T"] { _ = shelf(command) }
    expect shelf("cancel tea") == "tea (Green tea): register 5.00\n"
    expect print_sheets() == ""
  })
}
