// Taking back a mistaken confirmation.
import server/scenarios { power_loss, read_file_bytes, write_file }
import ./helpers {
  expect_no_undo, expect_partial_unconfirm, print_sheets, register, shelf, with_monday_printed,
  with_store,
}

with scenarios

test "a sheet that's taken back is to hang again, and taking it back twice changes nothing" {
  with_monday_printed(() => {
    reads = ["status", "show tea"]
    before = reads.map(shelf)
    if each(false, true) {
      _ = shelf("confirm S1J")
      _ = shelf("unconfirm S1J")
    }

    state = read_file_bytes("s/state")
    expect shelf("unconfirm S1J") == """
      1-01K  oat  register 1.80; hang 1-01K for 1.80
      1-02L  jam  register 3.00; hang 1-02L for 3.50

      """
    expect read_file_bytes("s/state") == state and reads.map(shelf) == before
    expect print_sheets() == ""
    _ = shelf("confirm S1J")
    expect register() == "4.00 3.50 1.80"
  })
}

test "taking back a sheet includes a lost label, and leaves out a discarded one" {
  with_monday_printed(() => {
    for command in ["confirm S1J", "discard 1-01K", "reprint 1-02L"] { _ = shelf(command) }
    expect_no_undo("1-02L 1-01K", "1-01K: it no longer counts")
    expect_partial_unconfirm(
      "S1J",
      taken_back: "1-02L  jam  register 3.00; print its label for 3.50 again\n",
      left_out: "1-01K (SKU oat, aisle 1, bay 1, shelf 3)",
    )

    power_loss()
    expect register() == "4.00 3.00 1.80"
  })
}

test "unconfirm fails if a sheet's label was discarded, and saves the rest" {
  with_monday_printed(() => {
    for command in ["confirm S1J", "discard 1-02L"] { _ = shelf(command) }
    expect_partial_unconfirm(
      "S1J",
      taken_back: "1-01K  oat  register 1.80; hang 1-01K for 1.80\n",
      left_out: "1-02L (SKU jam, aisle 1, bay 4, shelf 2)",
    )

    power_loss()
    expect shelf("show oat").starts_with("oat (Oat milk): register 1.80; hang 1-01K for 1.80\n")
  })
}

test "unconfirm fails if it can only take back the second of two mistaken increases" {
  with_store(() => {
    for (price, sheet) in [(6, "S1J"), (7, "S2T")] {
      write_file("list", "sku,price\ntea,{price}\n")
      _ = shelf("change list")
      _ = print_sheets()
      _ = shelf("confirm {sheet}")
    }

    expect_partial_unconfirm(
      "S1J S2T",
      taken_back: "2-01U  tea  register 6.00; hang 2-01U for 7.00\n",
      left_out: "1-01K (SKU tea, aisle 2, bay 1, shelf 1)",
    )

    expect register() == "6.00 3.00 2.00"
  })
}

test "unconfirm goes back one step only" {
  with_monday_printed(() => {
    for command in ["confirm S2T", "change tuesday"] { _ = shelf(command) }
    _ = print_sheets()
    _ = shelf("confirm S3B")
    expect_no_undo("S0A", "S0A: sheet 0 is what hung at init")
    expect_no_undo("2-01U", "2-01U: it no longer counts")
    expect_no_undo("S3B S2T", "S2T: an earlier unconfirm made 2-01U count again")
    expect_partial_unconfirm(
      "S2T",
      taken_back: "",
      left_out: "2-01U (SKU tea, aisle 2, bay 1, shelf 1)",
    )

    expect shelf("unconfirm S3B") == "3-01C  tea  register 4.00; hang 3-01C for 6.00\n"

    for command in ["status", "confirm 2-01U", "reprint 2-01U", "confirm 2-01U"] {
      _ = shelf(command)
      expect_no_undo("2-01U", "2-01U: an earlier unconfirm made 2-01U count again")
    }
  })
}
