// Printing, and what a broken or stuck printer leaves behind.
import exec { Script }
import server/scenarios { CommandResult, read_file_bytes, run_command, start_command, write_file }
import ../pages { Printed }
import ./helpers {
  codes_on, during_a_stuck_print, expect_refusal, print_sheets, register, shelf, with_displays,
  with_jam_waiting, with_monday, with_monday_printed,
}

with scenarios

test "each label is printed once" {
  with_monday(() => {
    expect print_sheets() == "1-01K 1-02L 2-01U"
    expect run_command("s print") == CommandResult { stderr: "Printed 0 labels on 0 sheets.\n" }
    expect register() == "4.00 3.00 1.80"
  })
}

test "the sheet that a printer broke on is reprinted, and the rest are new" {
  with_monday(() => {
    process = start_command("s print")
    process.close_output()
    expect process.wait_for_exit(1m) == 1
    expect print_sheets() == "3-01C *1-01K 3-02D *1-02L 4-01L"
  })
}

test "a printing program gets one sheet at a time, until it fails" {
  with_monday(() => {
    Exec.register_once("lp", Script { steps: [:read_to_end] })
    Exec.register("lp", Script { steps: [:read_to_end], code: 3 })
    expect run_command("s print --via lp") == CommandResult {
      exit_code: 1,
      stderr: "shelf: sheet S2T may not have printed: \"lp\" exited with 3\n",
    }

    expect codes_on(Exec.stdin_of(0)) == "1-01K 1-02L"
    expect print_sheets() == "3-01C *2-01U"
  })
}

test "a sheet that a print died on is only confirmed label by label" {
  with_monday(() => {
    // The oat milk's label comes out, and the jam's doesn't.
    Exec.register("lp", Script { code: 3 })
    expect run_command("s print --via lp").exit_code == 1
    if each(false, true) { _ = print_sheets() }

    expect_refusal(
      "confirm S1J",
      "sheet S1J may not have come out whole, so confirm each label by its own code",
    )
    expect shelf("confirm 1-01K") == "1-01K  oat  register 1.80\n"
    expect shelf("unconfirm S1J").starts_with("1-01K  oat  register 1.80; hang 1-01K for 1.80\n")
    _ = shelf("confirm 1-01K")
    expect shelf("discard S1J").starts_with("1-02L  jam  register 3.00;")
    expect register() == "4.00 3.00 1.80"
  })
}

test "a sheet that's on record, but was never begun, can't be confirmed" {
  with_monday(() => {
    // This is what a kill leaves between saving a sheet's labels and noting that it's begun.
    nothing_begun = read_file_bytes("s/last-sheet") else panic("init saved it")
    Exec.register("lp", Script { code: 3 })
    expect run_command("s print --via lp").exit_code == 1
    write_file("s/last-sheet", nothing_begun)

    expect_refusal("confirm 1-02L", "there's no sheet S1J")
    expect print_sheets() == "3-01C 3-02D 4-01L"
    expect_refusal("confirm 1-02L", "there's no sheet S1J")
  })
}

test "a stuck printer holds up only its own sheets, which are redone after a kill" {
  with_monday(() => {
    during_a_stuck_print(() => {
      expect shelf("status").contains("A print is running.")
      expect_refusal("discard S1J", "sheet S1J is still being printed")
      expect_refusal("confirm 2-01U", "sheet S2T is still being printed")
      expect_refusal("unconfirm S1J", "sheet S1J is still being printed")
      _ = shelf("change tuesday")
    })

    expect shelf("status").contains("S1J needs printing again: 2 labels")
    expect print_sheets() == "3-01C *1-01K 3-02D *1-02L 4-01L"

    // Monday's label for tea was never sent, so it doesn't hold the increase back.
    _ = shelf("confirm S4K")
    expect register() == "6.00 3.00 1.80"
  })
}

test "a print that hasn't begun a sheet holds up no report on the print before" {
  with_monday_printed(() => {
    _ = shelf("change tuesday")
    none_begun = read_file_bytes("s/last-sheet") else panic("the print saved it")
    during_a_stuck_print(() => {
      // This is how the folder looks between releasing a sheet and noting that it's begun.
      write_file("s/last-sheet", none_begun)
      expect shelf("discard S2T").starts_with("2-01U  tea  outdated;")
      expect_refusal("discard S3B", "sheet S3B is still being printed")
    })
  })
}

test "a print that dies among an item's labels is redone place by place" {
  with_displays(() => {
    _ = shelf("change tuesday")
    Exec.register_once("lp", Script { steps: [:read_to_end] })
    Exec.register("lp", Script { steps: [:read_to_end], code: 3 })
    expect run_command("s print --via lp").exit_code == 1
    expect print_sheets() == "6-01D *4-01L 7-01M"
  })
}

test "a display that's ended during a print isn't printed again when that dies" {
  with_jam_waiting(() => {
    during_a_stuck_print(() => {
      expect shelf("unplace places") == "Ended: 1 display\nTo take down: 1 label\n"
    })

    expect print_sheets() == ""
    expect shelf("status").ends_with("  3-01C  jam  Plum jam  3.50  aisle 9, bay 1, shelf 1\n")
  })
}

test "a label that's cancelled during a print holds the price, unless it's never sent" {
  with_monday(() => {
    during_a_stuck_print(() => {
      _ = shelf("cancel tea oat")
      expect register() == "4.00 3.00 1.80"
    })

    expect print_sheets() == "3-01C *1-02L"
    expect register() == "5.00 3.00 1.80"
  })
}
