// Opening stores that older builds saved.
import codec
import server/scenarios { read_file_bytes, write_file }
import ./helpers { expect_no_undo, register, shelf, with_displays, with_lists, with_monday_printed }
import ./old_states

with scenarios

fn write_state(base64: Str) {
  write_file("s/state", codec.from_base64(base64) else panic("it's base64"))
}

test "starting a store can be finished, even if an older build began it" {
  with_lists(() => {
    write_state(old_states.just_started)
    expect shelf("init catalog") == "The register has 3 items.\n"
  })
}

test "an older build's store opens as it was left" {
  with_monday_printed(() => {
    _ = shelf("confirm 1-02L")
    reads = ["status", "show tea", "show jam", "show oat"]
    expected = reads.map(shelf)
    write_state(old_states.jam_confirmed)
    expect reads.map(shelf) == expected and register() == "4.00 3.50 1.80"
  })
}

test "only a list brings down a price that an older build confirmed" {
  with_monday_printed(() => {
    write_state(old_states.jam_confirmed)
    for command in ["status", "confirm 1-02L", "reprint 1-02L", "confirm 1-02L"] {
      _ = shelf(command)
      for typed in ["1-02L", "S1J"] {
        expect_no_undo(typed, "{typed}: an older build confirmed 1-02L")
      }
    }

    write_file("list", "sku,price\njam,3.00\n")
    _ = shelf("change list")
    expect register() == "4.00 3.00 1.80"

    // That build only printed this one.
    if each(false, true) { _ = shelf("confirm 2-01U") }
    expect shelf("unconfirm 2-01U") == "2-01U  tea  register 4.00; hang 2-01U for 4.00\n"
    expect shelf("show tea").contains("  0-01B  5.00  aisle 2, bay 1, shelf 1  confirmed\n")
  })
}

test "a store from before displays opens as if this build had done the same work" {
  with_monday_printed(() => {
    write_file("move", "sku,price,aisle,bay,shelf\noat,1.80,3,1,1\n")
    for command in ["confirm S1J", "change move"] { _ = shelf(command) }
    expected = (shelf("status"), read_file_bytes("s/state"))
    write_state(old_states.oat_moved)
    expect (shelf("status"), read_file_bytes("s/state")) == expected
  })
}

test "an older build's items can be cancelled" {
  with_monday_printed(() => {
    write_state(each(old_states.jam_confirmed, old_states.oat_moved))
    write_file("list", "sku,price\njam,0.35\n")
    for command in ["change list", "discard 2-01U"] { _ = shelf(command) }
    expect shelf("cancel tea jam")
      == "tea (Green tea): register 5.00\njam (Plum jam): register 3.50\n"
  })
}

test "a store from before cancel opens as if this build had done the same work" {
  with_displays(() => {
    _ = shelf("change monday")
    expected = (shelf("status"), read_file_bytes("s/state"))
    write_state(old_states.tea_displayed)
    expect (shelf("status"), read_file_bytes("s/state")) == expected
    expect shelf("cancel tea") == "tea (Green tea): register 5.00\n"
  })
}

test "a store that kept no record of a cancel opens, and its later cancels are noticed" {
  with_monday_printed(() => {
    _ = shelf("cancel jam")
    expected = shelf("status")
    write_state(old_states.jam_cancelled)
    expect shelf("status") == expected

    _ = shelf("cancel oat")
    expect shelf("confirm S1J") == """
      1-02L  jam  outdated; register 3.00; print its label for 3.00 again
      S1J: left out 1-01K, which was cancelled. To include it, give its own code.

      """
  })
}

test "a store with a lost, a replaced and a cancelled label opens as this build would save it" {
  with_monday_printed(() => {
    for command in ["confirm 1-02L", "reprint 1-01K", "cancel tea"] { _ = shelf(command) }
    expected = (shelf("status"), read_file_bytes("s/state"))
    write_state(old_states.oat_lost)
    expect (shelf("status"), read_file_bytes("s/state")) == expected
  })
}
