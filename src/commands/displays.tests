// Adding and ending displays, and items that hang in several places.
import server/scenarios { read_file_bytes, run_command, write_file }
import ../pages { Printed, labels_on }
import ./helpers {
  expect_refusal, list_places, print_sheets, register, shelf, with_displays, with_jam_waiting,
  with_monday_printed,
}

with scenarios

test "a display is added once, with a label at the latest listed price" {
  with_monday_printed(() => {
    list_places("jam,9,1,1\njam,1,4,2\njam,9,1,1")
    expect shelf("place places") == "Added: 1 display\nTo print: 1 label\n"
    state = read_file_bytes("s/state")
    expect shelf("place places") == "Added: 0 displays\nTo print: 1 label\n"
    expect read_file_bytes("s/state") == state and register() == "4.00 3.00 1.80"
    expect labels_on(run_command("s print").stdout) == [
      Printed {
        sku: "jam",
        price: 3.50,
        place: "aisle 9, bay 1, shelf 1",
        code: "3-01C",
        reprint_of: none,
      },
    ]
  })
}

test "one bad row refuses a whole list of displays" {
  with_displays(() => {
    command = each("place", "unplace")
    list_places("tea,9,1,1\ntea,10,1,1\nteb,9,1,1")
    expect_refusal("{command} places", "there's no SKU teb")
    list_places("tea,9,1,1\njam,9,1,x")
    expect_refusal("{command} places", `"places": shelf: must be a whole number, on line 3`)
    expect_refusal(
      "{command} monday",
      `"monday": the first line has to name the columns sku, aisle, bay and shelf`,
    )
  })
}

test "an increase waits for each place, and the next step is the first in walking order" {
  with_displays(() => {
    expect shelf("change tuesday")
      == "In the register: 0 prices\nHeld back: 1 increase\nTo print: 3 labels\n"
    expect print_sheets() == "3-01C 4-01L 5-01V"
    expect shelf("status")
      .starts_with("Held back: 1 increase\nTo print: 0 labels\nTo hang: 3 sheets")
    expect shelf("reprint 5-01V") == "5-01V  tea  register 5.00; hang 3-01C for 6.00\n"
    expect shelf("confirm 3-01C") == "3-01C  tea  register 5.00; hang 4-01L for 6.00\n"
    expect shelf("confirm 4-01L") == "4-01L  tea  register 5.00; print its label for 6.00 again\n"
    expect print_sheets() == "6-01D *5-01V"
    expect shelf("confirm 6-01D") == "6-01D  tea  register 6.00\n"
    expect shelf("unconfirm 3-01C") == "3-01C  tea  register 5.00; hang 3-01C for 6.00\n"
    expect shelf("show tea") == """
      tea (Green tea): register 5.00; hang 3-01C for 6.00
        3-01C  6.00  aisle 1, bay 9, shelf 1   unconfirmed
        4-01L  6.00  aisle 2, bay 1, shelf 1   confirmed
        5-01V  6.00  aisle 10, bay 1, shelf 1  unconfirmed
        6-01D  6.00  aisle 10, bay 1, shelf 1  confirmed
        1-01K  5.00  aisle 1, bay 9, shelf 1   confirmed
      Display: aisle 1, bay 9, shelf 1
      Display: aisle 10, bay 1, shelf 1

      """
  })
}

test "a row moves only the home, and never onto one of its item's displays" {
  with_displays(() => {
    write_file("list", "sku,price,aisle,bay,shelf\njam,1,10,1,1\ntea,5,10,1,1\n")
    expect_refusal(
      "change list",
      "SKU tea can't move to aisle 10, bay 1, shelf 1, where it has a display",
    )

    write_file("list", "sku,price,aisle,bay,shelf\ntea,5,3,1,1\n")
    expect shelf("change list").ends_with("To print: 1 label\n")
    expect labels_on(run_command("s print").stdout).map(label => label.place)
      == ["aisle 3, bay 1, shelf 1"]
  })
}

test "a home can't be ended" {
  with_displays(() => {
    list_places("tea,10,1,1\ntea,2,1,1")
    expect_refusal(
      "unplace places",
      "aisle 2, bay 1, shelf 1 is the home of SKU tea, so it can't be ended",
    )
  })
}

test "an ended display gets no label, and its old one holds an increase until it's discarded" {
  with_displays(() => {
    _ = shelf("change tuesday")
    list_places("tea,10,1,1\ntea,10,1,1\njam,10,1,1")
    expect shelf("unplace places") == "Ended: 1 display\nTo take down: 1 label\n"
    expect shelf("unplace places") == "Ended: 0 displays\nTo take down: 0 labels\n"
    expect print_sheets() == "3-01C 4-01L"
    expect shelf("confirm S3B S4K").ends_with("6.00 is held until you discard 2-01U\n")
    for report in ["confirm", "reprint"] {
      expect shelf("{report} 2-01U")
        == "2-01U  tea  outdated; register 5.00; 6.00 is held until you discard 2-01U\n"
    }

    expect shelf("discard 2-01U") == "2-01U  tea  outdated; register 6.00\n"
    expect print_sheets() == ""
  })
}

test "ending the last display that an increase waited for makes it" {
  with_jam_waiting(() => {
    left = if each(false, true) { print_sheets().words().count() } else { 0 }
    expect shelf("unplace places")
      == "Ended: 1 display\nTo take down: {left.with_noun("label", "labels")}\n"
    expect register() == "4.00 3.50 1.80"
  })
}

test "a label stays outdated when its display comes back" {
  with_monday_printed(() => {
    list_places("jam,9,1,1")
    _ = shelf("place places")
    expect print_sheets() == "3-01C"
    for command in ["unplace places", "place places", "confirm S1J"] { _ = shelf(command) }
    expect shelf("confirm 3-01C")
      == "3-01C  jam  outdated; register 3.00; print its label for 3.50\n"
    expect print_sheets() == "4-01L"
    expect shelf("confirm 4-01L") == "4-01L  jam  register 3.50\n"
    expect shelf("status").ends_with("to find and discard: 0 labels\n")
  })
}
