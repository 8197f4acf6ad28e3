// What the tests in this folder share. They run the real main on a simulated machine, with the
// store in the folder "s". Each `with_` function sets up a store, and then runs a test's scene on
// it.
import exec { Script }
import server/scenarios {
  CommandResult, read_file, read_file_bytes, run_command, start_command, wait, write_file,
}
import ../main
import ../pages { labels_on }

with scenarios

pub const catalog = """
  sku,price,name,aisle,bay,shelf
  tea,5.00,Green tea,2,1,1
  jam,3.00,Plum jam,1,4,2
  oat,2.00,Oat milk,1,1,3
  """

// Two cuts and an increase, in two aisles.
const monday = "sku,price\ntea,4.00\njam,3.50\noat,1.80\n"
const tuesday = "sku,price\ntea,6.00\n"

pub fn with_lists(scene: fn()) {
  scenarios.run(
    main.main,
    autostart: false,
    files: [("catalog", catalog), ("monday", monday), ("tuesday", tuesday)],
    scene,
  )
}

pub fn with_store(scene: fn()) {
  with_lists(() => {
    expect shelf("init catalog") == "The register has 3 items.\n"
    scene()
  })
}

// Monday's labels are oat milk 1-01K, jam 1-02L and tea 2-01U.
pub fn with_monday(scene: fn()) {
  with_store(() => {
    _ = shelf("change monday")
    scene()
  })
}

pub fn with_monday_printed(scene: fn()) {
  with_monday(() => {
    _ = print_sheets()
    scene()
  })
}

// Tea's home is in aisle 2, between its displays.
const displays = "tea,10,1,1\ntea,1,9,1"

// Tea's labels all say 5.00: 1-01K in aisle 1, 0-01B at home and 2-01U in aisle 10.
pub fn with_displays(scene: fn()) {
  with_store(() => {
    list_places(displays)
    expect shelf("place places") == "Added: 2 displays\nTo print: 2 labels\n"
    expect print_sheets() == "1-01K 2-01U"
    _ = shelf("confirm S1J S2T")
    scene()
  })
}

// Jam's increase to 3.50 waits only for a new display, whose label is due.
pub fn with_jam_waiting(scene: fn()) {
  with_monday_printed(() => {
    list_places("jam,9,1,1")
    for command in ["place places", "confirm S1J"] { _ = shelf(command) }
    expect register() == "4.00 3.00 1.80"
    scene()
  })
}

// Starts a print whose printer sticks on the first sheet, runs `meanwhile`, and kills the print.
pub fn during_a_stuck_print(meanwhile: fn()) {
  Exec.register("lp", Script { steps: [:read_to_end, :sleep(1h)] })
  process = start_command("s print --via lp")
  wait(1m)
  meanwhile()
  process.signal(:kill)
  _ = process.wait_for_exit(1m)
}

// Runs a command that has to succeed, and returns what it printed.
pub fn shelf(command: Str) -> Text {
  outcome = run_command("s {command}")
  expect outcome.exit_code == 0 and outcome.stderr == ""
  outcome.stdout
}

pub fn print_sheets() -> Text {
  outcome = run_command("s print")
  expect outcome.exit_code == 0
  codes_on(outcome.stdout)
}

// Returns the prices of tea, jam and oat milk, as the registers read them.
pub fn register() -> Text {
  file = read_file("s/register.csv") else panic("there's always a register file")
  file.lines()[1..].map(line => line.cut(',').1 else panic("a row has a price")).join(" ")
}

// Lists the codes, with a star before the code of any label that one of them reprints.
pub fn codes_on(pages: Str) -> Text {
  labels_on(pages)
    .map(label => if label.reprint_of is some(code) { "{label.code} *{code}" } else { label.code })
    .join(" ")
}

// Writes a list of places, to the file "places".
pub fn list_places(rows: Str) { write_file("places", "sku,aisle,bay,shelf\n{rows}\n") }

pub fn expect_refusal(command: Str, message: Str) {
  before = (read_file_bytes("s/state"), read_file("s/register.csv"))
  expect run_command("s {command}") == CommandResult { exit_code: 1, stderr: "shelf: {message}\n" }
  expect (read_file_bytes("s/state"), read_file("s/register.csv")) == before
}

pub fn expect_no_undo(typed: Str, why: Str) {
  expect_refusal(
    "unconfirm {typed}",
    "can't unconfirm {why}. To bring the register down, list the shelf's price",
  )
}

// Expects `unconfirm` to leave out one label of the first sheet that's typed, name it, and fail.
pub fn expect_partial_unconfirm(typed: Str, taken_back: Str, left_out: Str) {
  sheet = typed.cut(' ').0
  expect run_command("s unconfirm {typed}") == CommandResult {
    exit_code: 1,
    stdout: "{taken_back}{sheet}: left out 1 label already replaced or discarded.\n",
    stderr: "shelf: {left_out} was left out, so check that shelf and list its price\n",
  }
}
