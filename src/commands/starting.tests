// Starting a store with `init`, and the files in its folder.
import server/scenarios { read_file, read_file_bytes, remove_file, run_command, write_file }
import ./helpers {
  catalog, expect_refusal, print_sheets, register, shelf, with_lists, with_monday_printed,
  with_store,
}

with scenarios

test "a store has to be started, and only once" {
  with_lists(() => {
    expect_refusal("change monday", `"s" has no store in it: run init first`)
    _ = shelf("init catalog")
    _ = shelf("change monday")
    expect_refusal("init catalog", `"s" has a store in it already`)
    expect run_command("s").exit_code == 2
  })
}

test "each row of a catalog is the label of sheet 0 with its number" {
  with_lists(() => {
    write_file("list", "{catalog}\ntea,5,Green tea,1,1,1\nrye,1,Rye,1,1,2\njam,3,Plum jam,9,1,1")
    for _ in 0..2 { expect shelf("init list") == "The register has 4 items.\n" }
    expect register() == "5.00 3.00 2.00 1.00"
    expect shelf("reprint 0-02C 0-04E 0-05F 0-06G").lines().map(line => line[..10])
      == ["0-02C  jam", "0-04E  tea", "0-05F  rye", "0-06G  jam"]
    expect print_sheets() == "1-01K *0-04E 1-02L *0-05F 1-03M *0-02C 2-01U *0-06G"
  })
}

// The claims say which of these is saved, and stores that exist rely on their names.
test "the folder's files keep their names" {
  with_monday_printed(() => {
    for name in ["state", "register.csv", "last-sheet", "sheets/0", "sheets/1", "sheets/2"] {
      expect read_file_bytes("s/{name}") is not none
    }
  })
}

test "starting a store doesn't overwrite a catalog that's named register.csv" {
  with_lists(() => {
    write_file("s/register.csv", catalog)
    expect_refusal("init s/register.csv", `"s/register.csv" would be overwritten, so move it first`)
  })
}

test "starting a store harms no file that somebody else put in its folder" {
  with_lists(() => {
    name = each("notes", "state", "register.csv", "last-sheet", "sheets")
    contents = each("", "sku,price\nrye,1.00\n", catalog)
    write_file("s/{name}", contents)
    expect run_command("s init catalog").exit_code == if name == "notes" { 0 } else { 1 }
    expect read_file("s/{name}") == contents
  })
}

test "a damaged state is refused, and the register is left alone" (at: u16, cuts: Bool) {
  with_store(() => {
    var state = read_file_bytes("s/state") else panic("init saved it")
    index = Int(at) % state.size
    if cuts { state.truncate(index) } else { state[index] ^= 1 }
    write_file("s/state", state)
    expect_refusal("change monday", `"s/state" is damaged, or was written by a newer version`)
  })
}

test "a state from before the last print is refused" {
  with_store(() => {
    _ = shelf("change {each("monday", "tuesday")}")  // These take two sheets, and one.
    backup = read_file_bytes("s/state") else panic("init saved it")
    _ = print_sheets()
    write_file("s/state", backup)
    expect_refusal("print", `the state in s is older than its sheets, so it can't be trusted`)
    remove_file("s/state")
    expect_refusal("init catalog", `"s" has a store in it already`)
  })
}
