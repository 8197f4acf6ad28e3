// Commands that run at the same time.
import tasks
import server/scenarios { check_concurrent, run_command, write_file }
import ./helpers {
  catalog, codes_on, register, shelf, with_jam_waiting, with_lists, with_monday,
  with_monday_printed,
}

with scenarios

table Concurrent | arguments: Str {
  change         | "s change tuesday"
  cancel         | "s cancel tea jam"
  confirm        | "s confirm S1J S2T"
  unconfirm      | "s unconfirm S1J S2T"
  discard        | "s discard S2T"
  status         | "s status"
}

test "two commands at once act as if one ran after the other" (
  first: Concurrent,
  second: Concurrent,
) {
  set_time_limit(120s)
  with_monday_printed(() => check_concurrent(first.arguments, second.arguments))
}

test "of two stores that are started at once in a folder, only one is" {
  with_lists(() => {
    write_file("other", catalog.replace("5.00", "7.00"))
    commands = ["s init catalog", "s init other"]
    outcomes = simulate(only: [], () => tasks.map_index(2, at => run_command(commands[at])))
    expect outcomes.map(outcome => outcome.exit_code).sorted() == [0, 1]
    expect register()
      == if outcomes[0].exit_code == 0 { "5.00 3.00 2.00" } else { "7.00 3.00 2.00" }
  })
}

test "two prints at once share no label, and nobody takes either for dead" {
  with_monday(() => {
    commands = ["s print", "s print", "s status"]
    outcomes = simulate(only: [], () => tasks.map_index(3, at => run_command(commands[at])))
    expect outcomes.all(outcome => outcome.exit_code == 0)
    expect codes_on(outcomes[0].stdout + outcomes[1].stdout) == "1-01K 1-02L 2-01U"
    expect shelf("status").contains("To print: 0 labels")
  })
}

test "displays are added and ended in turn with other commands" {
  set_time_limit(120s)
  with_jam_waiting(() => {
    check_concurrent("s unplace places", "s {each("place places", "unconfirm S1J")}")
  })
}

test "a cancel that races a print either stops the label or is held by it" {
  with_monday(() => {
    commands = ["s print", "s cancel tea"]
    outcomes = simulate(only: [], () => tasks.map_index(2, at => run_command(commands[at])))
    expect outcomes.all(outcome => outcome.exit_code == 0)
    expect (codes_on(outcomes[0].stdout), register()) is ("1-01K 1-02L", "5.00 3.00 1.80")
      | ("1-01K 1-02L 2-01U", "4.00 3.00 1.80")
  })
}
