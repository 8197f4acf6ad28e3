// Kills, power cuts and disk failures, which are tried at each of a command's file operations.
import server/scenarios { check_all_or_nothing, power_loss, run_command }
import ../pages { Printed, labels_on, price_of }
import ./helpers {
  list_places, print_sheets, register, shelf, with_jam_waiting, with_lists, with_monday,
  with_monday_printed, with_store,
}

with scenarios

fn expect_nobody_is_overcharged(paper: [Printed]) {
  charged = register().words().map(price_of)
  for label in paper {
    expect charged[["tea", "jam", "oat"].find(label.sku) else panic("unknown SKU")] <= label.price
  }
}

test "whatever fails, starting a store can be finished" {
  with_lists(() => {
    _ = simulate(() => run_command("s init catalog"))
    _ = shelf("init catalog")
    power_loss()
    expect register() == "5.00 3.00 2.00"
    _ = shelf("change monday")
    expect print_sheets() == "1-01K 1-02L 2-01U"
  })
}

test "whatever fails, a list is taken whole or not at all" {
  with_store(() => check_all_or_nothing("s change monday", reads: ["s status", "s show tea"]))
}

test "whatever fails, a list of displays is taken whole or not at all" {
  set_time_limit(120s)
  with_jam_waiting(() => {
    list_places("jam,9,1,1\ntea,9,1,1\noat,9,1,1")
    check_all_or_nothing("s {each("place", "unplace")} places", reads: ["s status", "s show jam"])
  })
}

test "whatever fails, items are cancelled all together or not at all" {
  set_time_limit(120s)
  with_monday(() => check_all_or_nothing("s cancel tea jam oat", reads: ["s status", "s show tea"]))
}

test "whatever fails, a report is taken whole or not at all" {
  set_time_limit(120s)
  with_monday_printed(() => {
    check_all_or_nothing("s {each("confirm", "discard")} S1J S2T", reads: [
      "s status", "s show jam",
    ])
  })
}

test "whatever fails, confirmations are taken back all together or not at all" {
  set_time_limit(120s)
  with_monday_printed(() => {
    _ = shelf("confirm S1J S2T")
    check_all_or_nothing("s unconfirm S1J S2T", reads: ["s status", "s show jam"])
  })
}

test "whatever fails, a confirmation that's reported as taken back stays so" {
  with_monday_printed(() => {
    _ = shelf("confirm S1J")
    if simulate(() => run_command("s unconfirm S1J")).stdout == "" { _ = shelf("unconfirm S1J") }
    power_loss()
    expect register() == "4.00 3.00 1.80"
  })
}

test "whatever fails, a label that came out is never cheaper than the register" {
  with_store(() => {
    // The print goes ahead even if the change died before it had saved the register.
    pages = simulate(() => {
      _ = run_command("s change monday")
      run_command("s print").stdout
    })

    expect_nobody_is_overcharged(labels_on(pages))
    power_loss()
    expect_nobody_is_overcharged(labels_on(pages))
  })
}

test "whatever fails, a cancelled cut's label is never cheaper than the register" {
  with_monday(() => {
    pages = simulate(() => {
      _ = run_command("s cancel tea oat")
      run_command("s print").stdout
    })

    power_loss()
    expect_nobody_is_overcharged(labels_on(pages))
  })
}

test "whatever fails in a print, each label ends up on one current sheet" {
  with_monday(() => {
    first = labels_on(simulate(() => run_command("s print")).stdout)
    power_loss()
    second = labels_on(run_command("s print").stdout)

    // At most one sheet is in doubt.
    expect Set.of(second.filter_map(label => label.reprint_of?.cut('-').0)).size <= 1
    for sku in ["tea", "jam", "oat"] {
      copies = (first + second).filter(label => label.sku == sku)
      expect copies.size == 1 or (copies.size == 2 and copies[1].reprint_of == copies[0].code)

      details = shelf("show {sku}")
      expect details.contains("; hang {copies[copies.size - 1].code} for")
      expect copies.all(label => details.contains("  {label.code}  "))
    }
  })
}

test "whatever fails in a print, its cheap label holds back a later increase" {
  with_monday(() => {
    loose = labels_on(simulate(() => run_command("s print")).stdout)
    _ = shelf("change tuesday")
    for label in labels_on(run_command("s print").stdout) { _ = shelf("confirm {label.code}") }
    expect_nobody_is_overcharged(loose.filter(label => label.sku == "tea"))
  })
}

test "whatever fails in a print, just the labels that may have come out can be confirmed" {
  with_monday(() => {
    _ = simulate(() => run_command("s print"))
    _ = print_sheets()
    for (sku, code) in [("jam", "1-02L"), ("tea", "2-01U")] {
      is_counted = shelf("show {sku}").contains("  {code}  ")
      expect run_command("s confirm {code}").exit_code == if is_counted { 0 } else { 1 }
    }
  })
}
