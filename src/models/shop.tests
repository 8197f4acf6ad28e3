// A whole shop, with real paper, that drives the program through its command line.
//
// Staff hang any label that they hold, in any order, and bin the one that it replaces. What they
// report is true, but it may be late, repeated, out of order or never made. The exception is a
// mistaken confirmation, which they take back. The model follows README.md and NOTES.md, and shares
// no code with the program. It tells time by a clock, and not by sheet numbers.
import exec { Script }
import random
import server/scenarios { power_loss, read_file, run_command, start_command, wait, write_file }
import ../labels { Money, Price }
import ../main
import ../pages { labels_on, price_of, sheet_code_on }

with scenarios

test "through a week of lists, dead prints and reports, the register follows the real paper" (
  seed: u64,
) {
  set_time_limit(120s)
  scenarios.run(main.main, autostart: false, () => {
    var shop = Shop.open(seed)
    for _ in 0..6 { shop.work_a_day() }
    shop.catch_up()
  })
}

// Where a label really is.
type Whereabouts = unsent | in_hand | on_shelf | nowhere

// What the program has been told of a label.
type Known = unconfirmed | lost | confirmed_at(Int) | gone

type Paper {
  sku: Text,
  price: Price,
  aisle: Int,
  changes: List<Int>,  // The first is its own. A cancel made the others' labels copies of it.
  released_at: Int,
  code: Text = "",  // A label has these two once it's sent.
  sheet: Text = "",
  whereabouts: Whereabouts = :unsent,
  was_hung: Bool = false,
  known: Known = :unconfirmed,
  last_confirmed_at: Int = 0,
  replaced: List<Int> = [],  // The positions of the labels that its confirmations replaced.
  was_brought_back: Bool = false,
  is_cancelled: Bool = false,
}

// A number is a position in the shop's `papers`.
type Progress = to_print | to_hang(Int) | up(Int)

// The label that one place needs, for the change that was made at this time. A cancel may go back
// to several.
type Need { changes: List<Int>, progress: Progress = :to_print }

// A product has the same bay in every aisle, so an aisle stands for a place.
type Product { home: Int, bay: Int, listed: Price, charged: Price, needs: Map<Int, Need> = Map() }

fn Product.place(self, aisle: Int) -> Text { "aisle {aisle}, bay {@bay}, shelf 1" }

fn Product.row(self, sku: Str, aisle: Int) -> Text { "{sku},{@listed},{sku},{aisle},{@bay},1\n" }

// If its place's progress is one of `from`, it becomes `to`.
fn Product.advance(edit self, aisle: Int, from: [Progress], to: Progress) {
  if edit @needs.get(aisle) is some(need) and from.has(need.progress) { need.progress = to }
}

const header = "sku,price,name,aisle,bay,shelf\n"

// Each has its aisle and bay. The last isn't in the catalog, and comes in with a list.
const stock: List<(Text, Int, Int)> = [("tea", 2, 1), ("jam", 1, 4), ("oat", 1, 2), ("rye", 3, 3)]

type Shop {
  dice: random.Rng,
  products: Map<Text, Product> = Map(),
  papers: List<Paper> = [],
  doubtful_sheets: Set<Text> = Set(),
  clock: Int = 0,
  misled_about: List<Text> = [],  // The SKUs with a mistaken confirmation that still stands.
  // The register file that a dead print left, until a command that isn't refused recovers from it.
  unrecovered: Text? = none,
}

fn Shop.open(seed: u64) -> Shop {
  var shop = Shop { dice: random.new(seed) }
  for at, code in ["0-01B", "0-02C", "0-03D"] {
    (sku, home, bay) = stock[at]
    shop.products[sku] = Product { home, bay, listed: 3, charged: 3 }
    shop.start_with_label(code, sku, home)
  }

  has_display = shop.dice.chance(0.5)
  if has_display { shop.start_with_label("0-04E", "tea", aisle: 1) }

  rows = shop.papers.map(paper => shop.products[paper.sku].row(paper.sku, paper.aisle))
  write_file("catalog", header + rows.join(""))
  _ = shop.run("init catalog")
  shop
}

// This label is hanging when the shop opens.
fn Shop.start_with_label(edit self, code: Str, sku: Str, aisle: Int) {
  @products[sku].needs[aisle] = Need { changes: [0], progress: :up(@papers.size) }
  @papers.push(Paper {
    ..@new_paper(sku, aisle),
    code,
    sheet: "S0A",
    whereabouts: :on_shelf,
    was_hung: true,
    known: :confirmed_at(0),
  })
}

fn Shop.work_a_day(edit self) {
  if @dice.chance(0.4) { @rearrange(adds: true) }
  @take_a_list()
  if @dice.chance(0.3) { @cancel() }
  @print(Ending.all[@dice.below(Ending.all.size)])
  if @dice.chance(0.4) { @cancel_what_was_printed() }
  for _ in 0..@dice.below(12) { @do_a_chore() }
  if @dice.chance(0.2) { power_loss() }
  @check_safety()
  @check_reports()
}

// However the week went, doing what `status` says puts every listed price in the register.
fn Shop.catch_up(edit self) {
  for line in @run("status").lines() {
    if @papers.find_where(paper => line.starts_with("  {paper.code}  ")) is some(at) {
      @report_label(:discard, at)
    }
  }

  @print(:finishes)
  for at in @to_hang() {
    // A label that never came out is only missed when somebody goes to hang it.
    if not @papers[at].was_hung {
      if @papers[at].whereabouts is :in_hand { @hang(at) } else { @report_label(:discard, at) }
    }
  }

  @print(:finishes)
  for at in @to_hang() {
    @hang(at)
    @report_label(:confirm, at)
  }

  expect @products.all((_, product) => product.charged == product.listed)
  @check_reports()
}

// Call this for each command that's going to be saved.
fn Shop.tick(edit self) {
  @clock += 1
  @unrecovered = none
}

fn Shop.run(edit self, command: Str) -> Text {
  @tick()
  outcome = run_command("s {command}")
  expect outcome.exit_code == 0 and outcome.stderr == ""
  outcome.stdout
}

fn Shop.new_paper(self, sku: Str, aisle: Int) -> Paper {
  product = @products[sku]
  Paper {
    sku,
    price: product.listed,
    aisle,
    changes: product.needs[aisle].changes,
    released_at: @clock,
  }
}

fn Shop.to_hang(self) -> List<Int> {
  needs = @products.values().flat_map(product => product.needs.values())
  needs.filter_map(need => if need.progress is :to_hang(at) { at } else { none })
}

// Returns the SKU and aisle of each label that's due, in walking order.
fn Shop.to_print(self) -> List<(Text, Int)> {
  var due = List<(Text, Int)>()
  for sku, product in @products {
    for aisle, need in product.needs {
      if need.progress is :to_print { due.push((sku, aisle)) }
    }
  }

  due.sorted_by(((sku, aisle)) => (aisle, @products[sku].bay))
}

fn Shop.take_a_list(edit self) {
  var list = "{header}"
  fresh = Need { changes: [@clock] }
  for (sku, home, bay) in stock {
    if @dice.chance(0.4) { continue }
    price = Price.of(Money.units(100 * @dice.between(1, 5))) else panic("it's positive")
    edit product = @products.get_or_insert(sku, Product {
      home,
      bay,
      listed: price,
      charged: price,
      needs: Map.of_pairs([(home, fresh)]),
    })

    aisle = if @dice.chance(0.1) { @dice.between(1, 3) } else { product.home }
    if aisle != product.home and product.needs.has(aisle) {
      write_file("list", list + product.row(sku, aisle))
      expect run_command("s change list").exit_code == 1
    } else if aisle != product.home {
      _ = product.needs.swap_remove(product.home)
      product.needs[aisle] = fresh
      product.home = aisle
    }

    if price != product.listed {
      product.listed = price
      for _, edit need in product.needs { need = fresh }
    }

    list.add(product.row(sku, product.home))
  }

  write_file("list", list)
  expect @run("change list").contains("To print: {@to_print().size} label")
  @check_register()
}

// Cancels one or two items, which may be the same.
fn Shop.cancel(edit self) {
  var skus = List<Text>()
  for _ in 0..@dice.between(1, 2) { skus.push(stock[@dice.below(stock.size)].0) }
  @cancel_items(skus)
}

// Staff notice a slip on a label that's to hang. More may happen before they finish its sheet.
fn Shop.cancel_what_was_printed(edit self) {
  at = @dice.choice(@to_hang()) else return
  @cancel_items([@papers[at].sku])
  if @dice.chance(0.3) { @take_a_list() }
  for _ in 0..@dice.below(3) { @do_a_chore() }

  sheet = @papers[at].sheet
  for other in @named_by(:confirm, sheet) { @hang(other) }
  @report_sheet(:confirm, sheet)
}

fn Shop.cancel_items(edit self, skus: [Text]) {
  command = "cancel {skus.join(" ")}"
  if skus.first_where(sku => @shelf_price(sku) is none) is some(refused) {
    outcome = run_command("s {command}")
    expect outcome.exit_code == 1 and outcome.stdout == "" and outcome.stderr.contains(refused)
    return @check_register()
  }

  output = @run(command)
  for sku in skus {
    if @products[sku].needs.all((_, need) => need.progress is :up(_)) { continue }
    @products[sku].listed = @shelf_price(sku) else panic("it wasn't refused")
    for aisle, need in copy @products[sku].needs {
      if need.progress is :up(_) { continue }
      newest_first = @confirmed_in(sku, aisle).reversed()
      @products[sku].needs[aisle] = Need {
        changes: newest_first.map(at => @papers[at].changes[0]),
        progress: :up(newest_first[0]),
      }
    }

    @mark_cancelled(sku)
  }

  expect output.lines().size == skus.size
  for at, line in output.lines() { expect @run("show {skus[at]}").starts_with("{line}\n") }
  @check_register()
}

// A cancel has just left each of the product's places with a label that's up.
fn Shop.mark_cancelled(edit self, sku: Str) {
  product = copy @products[sku]
  for aisle, need in product.needs {
    :up(at) = need.progress else panic("it was cancelled")
    since = @papers[at].released_at
    for edit paper in @papers {
      if paper.sku != sku { continue }
      if paper.aisle == aisle and need.changes.has(paper.changes[0]) {
        paper.is_cancelled = false
      } else if paper.released_at > since
          and (paper.aisle == aisle or paper.price != product.listed) {
        paper.is_cancelled = true
      }
    }
  }
}

fn Shop.confirmed_in(self, sku: Str, aisle: Int) -> List<Int> {
  @positions(paper => paper.sku == sku and paper.aisle == aisle and paper.known is :confirmed_at(_))
}

// Returns none unless each of the product's places has a confirmed label, and they all agree.
fn Shop.shelf_price(self, sku: Str) -> Price? {
  product = try @products.get(sku)
  by_place = product.needs.keys().map(aisle => @confirmed_in(sku, aisle))
  prices = by_place.flat_map(confirmed => confirmed.map(at => @papers[at].price))
  if by_place.any(confirmed => confirmed.is_empty()) or prices.min() != prices.max() { return none }
  prices[0]
}

// Adds or ends some displays. A place may be listed twice, or be as it's asked for already.
fn Shop.rearrange(edit self, adds: Bool) {
  var list = "sku,aisle,bay,shelf\n", changed = 0, to_take_down = 0
  for _ in 0..@dice.below(if adds { 3 } else { 6 }) {
    sku = stock[@dice.below(@products.size)].0
    aisle = @dice.between(1, 3)
    edit product = @products[sku]
    row = "{sku},{aisle},{product.bay},1\n"
    if not adds and aisle == product.home {
      write_file("list", list + row)
      expect run_command("s unplace list").exit_code == 1
      continue
    }

    list.add(row)
    if adds == product.needs.has(aisle) { continue }
    changed += 1
    if adds {
      product.needs[aisle] = Need { changes: [@clock] }
    } else {
      _ = product.needs.swap_remove(aisle)
      to_take_down += @counted(sku).count(paper => paper.aisle == aisle)
    }
  }

  write_file("list", list)
  output = @run(if adds { "place list" } else { "unplace list" })
  expect output.words().filter_map(word => word.to_int())
    == [changed, if adds { @to_print().size } else { to_take_down }]
  @check_register()
}

// What happens after the printer has taken some sheets. Work goes on while it's stalled.
type Ending = finishes | jams | stalls_and_resumes | stalls_and_is_killed

fn Shop.print(edit self, ending: Ending) {
  @tick()
  first = @papers.size
  for (sku, aisle) in @to_print() {
    @products[sku].needs[aisle].progress = :to_hang(@papers.size)
    @papers.push(@new_paper(sku, aisle))
  }

  printer = "lp{@clock}"
  works = Script { steps: [:read_to_end] }
  taken = @dice.below(3)
  for _ in 0..taken { Exec.register_once(printer, works) }
  Exec.register_once(printer, match ending {
    :finishes => works
    :jams => Script { ..works, code: 3 }
    :stalls_and_resumes | :stalls_and_is_killed => Script { steps: [:read_to_end, :sleep(1h)] }
  })

  Exec.register(printer, works)
  first_page = Exec.calls.size
  process = start_command("s print --via {printer}")
  if process.wait_for_exit(1m) is none {
    // Some of this may have come out already, but nobody can report it yet.
    @take_pages(first_page, Exec.calls.size - 1)
    stalled_page = Exec.calls.size - 1
    if @dice.chance(0.5) { @take_a_list() }
    for _ in 0..@dice.below(4) { @do_a_chore() }
    if ending is :stalls_and_is_killed { process.signal(:kill) }
    _ = process.wait_for_exit(2h)
    @take_pages(stalled_page, Exec.calls.size)
  } else {
    @take_pages(first_page, Exec.calls.size)
  }

  pages = Exec.calls.size - first_page
  if ending is :jams | :stalls_and_is_killed and pages > taken {
    expect pages == taken + 1 and process.exit_code() != 0
    @clear_up_after_a_dead_print(first)
  } else {
    expect process.exit_code() == 0 and @papers.all(paper => paper.whereabouts is not :unsent)
  }

  @check_safety()
}

// The pages have the labels that were due, in walking order, and mark just the repeated ones.
fn Shop.take_pages(edit self, from: Int, to: Int) {
  for number in from..to {
    page = Exec.stdin_of(number)
    sheet = sheet_code_on(page)
    for label in labels_on(page) {
      at = @papers.find_where(paper => paper.whereabouts is :unsent) else panic("it wasn't due")
      due = @papers[at]
      expect (label.sku, label.price) == (due.sku, due.price)
      expect label.place == @products[due.sku].place(due.aisle)
      expect @papers.all(paper => paper.code != label.code)

      copies = @papers.filter(
        p => (p.sku, p.aisle) == (due.sku, due.aisle)
          and due.changes.has(p.changes[0])
          and p.code != ""
      )
      expect if label.reprint_of is some(code) {
        copies.any(paper => paper.code == code)
      } else {
        copies.is_empty()
      }

      @papers[at] = Paper { ..due, code: label.code, sheet, whereabouts: :in_hand }
    }
  }
}

// Any part of the last page may have come out, and nothing after it did.
fn Shop.clear_up_after_a_dead_print(edit self, first: Int) {
  @unrecovered = @expected_register()
  doubtful = (@papers.last_where(paper => paper.sheet != "") else panic("one was sent")).sheet
  @doubtful_sheets.add(doubtful)
  for at in first..@papers.size {
    edit paper = @papers[at]
    if paper.whereabouts is :unsent {
      paper.known = :gone
      paper.whereabouts = :nowhere
    } else if paper.sheet != doubtful {
      continue
    } else if @dice.chance(0.3) {
      paper.whereabouts = :nowhere
    }

    @products[paper.sku].advance(paper.aisle, [:to_hang(at)], :to_print)
  }

  @settle_prices()
}

type Report = confirm | unconfirm | discard | reprint

// A chore comes up in proportion to its weight.
table Chore              | weight: Size {
  hang_label             | 1
  hang_sheet             | 1
  hang_and_confirm_label | 4
  discard_label          | 1
  lose_label             | 1
  hang_and_confirm_sheet | 2
  discard_sheet          | 1
  knock_label_off        | 1
  take_back_label        | 1
  take_back_sheet        | 1
  confirm_by_mistake     | 2
  add_displays           | 1
  end_displays           | 2
  cancel                 | 3
  lose_sheet             | 1
}

const chores: List<Chore> = Chore.all.flat_map(chore => List.filled(chore.weight, chore))

fn Shop.do_a_chore(edit self) {
  // Most chores are about recent labels.
  sent = @positions(paper => paper.sheet != "")
  at = @dice.choice(sent.last_items(if @dice.chance(0.7) { 5 } else { sent.size }))
    else panic("sheet 0 has labels")
  sheet = @papers[at].sheet
  match chores[@dice.below(chores.size)] {
    :hang_label => @hang(at)
    :hang_sheet => for other in @positions(paper => paper.sheet == sheet) { @hang(other) }
    :hang_and_confirm_label => {
      @hang(at)
      if @papers[at].was_hung { @report_label(:confirm, at) }
    }
    :discard_label => @report_label(:discard, at)
    :lose_label => @report_label(:reprint, at)
    :hang_and_confirm_sheet => {
      for other in @positions(paper => paper.sheet == sheet) {
        if @dice.chance(0.8) { @hang(other) }
      }

      @report_sheet(:confirm, sheet)
    }
    :discard_sheet => @report_sheet(:discard, sheet)
    :knock_label_off => @knock_label_off()
    :take_back_label => @take_back_label(at)
    :take_back_sheet => @take_back_sheet(sheet)
    :confirm_by_mistake => @confirm_by_mistake(sheet)
    :add_displays => @rearrange(adds: true)
    :end_displays => @rearrange(adds: false)
    :cancel => @cancel()
    :lose_sheet => @report_sheet(:reprint, sheet)
  }

  @check_safety()
}

fn Shop.positions(self, wanted: fn(Paper) -> Bool) -> List<Int> {
  List.filled_by(@papers.size, at => at).filter(at => wanted(@papers[at]))
}

fn Shop.hang(edit self, at: Int) {
  new = copy @papers[at]
  if new.whereabouts is not :in_hand { return }
  for edit paper in @papers {
    if paper.whereabouts is :on_shelf and paper.sku == new.sku and paper.aisle == new.aisle {
      paper.whereabouts = :nowhere
    }
  }

  @papers[at] = Paper { ..new, whereabouts: :on_shelf, was_hung: true }
}

// It's reported lost, and whoever finds it may hang it again.
fn Shop.knock_label_off(edit self) {
  fallen = @dice.choice(@positions(paper => paper.whereabouts is :on_shelf)) else return
  @papers[fallen] = Paper { ..@papers[fallen], whereabouts: :in_hand, was_hung: false }
  @report_label(:reprint, fallen)
}

fn Shop.report_label(edit self, report: Report, at: Int) {
  _ = @run("{report.name} {@papers[at].code}")
  @apply_report_rules(report, at)
  if report is :reprint and @papers[at].known is not :gone { @papers[at].known = :lost }
  @check_register()
}

// Staff deal with the exceptions first, and then give the sheet's code for the rest. A cancelled
// label isn't to hang, so they don't think of it as an exception.
fn Shop.report_sheet(edit self, report: Report, sheet: Str) {
  // They can't see the exceptions that never came out, so the program mustn't take their word.
  if report is :confirm and @doubtful_sheets.has(sheet) {
    outcome = run_command("s confirm {sheet}")
    @check_safety()
    expect outcome.exit_code == 1
    for at in @left_on(sheet) {
      if @papers[at].was_hung { @report_label(:confirm, at) }
    }

    return @check_register()
  }

  for at in @left_on(sheet) {
    if report is :confirm and not @papers[at].was_hung and not @papers[at].is_cancelled {
      @report_label(if @dice.chance(0.5) { :discard } else { :reprint }, at)
    } else if report is :discard and @papers[at].whereabouts is :on_shelf {
      @report_label(:confirm, at)
    }
  }

  @give_sheet_code(report, sheet)
}

// The output has a line for each label that the code means, and ends with the cancelled ones.
fn Shop.give_sheet_code(edit self, report: Report, sheet: Str) {
  named = @named_by(report, sheet)
  notes = @left_on(sheet).filter(at => not named.has(at)).map(at => {
    code = @papers[at].code
    "{sheet}: left out {code}, which was cancelled. To include it, give its own code.\n"
  })

  output = @run("{report.name} {sheet}")
  expect output.lines().map(line => line.cut(' ').0).filter(word => word != "{sheet}:")
    == named.map(at => @papers[at].code[..])
  expect output.ends_with(notes.join("")) and output.count("cancelled") == notes.size
  for at in named { @apply_report_rules(report, at) }
  @check_register()
}

// They confirm a sheet whether it's up or not, and more may happen before they notice.
fn Shop.confirm_by_mistake(edit self, sheet: Str) {
  if @doubtful_sheets.has(sheet) or not @can_take_back(sheet, @counted_on(sheet)) { return }
  mistaken = @named_by(:confirm, sheet)
  @misled_about = mistaken.map(at => @papers[at].sku)
  @give_sheet_code(:confirm, sheet)

  if @dice.chance(0.3) { @take_a_list() }
  if @dice.chance(0.3) { @rearrange(adds: false) }
  for at in mistaken {
    for report in [Report.reprint, Report.confirm] {
      if @dice.chance(0.3) { @report_label(report, at) }
    }

    for other in copy @papers[at].replaced {
      if @dice.chance(0.2) { @report_label(:discard, other) }
    }
  }

  @misled_about = []
  @take_back_sheet(sheet)
}

fn Shop.take_back_label(edit self, at: Int) {
  @take_back(@papers[at].code, @papers[at].sheet, [at])
}

fn Shop.take_back_sheet(edit self, sheet: Str) { @take_back(sheet, sheet, @counted_on(sheet)) }

fn Shop.take_back(edit self, code: Str, sheet: Str, named: [Int]) {
  if @can_take_back(sheet, named) {
    @tick()
    outcome = run_command("s unconfirm {code}")

    // It only succeeds if it took back all that's printed under that code, and names the rest.
    left_out = @positions(paper => paper.sheet == code).filter(at => not named.has(at))
    expect outcome.exit_code == if left_out.is_empty() { 0 } else { 1 }
    expect outcome.stderr.lines().size == left_out.size
    for number, line in outcome.stderr.lines() {
      paper = @papers[left_out[number]]
      expect line.contains(" {paper.code} ") and line.contains("SKU {paper.sku},")
    }

    lines = outcome.stdout.lines().map(line => "{line.cut(' ').0}")
    expect lines.filter(word => word != "{sheet}:") == named.map(at => @papers[at].code)
    for at in named { @apply_unconfirm_rules(at) }
  } else {
    outcome = run_command("s unconfirm {code}")
    expect outcome.exit_code == 1 and outcome.stderr.contains(code)
  }

  @check_register()
}

fn Shop.can_take_back(self, sheet: Str, named: [Int]) -> Bool {
  sheet != "S0A"
    and named.all(at => @papers[at].known is not :gone and not @papers[at].was_brought_back)
}

fn Shop.counted_on(self, sheet: Str) -> List<Int> {
  @positions(paper => paper.sheet == sheet and paper.known is not :gone)
}

fn Shop.left_on(self, sheet: Str) -> List<Int> {
  @positions(paper => paper.sheet == sheet and paper.known is :unconfirmed)
}

fn Shop.named_by(self, report: Report, sheet: Str) -> List<Int> {
  @left_on(sheet).filter(at => not (report is :confirm and @papers[at].is_cancelled))
}

// Works out what the program should make of a report on this label.
fn Shop.apply_report_rules(edit self, report: Report, at: Int) {
  match report {
    :confirm => @apply_confirm_rules(at)
    :unconfirm => @apply_unconfirm_rules(at)
    :discard => @apply_discard_rules(at)
    :reprint => @apply_reprint_rules(at)
  }
}

fn Shop.apply_confirm_rules(edit self, at: Int) {
  label = copy @papers[at]
  edit product = @products[label.sku]
  expect label.was_hung or @misled_about.has(label.sku)
  has_place = product.needs.has(label.aisle)
  for other, paper in copy @papers {
    if has_place
        and paper.sku == label.sku
        and paper.aisle == label.aisle
        and paper.known is :confirmed_at(time)
        and time < label.released_at {
      @papers[other].known = :gone
      @papers[at].replaced.push(other)
    }
  }

  if label.known is :gone { @papers[at].was_brought_back = false }
  if label.known is not :confirmed_at(_) {
    @papers[at].known = :confirmed_at(@clock)
    @papers[at].last_confirmed_at = @clock
  }

  // The program only goes back one step, in each place that the product has.
  for edit paper in @papers {
    if paper.sku == label.sku
        and paper.known is :gone
        and (paper.aisle == label.aisle or not product.needs.has(paper.aisle)) {
      paper.replaced = []
    }
  }

  if edit product.needs.get(label.aisle) is some(need) {
    if need.changes.has(label.changes[0]) {
      need.progress = :up(at)
    } else if need.progress is :up(_) {
      need.progress = :to_print
    }
  }
}

fn Shop.apply_unconfirm_rules(edit self, at: Int) {
  label = copy @papers[at]
  if label.known is :confirmed_at(_) { @papers[at].known = :unconfirmed }
  @papers[at].replaced = []
  for other in label.replaced {
    edit paper = @papers[other]
    if paper.known is :gone {
      paper.known = :confirmed_at(paper.last_confirmed_at)
      paper.was_brought_back = true
    }
  }

  @products[label.sku].advance(label.aisle, [:up(at)], :to_hang(at))
}

fn Shop.apply_discard_rules(edit self, at: Int) {
  @papers[at] = Paper { ..@papers[at], whereabouts: :nowhere, known: :gone }
  for edit paper in @papers { paper.replaced.retain(other => other != at) }
  @apply_reprint_rules(at)
}

// If it was its place's current label, another is due.
fn Shop.apply_reprint_rules(edit self, at: Int) {
  label = @papers[at]
  @products[label.sku].advance(label.aisle, [:to_hang(at), :up(at)], :to_print)
}

fn Shop.counted(self, sku: Str) -> List<Paper> {
  @papers.filter(paper => paper.sku == sku and paper.known is not :gone)
}

fn Shop.settle_prices(edit self) {
  for sku in @products.keys() {
    prices = @counted(sku).map(paper => paper.price)
    edit product = @products[sku]
    lowest = min(product.listed, prices.min() else product.listed)
    may_rise = product.needs.all((_, need) => need.progress is :up(_)) and lowest == product.listed
    if lowest < product.charged or may_rise { product.charged = lowest }
  }
}

fn register_file() -> Text { read_file("s/register.csv") else panic("it's always there") }

// The register has just the prices that the rules call for.
fn Shop.check_register(edit self) {
  @settle_prices()
  expect register_file() == (@unrecovered else @expected_register())
  @check_safety()
}

fn Shop.expected_register(self) -> Text {
  "sku,price\n{@products.map((sku, product) => "{sku},{product.charged}\n").join("")}"
}

// Nobody pays more than any real label says, whatever the rules are, so long as the reports are
// true.
fn Shop.check_safety(self) {
  for row in register_file().lines()[1..] {
    (sku, some(price)) = row.cut(',') else panic("a row has a price")
    if @misled_about.has(sku) { continue }
    for paper in @papers {
      if paper.sku == sku and paper.whereabouts is :in_hand | :on_shelf {
        expect price_of(price) <= paper.price
      }
    }
  }
}

// `show` lists just the labels that should be counted, the first that's pending, and the displays.
// `status` lists every label that's left in a place that its product no longer has.
fn Shop.check_reports(edit self) {
  status = @run("status")
  for sku, product in copy @products {
    lines = @run("show {sku}").lines().map(line => "{line}")
    aisles = product.needs.keys().sorted()
    displays = aisles.filter(aisle => aisle != product.home)
    end = lines.size - displays.size
    expect lines[end..] == displays.map(aisle => "Display: {product.place(aisle)}")
    expect lines[1..end].map(line => line.trim().cut(' ').0).sorted()
      == @counted(sku).map(paper => paper.code[..]).sorted()

    steps = aisles.map(aisle => product.needs[aisle].progress)
    expect match steps.first_where(step => step is not :up(_)) {
      some(:to_print) => lines[0].contains("; print its label for {product.listed}")
      some(:to_hang(at)) => lines[0].ends_with("; hang {@papers[at].code} for {product.listed}")
      else => not lines[0].contains("; hang") and not lines[0].contains("; print")
    }

    for paper in @counted(sku) {
      expect aisles.has(paper.aisle) or status.contains(paper.code)
    }
  }

  @check_register()
}
