// shelf DIR COMMAND
import cli
import error
import exec
import io
import system
import ./codes
import ./floor
import ./folder
import ./lists
import ./printer
import ./reports { Answer }
import ./sheets
import ./stores { Store }

// So the claim on `print` covers every page.
claim never uses printer.send except [print]

// So the claims on `commit` and `begin_sheet` cover every file that this program saves itself.
claim never uses files except [files.read, io.lock, io.make_folders, exec.run, folder.save]
claim never uses folder.save except [folder.commit, folder.begin_sheet]

// Changes prices so that shoppers never pay more than the shelf says. DIR is the store's folder.
data Options { dir: cli.File, command: Command }

type Command =
  | init(catalog: cli.File)  // start a store from a CSV list of the labels that hang today
  | change(list: cli.File)   // take a CSV list of price changes, and charge the cuts at once
  | cancel(sku: Skus)        // put these items back to what their confirmed labels say
  | place(list: cli.File)    // add displays, from a CSV list of sku, aisle, bay and shelf
  | unplace(list: cli.File)  // end displays, whose labels count until they're discarded
  | print(PrintOptions)      // print the sheets that are due, in walking order
  | confirm(code: Codes)     // these labels, or all that were left on these sheets, are up
  | unconfirm(code: Codes)   // these labels or sheets weren't up after all: take the prices back
  | discard(code: Codes)     // these labels, or all that are left on these sheets, are in the bin
  | reprint(code: Codes)     // these labels or sheets are lost: have the next print repeat them
  | status                   // list what's left to print, to hang and to look for
  | show(sku: Text)          // list an item's prices, and every label of it that might be hanging

data PrintOptions {
  via: cli.Setting?,  // a program such as lp, to run for each sheet in place of writing to stdout
}

type Codes = List<Text> where it.size > 0
type Skus = List<Text> where it.size > 0

Options is cli.Cli { dir as "DIR", command as "COMMAND" }
PrintOptions is cli.Cli { via as "--via PROGRAM" }

fn main() -> u8 {
  options = cli.read<Options>("shelf") catch e { return cli.report(e) }
  run(options) catch e { return io.report(1, "shelf: {system.unquoted_line("{e}")}") }
}

// Returns the exit code.
fn run(options: Options) -> u8 {
  // Every command works on the files of the folder that it was given.
  claim before folder.commit(dir, _) { dir == options.dir.path() }
  claim before folder.begin_sheet(dir, _, _) { dir == options.dir.path() }

  // Nothing is reported, or counts as done, until the state and the register file are saved.
  claim before io.write_stdout(_) { last folder.commit returned _ }
  claim if succeeds { last folder.commit returned _ }

  // Only staff can say that a label is up, or wasn't after all, or is in the bin.
  claim before Store.confirm(_, _) { options.command is :confirm(_) }
  claim before Store.unconfirm(_, _) { options.command is :unconfirm(_) }
  claim before Store.discard(_, _) { options.command is :discard(_) }

  // Ending a display or cancelling a cut can raise a price, so only staff can ask for those.
  claim before Store.end_displays(_, _) { options.command is :unplace(_) }
  claim before Store.cancel(_, skus) { options.command is :cancel(given) and skus == given }

  // A dead print is recovered from the last sheet that's noted on the disk.
  claim before Store.recover(_, begun) {
    last folder.last_begun(options.dir.path()) returned found and begun == found
  }

  // An `unconfirm` exits with 0 only if it was applied to every label of each of its sheets.
  claim if succeeds and result == 0 and options.command is :unconfirm(_) {
    floor.took_whole_sheets()
  }

  dir = options.dir.path()
  answer = match options.command {
    :init(catalog) => init(dir, catalog.path())
    :change(list) => change_prices(dir, list.path())
    :cancel(skus) => cancel(dir, skus)
    :place(list) => add_displays(dir, list.path())
    :unplace(list) => end_displays(dir, list.path())
    :print(printing) => {
      print(dir, printing.via?.setting())
      return 0
    }
    :confirm(typed) => take_report(dir, :confirm, typed)
    :unconfirm(typed) => take_report(dir, :unconfirm, typed)
    :discard(typed) => take_report(dir, :discard, typed)
    :reprint(typed) => take_report(dir, :reprint, typed)
    :status => folder.change(dir, (edit store) => reports.status(store))
    :show(sku) => show(dir, sku)
  }

  io.write_stdout(answer.text)
  for failure in answer.failures { io.print_error("shelf: {failure}") }
  if answer.failures.is_empty() { 0 } else { 1 }
}

fn read_list<T: Owned, E: Shown>(path: Path, parse: fn(Str) -> List<T> fails E) -> List<T> {
  text = io.read_text(path)
  parse(text) catch e { fail error.other("{path}: {system.unquoted_line("{e}")}") }
}

fn init(dir: Path, catalog: Path) -> Answer {
  store = Store(read_list(catalog, lists.parse_prices))
  folder.create(dir, store)
  reports.store_started(store)
}

fn change_prices(dir: Path, list: Path) -> Answer {
  changes = read_list(list, lists.parse_prices)
  folder.change(dir, (edit store) => {
    store.apply(changes)
    reports.prices_changed(store, changes)
  })
}

fn cancel(dir: Path, skus: [Text]) -> Answer {
  folder.change(dir, (edit store) => {
    store.cancel(skus)
    reports.items_cancelled(store, skus)
  })
}

fn add_displays(dir: Path, list: Path) -> Answer {
  displays = read_list(list, lists.parse_places)
  folder.change(dir, (edit store) => {
    added = store.add_displays(displays)
    reports.displays_added(store, added)
  })
}

fn end_displays(dir: Path, list: Path) -> Answer {
  displays = read_list(list, lists.parse_places)
  folder.change(dir, (edit store) => {
    ended = store.end_displays(displays)
    reports.displays_ended(store, ended)
  })
}

fn print(dir: Path, program: Setting?) {
  // A page goes out only after its sheet is noted on the disk, and after a state was saved that
  // counts each of its labels as one that might be hanging, with a register file to match.
  claim before printer.send(_, page) {
    last folder.begin_sheet(_, number, sheet) returned _
      and page == sheets.page(sheet)
      and last folder.commit(_, store) returned _
      and every label in sheet {
        label.code.sheet == number
          and store.is_expecting(label)
          and store.items[label.sku].register <= label.wording.price
      }
  }

  // A page that failed stops the print, so it stays in doubt, and is the only one that is.
  claim before folder.begin_sheet(_, _, _) { printer.send never failed }
  claim before Store.finish_printing(_) { printer.send never failed }

  labels = folder.print(dir, sheet => {
    printer.send(program, sheets.page(sheet)) catch e {
      name = codes.sheet_code(sheet[0].code.sheet)
      fail error.other(
        "sheet {system.unquoted_line(name)} may not have printed: {system.unquoted_line("{e}")}"
      )
    }
  })

  io.print_error(reports.printed(labels))
}

fn take_report(dir: Path, action: floor.Action, typed: [Text]) -> Answer {
  targets = typed.map(code => codes.parse(code) else fail error.other("{code} is mistyped"))
  folder.change(dir, (edit store) => {
    outcomes = floor.report_each(
      edit store,
      action,
      targets,
      (now, sheet) => folder.labels_on(dir, now, sheet),
    )
    reports.floor_report(store, action, outcomes)
  })
}

fn show(dir: Path, sku: Str) -> Answer {
  folder.change(dir, (edit store) => {
    reports.item_details(store.items.get(sku) else fail error.other("there's no SKU {sku}"))
  })
}
