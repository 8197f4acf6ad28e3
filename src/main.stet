// shelf DIR COMMAND
import cli
import error
import io
import system
import ./folder
import ./lists
import ./sheets
import ./stores { Change, Store }

// Changes prices so that shoppers never pay more than the shelf says. DIR is the store's folder.
data Options { dir: cli.File, command: Command }

type Command =
  | init(catalog: cli.File)  // start a store from a CSV list of the labels that hang today
  | change(list: cli.File)   // take a CSV list of price changes, and charge the cuts at once
  | print                    // write the sheets that are due to standard output

Options is cli.Cli { dir as "DIR", command as "COMMAND" }

fn main() -> u8 {
  options = cli.read<Options>("shelf") catch e { return cli.report(e) }
  run(options) catch e { return io.report(1, "shelf: {system.unquoted_line("{e}")}") }
  0
}

fn run(options: Options) {
  dir = options.dir.path()
  report = match options.command {
    :init(catalog) => init(dir, catalog.path())
    :change(list) => change_prices(dir, list.path())
    :print => return print(dir)
  }

  io.write_stdout(report)
}

fn read_list(path: Path) -> List<Change> {
  text = io.read_text(path)
  lists.parse(text) catch e { fail error.other("{path}: {system.unquoted_line("{e}")}") }
}

fn init(dir: Path, catalog: Path) -> Text {
  store = Store(read_list(catalog))
  folder.create(dir, store)
  "The register has {store.items.size.with_noun("item", "items")}.\n"
}

fn change_prices(dir: Path, list: Path) -> Text {
  changes = read_list(list)
  folder.change(dir, (edit store) => {
    store.apply(changes)
    held = changes.count(change => store.items[change.sku].register < change.price)
    """
      In the register: {(changes.size - held).with_noun("price", "prices")}
      Held back: {held.with_noun("increase", "increases")}
      To print: {store.due().size.with_noun("label", "labels")}

      """
  })
}

fn print(dir: Path) {
  labels = folder.print(dir, sheet => io.write_stdout(sheets.page(sheet)))
  count = labels.chunks_by(label => label.code.sheet).size
  io.print_error(
    "Printed {labels.size.with_noun("label", "labels")} on {count.with_noun("sheet", "sheets")}."
  )
}
