// A store's folder on the disk.
//
//     state         Everything that the program knows.
//     register.csv  What the registers charge, which is always made from the state.
//     last-sheet    The number of the last sheet that may have gone to the printer.
//     sheets/N      The labels on sheet N, in case one turns up after the state has let it go.
//
// Each file is replaced whole. The state goes first, so a register file that a crash left behind is
// simply brought up to date by the next command.
import bytes { Bytes }
import crc
import error
import io
import ./codes
import ./labels { Label }
import ./lists
import ./stores { Store }

data SheetRecord { labels: List<Label> }

SheetRecord is Bytes { is_saved = true }

fn state_file(dir: Path) -> Path { "{dir}/state" }
fn register_file(dir: Path) -> Path { "{dir}/register.csv" }
fn last_sheet_file(dir: Path) -> Path { "{dir}/last-sheet" }
fn sheet_file(dir: Path, sheet: Int) -> Path { "{dir}/sheets/{sheet}" }

// Running this again with the same store finishes what a crash interrupted.
pub fn create(dir: Path, store: Store) {
  io.make_folders(dir)
  _lock = io.lock("{dir}/")
  has_other_state = io.exists(state_file(dir)) and load(dir) != store
  if has_other_state or (io.exists(last_sheet_file(dir)) and last_begun(dir) > 0) {
    fail error.other("{dir} has a store in it already")
  }

  // The state is saved first, so a register file with no state isn't from an interrupted init.
  if io.exists(register_file(dir)) and not io.exists(state_file(dir)) {
    fail error.other("{register_file(dir)} would be overwritten, so move it first")
  }

  io.make_folders("{dir}/sheets")
  hanging = store.items.values().flat_map(item => item.papers.map(paper => paper.label))
  begin_sheet(dir, 0, hanging.sorted_by(label => label.code.slot))
  commit(dir, store)
}

// Every command works on the store through here, while the others wait. If `work` fails, nothing is
// saved. When this returns, the state and the register file will both survive a power cut.
pub fn change<T, E>(dir: Path, work: fn(edit Store) -> T fails E) -> T {
  check_exists(dir)
  _lock = io.lock("{dir}/")
  var store = load(dir)

  // An old backup doesn't know of the labels that have been printed since.
  if last_begun(dir) >= store.next_sheet {
    fail error.other("the state in {dir} is older than its sheets, so it can't be trusted")
  }

  if store.printing_from is not none and not is_printing(dir) { store.recover(last_begun(dir)) }
  outcome = work(edit store)
  commit(dir, store)
  outcome
}

// Releases the labels that are due, passes each sheet of them to `send`, and returns them all.
// Other commands can run while a sheet is being sent, so a stuck printer holds up nothing else.
pub fn print<E>(dir: Path, send: fn([Label]) fails E) -> List<Label> {
  check_exists(dir)
  _printing = io.lock("{dir}/sheets/")
  labels = change(dir, (edit store) => {
    // `change` can't tell that an earlier print is dead while this one holds the lock.
    store.recover(last_begun(dir))
    store.release()
  })

  for sheet in labels.chunks_by(label => label.code.sheet) {
    begin_sheet(dir, sheet[0].code.sheet, sheet)
    send(sheet)
  }

  change(dir, (edit store) => store.finish_printing())
  labels
}

// Returns what was printed on a sheet. Call it inside `change`.
pub fn labels_on(dir: Path, store: Store, sheet: Int) -> List<Label> {
  claim if store.was_never_sent(sheet) { fails }

  name = codes.sheet_code(sheet)
  last = last_begun(dir)

  // If it were discarded now, its labels could still come out afterward.
  if store.printing_from is some(first) and max(first, last) <= sheet < store.next_sheet {
    fail error.other("sheet {name} is still being printed")
  }

  // A sheet's file is saved before the sheet is begun, so it doesn't show that any was sent.
  if sheet > last or store.was_never_sent(sheet) or not io.exists(sheet_file(dir, sheet)) {
    fail error.other("there's no sheet {name}")
  }

  read_saved<SheetRecord>(sheet_file(dir, sheet)).labels
}

// A print holds this lock throughout, and the kernel lets go of it however the process ends.
fn is_printing(dir: Path) -> Bool {
  _probe = io.lock("{dir}/sheets/", 0s) catch io.Error { reason: :busy, .. } { return true }
  false
}

fn begin_sheet(dir: Path, number: Int, labels: [Label]) {
  // Its labels are on record before the sheet is noted as begun.
  claim if succeeds {
    has_saved(sheet_file(dir, number), with_checksum(bytes.encode(SheetRecord { labels })))
      and last_saved(last_sheet_file(dir), with_checksum(bytes.encode(number)))
      and save.calls.size == 2
  }

  save(sheet_file(dir, number), with_checksum(bytes.encode(SheetRecord { labels })))
  save(last_sheet_file(dir), with_checksum(bytes.encode(number)))
}

fn last_begun(dir: Path) -> Int {
  claim if succeeds {
    last read_saved<Int>(last_sheet_file(dir)) returned found and result == found
  }

  read_saved<Int>(last_sheet_file(dir))
}

fn check_exists(dir: Path) {
  if not io.exists(state_file(dir)) { fail error.other("{dir} has no store in it: run init first") }
}

fn load(dir: Path) -> Store {
  claim if succeeds {
    last read_saved<Store>(state_file(dir)) returned found and identical(result, found)
  }

  read_saved<Store>(state_file(dir))
}

fn read_saved<T: Bytes<bytes.Anywhere> + Owned>(path: Path) -> T {
  claim before io.read(from) { from == path }

  saved = io.read(path)
  bytes.try_decode<T>(without_checksum(saved) else fail damaged(path)) else fail damaged(path)
}

fn commit(dir: Path, store: Store) {
  claim if succeeds {
    has_saved(state_file(dir), with_checksum(bytes.encode(store)))
      and last_saved(register_file(dir), lists.register_file(store).bytes)
      and save.calls.size == 2
  }

  save(state_file(dir), with_checksum(bytes.encode(store)))
  save(register_file(dir), lists.register_file(store))
}

// A file that's right already is only synced, so that the registers don't load it again.
fn save(path: Path, contents: [u8]) {
  claim if succeeds { io.update(path) returned _ }
  claim io.update.calls.size <= 1
  claim never uses files except [io.update]

  io.update(path, _ => {
    claim result == contents

    copy contents
  })
}

spec fn has_saved(path: Path, contents: [u8]) -> Bool {
  any save(to, written) returned _ { to == path and written == contents }
}

spec fn last_saved(path: Path, contents: [u8]) -> Bool {
  last save(to, written) returned _ and to == path and written == contents
}

fn with_checksum(take contents: List<u8>) -> List<u8> {
  contents.put_be32(crc.crc32(0, contents))
  contents
}

fn without_checksum(saved: [u8]) -> [u8]? {
  contents = try saved.slice(0, saved.size - 4)
  if saved.be32(contents.size) == crc.crc32(0, contents) { contents } else { none }
}

pub proof fn checksum_comes_off(contents: List<u8>) {
  claim without_checksum(with_checksum(contents)) == contents
}

fn damaged(path: Path) -> error.Error {
  error.other("{path} is damaged, or was written by a newer version")
}
