// A store's folder on the disk.
//
//     state         Everything that the program knows.
//     register.csv  What the registers charge, which is always made from the state.
//
// Each file is replaced whole. The state goes first, so a register file that a crash left behind is
// simply brought up to date by the next command.
import bytes
import crc
import error
import io
import ./lists
import ./stores { Store }

// Running this again with the same store finishes what a crash interrupted.
pub fn create(dir: Path, store: Store) {
  io.make_folders(dir)
  _lock = io.lock("{dir}/")
  if io.exists("{dir}/state") and load(dir) != store {
    fail error.other("{dir} has a store in it already")
  }

  commit(dir, store)
}

// Every command works on the store through here, while the others wait. If `work` fails, nothing is
// saved. When this returns, the state and the register file will both survive a power cut.
pub fn change<T, E>(dir: Path, work: fn(edit Store) -> T fails E) -> T {
  if not io.exists("{dir}/state") { fail error.other("{dir} has no store in it: run init first") }
  _lock = io.lock("{dir}/")
  var store = load(dir)
  outcome = work(edit store)
  commit(dir, store)
  outcome
}

fn load(dir: Path) -> Store {
  path: Path = "{dir}/state"
  saved = io.read(path)
  bytes.try_decode<Store>(without_checksum(saved) else fail damaged(path)) else fail damaged(path)
}

fn commit(dir: Path, store: Store) {
  save("{dir}/state", with_checksum(bytes.encode(store)))
  save("{dir}/register.csv", lists.register_file(store))
}

// A file that's right already is only synced, so that the registers don't load it again.
fn save(path: Path, contents: [u8]) { io.update(path, _ => copy contents) }

fn with_checksum(take contents: List<u8>) -> List<u8> {
  contents.put_be32(crc.crc32(0, contents))
  contents
}

fn without_checksum(saved: [u8]) -> [u8]? {
  contents = try saved.slice(0, saved.size - 4)
  if saved.be32(contents.size) == crc.crc32(0, contents) { contents } else { none }
}

fn damaged(path: Path) -> error.Error {
  error.other("{path} is damaged, or was written by a newer version")
}
