// The desk as it's kept on disk, so that places and promises outlast the worker.
import bytes { Bytes }
import crc
import io
import ./desk { Desk, Policy }
import ./events
import ./orders { HangUp, Order, Release }

pub data Ledger {
  desk: Desk,
  policy: Policy,              // It's the last worker's, and is only kept for the report.
  endings: List<Ending> = [],  // those among the orders that were written after this was saved
}

pub Ledger is Bytes { is_saved = true }

// An order about something that the desk has already forgotten. If it never got out, only this
// tells the next worker to give it again.
pub type Ending = hang_up(call: Text) | release(caller: Text)

// A call that came in is left to the switch, which may since have used its id for another.
pub fn ending_of(order: Order) -> Ending? {
  match order {
    :hang_up(ended) if events.is_dialed(ended.call) => :hang_up(ended.call)
    :release(released) => :release(released.caller)
    else => none
  }
}

pub fn Ending.order(self) -> Order {
  match self {
    :hang_up(call) => :hang_up(HangUp { call })
    :release(caller) => :release(Release { caller })
  }
}

pub data Damaged {}

Damaged is Shown {
  fn text(self) -> LogLine { "the saved line is damaged, or is from a newer version" }
}

// The file is this mark, a checksum of the ledger, and the ledger. Without the checksum, one
// changed bit could have somebody rung on the wrong number or outside their hours.
const mark = "line"

// Returns none if no worker has saved anything there.
pub fn load(folder: Path) -> Ledger? {
  saved = io.read("{folder}/line") catch io.Error { reason: :missing, .. } { return none }
  bytes.try_decode<Ledger>(checked_contents(saved)) else fail Damaged {}
}

// Earlier versions saved the ledger alone.
fn checked_contents(saved: [u8]) -> [u8] {
  rest = saved.strip_prefix(mark) else return saved
  checksum = rest.le32(0) else fail Damaged {}
  if checksum != crc.crc32(0, rest[4..]) { fail Damaged {} }
  rest[4..]
}

// The folder that a worker has to itself. Its lock stays with the folder, and not with the path.
pub type Home { pub readonly path: Path, folder: io.Folder, lock: io.Lock }

// Fails as busy if another worker has the folder.
pub fn Home.open(take path: Path) -> Home {
  folder = io.Folder.open_to_edit(path)
  lock = folder.lock(0s)
  Home { path, folder, lock }
}

pub data Replaced {}

Replaced is Shown {
  fn text(self) -> LogLine {
    "the folder has been replaced or removed since this worker started"
  }
}

fn Home.check_place(self) {
  (ours, named) = (@folder.stat(), io.stat(@path))
  if not (ours is some(a) and named is some(b) and a.is_same_file(b)) { fail Replaced {} }
}

// Fails unless the ledger is where the next worker will look for it. The folder can be replaced at
// any moment, so this only writes to the one that's locked, and looks again afterwards.
pub fn save(home: Home, ledger: Ledger) {
  contents = bytes.encode(ledger)
  saved = concat([mark, crc.crc32(0, contents).le_bytes(), contents])
  home.check_place()

  // It has callers' phone numbers, so only its owner may read it. Saving over the old file would
  // keep that one's permissions.
  home.folder.save("line.new", saved, mode: 0o600, durable: false)
  home.folder.rename("line.new", "line")
  home.check_place()
}
