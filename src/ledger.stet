// The desk as it's kept on disk, so that places and promises outlast the worker.
import bytes { Bytes }
import io
import ./desk { Desk, Policy }

// The policy is the last worker's, and is only kept for the report.
pub data Ledger { desk: Desk, policy: Policy }

pub Ledger is Bytes { is_saved = true }

pub data Damaged {}

Damaged is Shown {
  fn text(self) -> LogLine { "the saved line is damaged, or is from a newer version" }
}

// Returns none if no worker has saved anything there.
pub fn load(folder: Path) -> Ledger? {
  saved = io.read("{folder}/line") catch io.Error { reason: :missing, .. } { return none }
  bytes.try_decode<Ledger>(saved) else fail Damaged {}
}

// It has callers' phone numbers, so only its owner may read it.
pub fn save(folder: Path, ledger: Ledger) { io.save_private("{folder}/line", bytes.encode(ledger)) }
