// The file by which `approve` and `resolve` have a running watcher look at the ledger again.
import io
import ./flat_layout
import ./own_files { OwnFile }

// Call this under the ledger's lock and before the change, so that a crash can't come between the
// change and the news of it.
pub fn send(state: Path) {
  io.save(OwnFile.wake.path(state), "", durable: false)
  flat_layout.wake_watcher(state)
}

pub fn is_pending(state: Path) -> Bool { io.exists(OwnFile.wake.path(state)) }

// Call this under the ledger's lock, when each `send` so far is for a change that the ledger has.
pub fn forget(state: Path) { io.remove(OwnFile.wake.path(state), durable: false) }
