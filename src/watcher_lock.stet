// The lock by which a watcher has a state folder to itself. Two watchers on different folders of
// scripts would keep undoing each other's work.
import file_details
import io
import ./own_files { OwnFile }

// How long to wait for another watcher that may be on its way out.
pub const exit_wait = 1s

// Why a watcher can't have its state folder, or no longer does.
pub table Problem | message: Str {
  already_running | "another instep is already following this database"
  state_removed   | "the state folder was removed, so it's no longer known what's applied"
}

pub type WatcherLock { path: Path, lock: io.Lock }

pub fn WatcherLock.new(state: Path) -> WatcherLock {
  path = OwnFile.lock.path(state)
  lock = io.lock(path, exit_wait) catch io.Error { reason: :busy, .. } {
    fail Problem.already_running
  }

  WatcherLock { path, lock }
}

// False if the locked file has been moved or removed. No event says so if a folder above it was.
pub fn WatcherLock.is_in_place(self) -> Bool {
  found = file_details.metadata(@path, true) else return false
  found.is_same_file(file_details.metadata_of(@lock.file))
}
