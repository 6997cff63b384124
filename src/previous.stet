// The files that the previous version kept at the top of the state folder, where git could see
// them, and a watcher of that version that's still running.
import file_details
import file_trees { is_unfinished }
import io

const input_name = "instructions"
const lock_name = "watcher.lock"
const wake_name = "wake"

pub fn is_watching(state: Path, wait: Duration) -> Bool {
  if file_size(io.Folder.open_to_read(state), lock_name) != 0 { return false }
  _lock = io.lock("{state}/{lock_name}", wait) catch io.Error { reason: :busy, .. } { return true }
  false
}

// It wakes at any event for that name.
pub fn wake_watcher(state: Path) {
  if not is_watching(state, 0s) { return }
  folder = io.Folder.open_to_edit(state)
  _ = folder.open_to_write(wake_name, durable: false)
  if file_size(folder, wake_name) == 0 { folder.remove(wake_name, durable: false) }
}

pub fn remove_leftovers(state: Path) {
  folder = io.Folder.open_to_edit(state)
  names = folder.list_names()
  for name in names {
    is_input = name == input_name or is_draft_of(name, input_name)
    if is_input and file_size(folder, name) is not none { folder.remove(name) }
  }

  // Only the input's name was reserved. The other files were always empty, and came after the lock,
  // so any that's otherwise is the user's.
  if file_size(folder, lock_name) != 0 { return }
  for name in names {
    is_marker = name.strip_prefix(".marker-")?.to_u64() is not none
    is_signal = is_marker or name == wake_name or is_draft_of(name, wake_name)
    if is_signal and file_size(folder, name) == 0 { folder.remove(name) }
  }

  folder.remove(lock_name)
}

// Returns none unless it's a regular file.
fn file_size(folder: io.Folder, name: Str) -> Int? {
  found = try file_details.metadata_in(folder, name)
  if found.kind is :file { found.size } else { none }
}

fn is_draft_of(name: Str, saved: Str) -> Bool {
  name.starts_with(".{saved}.") and is_unfinished(name)
}
