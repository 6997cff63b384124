// The files that the previous version kept at the top of the state folder, where git could see
// them, and a watcher of that version that's still running.
import file_details
import file_trees { is_unfinished }
import io

const input_name = "instructions"
const lock_name = "watcher.lock"
const wake_name = "wake"

pub fn is_watching(state: Path, wait: Duration) -> Bool {
  if not is_leftover(io.Folder.open_to_read(state), lock_name) { return false }
  _lock = io.lock("{state}/{lock_name}", wait) catch io.Error { reason: :busy, .. } { return true }
  false
}

// It wakes at any event for that name.
pub fn wake_watcher(state: Path) {
  if not is_watching(state, 0s) { return }
  folder = io.Folder.open_to_edit(state)
  _ = folder.open_to_write(wake_name, durable: false)
  if is_leftover(folder, wake_name) { folder.remove(wake_name, durable: false) }
}

pub fn remove_leftovers(state: Path) {
  folder = io.Folder.open_to_edit(state)
  for name in folder.list_names() {
    if is_leftover(folder, name) { folder.remove(name) }
  }
}

// Only the input's name was reserved. The others were always empty, so one that isn't is the
// user's.
fn is_leftover(folder: io.Folder, name: Str) -> Bool {
  is_input = name == input_name or is_draft_of(name, input_name)
  is_marker = name.strip_prefix(".marker-")?.to_u64() is not none
  is_signal = name == lock_name or name == wake_name or is_draft_of(name, wake_name) or is_marker
  if not (is_input or is_signal) { return false }

  found = file_details.metadata_in(folder, name) else return false
  found.kind is :file and (is_input or found.size == 0)
}

fn is_draft_of(name: Str, saved: Str) -> Bool {
  name.starts_with(".{saved}.") and is_unfinished(name)
}
