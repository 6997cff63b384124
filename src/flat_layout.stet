// In the flat layout, instep kept its working files at the top of the state folder, where git could
// see them, and not in records/. This clears those away, and deals with a watcher that still uses
// them.
import file_details
import file_trees { is_unfinished }
import io

// What own_files.OwnFile's cases were called then. No new file belongs here.
table FlatFile | file_name: Str {
  input        | "instructions"
  lock         | "watcher.lock"
  wake         | "wake"
  marker       | ".marker-"  // A number was added to it.
}

fn FlatFile.is_named(self, name: Str) -> Bool {
  if self is :marker { return name.strip_prefix(@file_name)?.to_u64() is not none }
  is_draft = name.starts_with(".{@file_name}.") and is_unfinished(name)
  name == @file_name or is_draft
}

pub fn is_watching(state: Path, wait: Duration) -> Bool {
  if file_size(io.Folder.open_to_read(state), FlatFile.lock.file_name) != 0 { return false }
  _lock = io.lock("{state}/{FlatFile.lock.file_name}", wait) catch io.Error { reason: :busy, .. } {
    return true
  }

  false
}

// It wakes at any event for that name.
pub fn wake_watcher(state: Path) {
  if not is_watching(state, 0s) { return }
  folder = io.Folder.open_to_edit(state)
  _ = folder.open_to_write(FlatFile.wake.file_name, durable: false)
  if file_size(folder, FlatFile.wake.file_name) == 0 {
    folder.remove(FlatFile.wake.file_name, durable: false)
  }
}

pub fn remove_leftovers(state: Path) {
  folder = io.Folder.open_to_edit(state)
  names = folder.list_names()
  for name in names {
    if FlatFile.input.is_named(name) and file_size(folder, name) is not none { folder.remove(name) }
  }

  // Only the input's name was reserved. The other files were always empty, and came after the lock,
  // so any that's otherwise is the user's.
  if file_size(folder, FlatFile.lock.file_name) != 0 { return }
  for name in names {
    is_signal = FlatFile.marker.is_named(name) or FlatFile.wake.is_named(name)
    if is_signal and file_size(folder, name) == 0 { folder.remove(name) }
  }

  folder.remove(FlatFile.lock.file_name)
}

// Returns none unless it's a regular file.
fn file_size(folder: io.Folder, name: Str) -> Int? {
  found = try file_details.metadata_in(folder, name)
  if found.kind is :file { found.size } else { none }
}
