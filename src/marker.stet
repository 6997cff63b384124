// An event of the watcher's own, which shows when all of inotify's earlier ones have been read.
import io
import ./own_files { OwnFile, records_folder }
import ./watcher_lock { Problem }

pub type Marker { count: Int = 0, awaited_name: Text? = none }

pub fn Marker.new() -> Marker { Marker {} }

// Puts the event at the end of the queue, by making a file among the records and removing it.
pub fn Marker.send(edit self, state: Path) {
  @count += 1
  name = "{OwnFile.marker.file_name}-{@count}"
  path: Path = "{records_folder(state)}/{name}"
  _ = io.open_to_write(path, durable: false) catch io.Error { reason: :missing, .. } {
    fail Problem.state_removed
  }

  io.remove(path, durable: false)
  @awaited_name = name
}

pub fn Marker.is_awaited(self) -> Bool { @awaited_name is not none }

// Call this for each event among the records, with its file's name.
pub fn Marker.note(edit self, name: Str) {
  if @awaited_name == name { @stop_waiting() }
}

pub fn Marker.stop_waiting(edit self) { @awaited_name = none }
