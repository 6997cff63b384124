// Follows inotify's events for one folder, to know which files are still being written when Linux
// won't say.
//
// Every name counts, since a draft may be renamed to a script while it's open.
import unix { ChangeKind }

pub type OpenFiles {
  pub readonly names: Set<Text> = Set(),
  // The rename that last took an open file from its name. Linux doesn't mix a folder's renames.
  pub readonly move_id: Int? = none,
}

pub fn OpenFiles.new() -> OpenFiles { OpenFiles {} }

pub fn OpenFiles.note(edit self, name: Str, kind: ChangeKind, move_id: Int) {
  // A file that's written to is open until it's closed, or its name is no longer its own.
  claim if kind is :written { @names.has(name) }
  claim every open in old @names {
    @names.has(open)
      or (open == name and kind is :closed_after_write | :removed | :moved_away | :moved_here)
  }

  // It stays open through a rename.
  claim @move_id
    == if kind is :moved_away and (old @names).has(name) { some(move_id) } else { old @move_id }
  claim if kind is :moved_here { @names.has(name) == (old @move_id == move_id) }

  // No other file is held up.
  claim if kind is :closed_after_write | :removed | :moved_away { not @names.has(name) }
  claim every open in @names {
    (old @names).has(open) or (open == name and kind is :written | :moved_here)
  }

  match kind {
    :written => _ = @names.add(name)
    :moved_away => if @names.swap_remove(name) { @move_id = move_id }
    :moved_here if @move_id == move_id => _ = @names.add(name)
    :moved_here | :closed_after_write | :removed => _ = @names.swap_remove(name)
    :created | :metadata_changed | :watch_ended | :events_lost | :unreadable => {}
  }
}
