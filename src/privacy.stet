// Keeps other users from reading the copies of scripts in the state folder. New files are private
// from the start (see main), but a save keeps the mode of the file that it replaces.
import file_details
import io
import ./own_files { may_have_script, records_folder }

// Covers what an earlier version left readable, including the temporary file of a save that a crash
// cut short. Any other file may be the user's own.
pub fn protect_copies(state: Path) {
  folder = io.Folder.open_to_edit(records_folder(state))
  for name in folder.list_names() {
    if not may_have_script(name) { continue }

    // Another instep may remove the file at any moment.
    found = file_details.metadata_in(folder, name) else continue
    if found.kind is not :file or (found.mode & 0o077) == 0 { continue }
    file_details.set_metadata(folder, name, mode: 0o600) catch io.Error { reason: :missing, .. } {}
  }
}
