// What the folder shows of its scripts without their being read.
import file_details
import io
import system
import ./folder

// A script as a listing shows it. Linux moves `changed` on at every write or rename, and no program
// can set it back.
pub data Listed { name: Text, stat: io.Stat, changed: system.FileTime }

// Returns none if the folder can't be listed. The failure isn't lost, since the next snapshot meets
// it too.
pub fn list_scripts(scripts: Path) -> List<Listed>? {
  opened = io.Folder.open_to_read(scripts) catch _ { return none }
  names = opened.list_names() catch _ { return none }
  var listing = List<Listed>()
  for name in names {
    if not folder.is_script_name(name) { continue }
    found = (file_details.metadata_in(opened, name) catch _ { return none }) else continue
    stat = io.Stat {
      kind: found.kind,
      size: found.size,
      modified: found.modified,
      device: found.device,
      inode: found.inode,
    }

    listing.push(Listed { name, stat, changed: found.changed })
  }

  listing
}
