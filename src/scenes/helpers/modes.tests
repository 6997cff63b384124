// Who may read the files on the simulated disk.
import file_details
import system
import server/scenarios { main_host }

// Every file outside the folder of scripts that has any of their instructions, whatever its name.
pub fn copies() -> List<Text> {
  main_host().edit_disk(disk => {
    disk.files.keys().filter(path => {
      not path.starts_with("migrations/")
        and ["make ", "drop "].any(word => disk.files[path].contains(word))
    })
  })
}

pub fn mode_of(path: Str) -> Int? {
  main_host().run_function(() => {
    (file_details.metadata(system.any_path(path), false) catch _ { none })?.mode
  })
}

pub fn set_mode(path: Str, mode: u16) {
  main_host().run_function(() => {
    file_details.chmod(system.any_path(path), mode) catch e { panic("{e}") }
  })
}
