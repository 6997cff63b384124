// Has git ignore instep's files and no others. If it tracked them, it would share any secret in a
// script, and switching branches would replace the records along with the scripts.
import io
import ./ledger { Damaged, Ledger }
import ./own_files { git_patterns, gitignore_file }

// Call this before making any other file.
pub fn hide_records(state: Path) {
  path = gitignore_file(state)
  if not io.exists(path) {
    // This fails if the folder has the user's own files, which could be named like records.
    _ledger = Ledger.open(state, forever)
    io.save(path, git_patterns().join("\n") + "\n")
  } else if not hides_records(io.read(path).utf8_lossy()) {
    fail Damaged { file: path.display(), reason: "it has to make git ignore instep's files" }
  }
}

// Earlier versions wrote `*`.
fn hides_records(rules: Str) -> Bool {
  lines = rules.lines()
  (lines.has("*") or git_patterns().all(pattern => lines.has(pattern)))
    and lines.all(line => not line.starts_with("!") or line == "!.gitignore")
}

expect hides_records(each("*\n", "# mine\r\n*\r\n!.gitignore\r\n"))
expect not hides_records(each("", "*.log\n", "*\n!*.json\n"))
