// Has git ignore instep's files and no others. If it tracked them, it would share any secret in a
// script, and switching branches would replace the records along with the scripts.
//
// Every file that instep makes is in the records' folder, since the state folder's own .gitignore
// is the user's.
import io
import ./ledger { Damaged, Ledger, records_folder }

// The last two are for the files that instep works with, and a save that's under way or was cut
// short.
const other_patterns = ["/.gitignore", "/.pause.json", "/.instep-*", "/.*.saving~"]

fn patterns() -> List<Text> {
  var all = other_patterns.map(pattern => "{pattern}")
  for digit_count in 6..=10 { all.push("/{"[0-9]".repeat(digit_count)}.json") }
  all
}

// Call this before making any other file.
pub fn hide_records(state: Path) {
  path: Path = "{records_folder(state)}/.gitignore"
  if not io.exists(path) {
    // This fails if the folder has the user's own files, which could be named like records.
    _ledger = Ledger.open(state, forever)
    io.save(path, patterns().join("\n") + "\n")
  } else if not hides_records(io.read(path).utf8_lossy()) {
    fail Damaged { file: path.display(), reason: "it has to make git ignore instep's files" }
  }
}

// Earlier versions wrote `*`.
fn hides_records(rules: Str) -> Bool {
  lines = rules.lines()
  (lines.has("*") or patterns().all(pattern => lines.has(pattern)))
    and lines.all(line => not line.starts_with("!") or line == "!.gitignore")
}

expect hides_records(each("*\n", "# mine\r\n*\r\n!.gitignore\r\n"))
expect not hides_records(each("", "*.log\n", "*\n!*.json\n"))
