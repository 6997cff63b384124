// The names of instep's own files. They're all in records/ in the state folder, since the rest of
// that folder is the user's.
import file_trees { is_unfinished }

pub const default_state: Setting = ".instep"

pub fn records_folder(state: Path) -> Path { "{state}/records" }

// The files that instep works with. A row here is all that git and privacy need to know of a new
// one. Its name has to begin with `.instep-`, or the .gitignore that users already have would lack
// it.
pub table OwnFile | file_name: Str         | has_script: Bool {
  pause           | ".pause.json"          | true
  input           | ".instep-instructions" | true
  lock            | ".instep-lock"         | false
  wake            | ".instep-wake"         | false
  marker          | ".instep-marker"       | false  // A number is added to it.
}

pub fn OwnFile.path(self, state: Path) -> Path { "{records_folder(state)}/{@file_name}" }

fn OwnFile.git_pattern(self) -> Text {
  if @file_name.starts_with(".instep-") { "/.instep-*" } else { "/{@file_name}" }
}

// This one may be the user's. As a Setting, it may also be a link that leads out of records/.
const gitignore_name: Setting = ".gitignore"

pub fn gitignore_file(state: Path) -> Path { "{records_folder(state)}/{gitignore_name}" }

pub fn record_name(number: Int) -> Text { "{number.zero_pad(6)}.json" }

// Returns none if that isn't the name of a record's file.
pub fn record_number(name: Str) -> Int? {
  number = try u32.of(try name.trim_suffix(".json").to_int())
  if record_name(number) == name { number } else { none }
}

pub fn record_file(state: Path, number: Int) -> Path {
  "{records_folder(state)}/{record_name(number)}"
}

// The lines of a .gitignore in records/ that names just instep's files.
pub fn git_patterns() -> List<Text> {
  var patterns: List<Text> = ["/{gitignore_name}"]
  for file in OwnFile.all { _ = patterns.push_unique(file.git_pattern()) }
  patterns.push("/.*.saving~")  // This is a save that's under way or was cut short.
  for digit_count in 6..=10 { patterns.push("/{"[0-9]".repeat(digit_count)}.json") }
  patterns
}

// Whether a file in records/ is instep's and may have a script's instructions in it.
pub fn may_have_script(name: Str) -> Bool {
  record_number(name) is not none
    or OwnFile.all.any(file => file.has_script and file.file_name == name)
    or is_unfinished(name)
}

// A .gitignore that lacks one of these is refused, so a new one would lock users out.
test "the patterns are those that state folders already have" {
  expect git_patterns().join("\n") == """
    /.gitignore
    /.pause.json
    /.instep-*
    /.*.saving~
    /[0-9][0-9][0-9][0-9][0-9][0-9].json
    /[0-9][0-9][0-9][0-9][0-9][0-9][0-9].json
    /[0-9][0-9][0-9][0-9][0-9][0-9][0-9][0-9].json
    /[0-9][0-9][0-9][0-9][0-9][0-9][0-9][0-9][0-9].json
    /[0-9][0-9][0-9][0-9][0-9][0-9][0-9][0-9][0-9][0-9].json
    """
}

// The ledger takes any file that isn't hidden for a record.
expect OwnFile.all.all(file => file.file_name.starts_with("."))
