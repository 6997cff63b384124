// What a user does in several scenes.
import server/scenarios { run_command }
import /src/main { Database, FakeDatabase }
import ./script_files { making, write_script }

with scenarios, Database = FakeDatabase {}

pub const ask_first = "sync --ask-first db"

pub const retrying = "--settle 0s --rolled-back 1 --retries 2 db"

// Returns the command that a pause told the user to run.
pub fn approval_in(printed: Str) -> Text {
  (_, some(after)) = printed.cut_text("To go on, run: instep ") else panic("no pause in {printed}")
  after.lines()[0]
}

pub fn sync_until_paused(command: Str = "sync db") -> Text {
  paused = run_command(command)
  expect paused.exit_code == 3
  approval_in(paused.stdout)
}

// Does as a careful user would: looks at the database, and says what's there.
pub fn resolve_truthfully() {
  status = run_command("status").stdout
  uncertain = status.lines().first_where(line => line.starts_with("uncertain:")) else return
  name = uncertain.words().list()[2].trim_suffix(":")
  (_, some(after)) = run_command("show {name}").stdout.cut_text("make ") else panic("it has an up")
  presence = if Database.changes.has(after[..2]) { "applied" } else { "undone" }
  expect run_command("resolve {name} {presence}").exit_code == 0
}

// Leaves this plan to be made: drop a2, drop a1 (which loses data), make a3, make a2.
pub fn edit_beneath_a_dependent() {
  write_script("1", making("a1").marked(:down))
  write_script("2", making("a2"))
  expect run_command(ask_first).exit_code == 0
  write_script("1", making("a3"))
}

pub const before_plan = "make a1, make a2"
pub const after_plan = "make a1, make a2, drop a2, drop a1, make a3, make a2"
