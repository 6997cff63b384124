// Git is offered all of the user's files, and none of instep's.
import glob
import sim
import server/scenarios {
  CommandResult, main_host, read_file, run_command, start_command, wait, write_file,
}
import /src/main { Database, FakeDatabase, history, with_tool }
import ./helpers/script_files { making, write_script }

with scenarios, Database = FakeDatabase {}

// Names that a user might give a file in the state folder, most of them close to one of instep's.
const own_names = [
  "notes",
  "wake",
  "watcher.lock",
  "pause.json",
  ".marker-1",
  ".gitignore",
  "instructions.txt",
  "instructions/notes",
  "old/records/000001.json",
  "records/.gitkeep",
  "records/notes",
  "records/1.json",
  "records/old/000001.json",
]

// The files that git would offer to add, in order.
fn offered_to_git() -> List<Text> {
  files = main_host().edit_disk(disk => copy disk.files)
  ignored = files.keys().flat_map(rules_path => {
    folder = rules_path.strip_suffix(".gitignore") else return List<Text>()
    rules = glob.parse_gitignore(files[rules_path].utf8_lossy())
    files.keys()
      .filter(path => path.strip_prefix(folder) is some(below) and rules.ignores(below, false))
  })

  files.keys().filter(path => not ignored.has(path)).sorted()
}

test "the state can be kept in the folder of scripts" {
  with_tool(() => {
    write_script("1", making("a1"))
    expect run_command("--state migrations status")
      == CommandResult { stdout: "planned: apply 1.sql\n" }
    expect run_command("--state migrations sync db").exit_code == 0 and history() == "make a1"
  })
}

test "whatever was there and whatever fails, git is offered the scripts and no copy of one" {
  set_time_limit(120s)
  with_tool(() => {
    write_script("1", making("a1"))
    write_script("2", making("a2").marked(:up))
    state = each(".instep", "migrations")
    _ = simulate(() => run_command("--state {state} sync db"))

    // A crash can leave a draft of the .gitignore itself, until the next run.
    scripts: List<Text> = ["migrations/1.sql", "migrations/2.sql"]
    expect offered_to_git().filter(path => not path.contains("/..gitignore.")) == scripts
    _ = run_command("--state {state} sync db")
    expect read_file("{state}/records/000001.json") is not none and offered_to_git() == scripts
  })
}

test "wherever the state is, git is offered just the user's files, whenever they came" {
  set_time_limit(120s)
  with_tool(() => {
    (state, scripts) = each(("db", "migrations"), ("db", "db"), ("db", "db/sql"), ("a/db", "a/sql"))
    own = "{state}/{own_names[each(0..own_names.size)]}"
    options = "--state {state} --scripts {scripts}"
    if each(false, true) { _ = run_command("{options} sync db") }

    write_file(own, "mine")
    write_script("1", making("a1"), scripts)
    write_script("2", making("a2").marked(:up), scripts)
    all_own = [copy own, "{scripts}/1.sql", "{scripts}/2.sql"].sorted()
    var printed = ""
    for is_approving in [false, true, false] {
      command = if is_approving { "approve {printed.trim().last_bytes(8)}" } else { "sync db" }
      printed = run_command("{options} {command}").stdout
      expect offered_to_git() == all_own and read_file(own) == "mine"
    }

    // A file among the records has them refused as damaged, unless it's hidden.
    is_stray = own.starts_with("{state}/records/") and not own.ends_with(".gitkeep")
    expect history() == if is_stray { "" } else { "make a1, make a2" }
  })
}

test "a folder named records that's the user's own is refused, and left as it was" {
  with_tool(() => {
    write_script("1", making("a1"))
    own = "db/records/{each("20240101.json", "notes", ".gitignore")}"
    write_file(own, "*.log\n")
    expect run_command("--state db sync db").exit_code == 1 and history() == ""
    expect offered_to_git() == [copy own, "migrations/1.sql"] and read_file(own) == "*.log\n"
  })
}

test "git is offered nothing that the flat layout left, and its .gitignore stays" {
  with_tool(() => {
    write_file("migrations/README", "")
    write_file("db/records/.gitignore", "*\n")
    for name in ["instructions", ".instructions.10d72192d432fac4.saving~"] {
      write_file("db/{name}", "make a1")
    }

    for name in ["watcher.lock", "wake", ".wake.10d72192d432fac4.saving~", ".marker-12"] {
      write_file("db/{name}", "")
    }

    rules = each(none, some("*\n"))
    if rules is some(text) { write_file("db/.gitignore", text) }
    _ = start_command("--state db {each("sync", "watch")} db")
    wait(5s)
    expect offered_to_git() == ["migrations/README"]
    expect read_file("db/.gitignore") == rules and read_file("db/records/.gitignore") == "*\n"
  })
}

test "a file that the flat layout can't have left is kept, though it has the name of one" {
  with_tool(() => {
    write_file("migrations/README", "")
    has_lock = each(false, true)
    if has_lock { write_file("db/watcher.lock", "") }
    own: List<Text> = ["db/.marker-1", "db/wake"]
    for path in own {
      write_file(path, if has_lock { "mine" } else { "" })
    }

    expect run_command("--state db sync db").exit_code == 0
    expect offered_to_git() == own + ["migrations/README"]
  })
}
