// The simulated machine on which the tests in scenes/ run the real main. Its command, `db`, talks
// to a database that checks the rules at every call, and that outlasts the machine's crashes.
import io
import tasks
import server/scenarios

pub port Database {
  // Returns the command's exit code.
  execute(instructions: Str) -> u8

  // Returns the exit code that a test has set for the next try, or else 0.
  next_code() -> u8
}

// A change is named by its table's letter and a version, as in a1.
pub shared type FakeDatabase {
  pub changes: List<Text> = [],
  pub history: List<Text> = [],
  pub codes: List<u8> = [],
}

pub FakeDatabase is Database {
  fn execute(edit self, instructions: Str) -> u8 {
    code = @next_code()
    if code != 0 {
      @history.push("{instructions.trim()} failed")
      return code
    }

    @history.push(instructions.trim())
    match instructions.words().list() {
      ["make", change] => {
        expect not @changes.has(change)  // No step is ever repeated.
        @changes.push(change)
      }
      ["drop", change] => {
        // A change is dropped by its own instructions, after the later ones to its table.
        expect @changes.last_where(other => other[0] == change[0]) is some(last) and last == change
        @changes.retain(other => other != change)
      }
      ["exit", number] => return u8(number.to_int() else panic("it's a number"))
      else => panic("the instructions were garbled: {instructions}")
    }

    0
  }

  fn next_code(edit self) -> u8 {
    if @codes.is_empty() { 0 } else { @codes.remove(0) }
  }
}

with scenarios, Database = FakeDatabase {}

// Takes a second before its change and another after, so that a test can interrupt it in either.
// As `cat`, it only prints the instructions.
fn db(program: Str) -> u8 {
  instructions = io.read_stdin() catch _ { return 2 }
  if program == "cat" {
    io.write_stdout(instructions) catch _ { return 2 }
    return Database.next_code()
  }

  _ = tasks.sleep(1s)
  code = Database.execute(instructions.utf8_lossy())
  _ = tasks.sleep(1s)
  code
}

pub fn with_tool(scene: fn()) {
  scenarios.run(main, autostart: false, other_programs: db, scene)
}

pub fn history() -> Text { Database.history.join(", ") }
