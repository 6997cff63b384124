// Once a step has used up its tries, a watcher only runs it again after a save.
import file_details
import io
import server/scenarios { HostProcess, main_host, run_command, start_command, wait }
import /src/main { Database, FakeDatabase, history, with_tool }
import ./helpers/script_files { ScriptFile, exiting, making, write_script }
import ./helpers/user { approval_in, retrying }

with scenarios, Database = FakeDatabase {}

type HoldUp = step_pause | plan_pause | uncertain_step
type Deed = save | answer | wait_briefly | wait_for_try

table Handling   | is_save: Bool {
  read           | false
  open_to_write  | false
  chmod          | false
  link           | false
  write_other    | false
  rewrite        | true
  copy_over      | true
  touch          | true
  move_and_back  | true
  add_and_remove | true
}

fn try_count(watching: HostProcess) -> Int {
  watching.stdout().lines().count(line => line == "apply 2.sql")
}

fn handle_script(handling: Handling) {
  script: Path = "migrations/2.sql"
  modified = io.open(script).stat().modified
  match handling {
    :read => _ = io.read(script)
    :open_to_write => _ = io.open_to_write(script)
    :chmod => file_details.chmod(script, 0o640)
    :link => {
      io.remove("backup")
      file_details.make_hard_link(script, "backup")
    }
    :write_other => io.save("migrations/notes", "mine")
    :rewrite => io.save(script, exiting(1).text())
    :copy_over => {
      io.open_to_write(script).write_at(0, exiting(1).text())
      file_details.set_times(script, modified, modified)
    }
    :touch => {
      io.save("now", "")
      now = io.open("now").stat().modified
      file_details.set_times(script, now, now)
    }
    :move_and_back => {
      io.rename(script, "aside")
      io.rename("aside", script)
    }
    :add_and_remove => {
      io.save("migrations/3.sql", exiting(1).text())
      io.remove("migrations/3.sql")
    }
  }
}

test "a watcher retries a step, and has all its retries again after a save" {
  with_tool(() => {
    write_script("1", making("a1"))
    Database.codes = [1, 1, 1, 1, 1]
    watching = start_command("watch {retrying}")
    wait(1m)
    expect history() == "make a1 failed, make a1 failed, make a1 failed"
    write_script("1", making("a2"))
    wait(1m)
    expect history().ends_with("make a1 failed, make a2 failed, make a2 failed, make a2")
    expect watching.stdout().ends_with("in step: 1 script applied\n")
  })
}

test "a resolve that comes while the folder settles doesn't bring a second round of retries" {
  with_tool(() => {
    write_script("1", making("a1"))
    Database.codes = [2, 1, 1, 1, 1]
    _ = start_command("watch --settle 2s --rolled-back 1 --retries 2 db")
    wait(10s)
    write_script("1", making("a2"))
    expect run_command("resolve 1.sql undone").exit_code == 0
    wait(1m)
    expect history() == "make a1 failed, make a2 failed, make a2 failed, make a2 failed"
  })
}

test "a save just before an approval gives a later step no more tries" {
  with_tool(() => {
    write_script("1", making("a1").marked(:up))
    write_script("2", exiting(1))
    watching = start_command("watch --ask-first --rolled-back 1 --retries 2 db")
    wait(5s)
    write_script("2", exiting(1))
    expect run_command(approval_in(watching.stdout())).exit_code == 0
    wait(1m)
    expect history() == "make a1, exit 1"
  })
}

test "a save just before a resolve gives a later step no more tries" {
  with_tool(() => {
    write_script("1", exiting(2))
    write_script("2", exiting(1))
    _ = start_command("watch --rolled-back 1 db")
    wait(5s)
    write_script("2", exiting(1))
    expect run_command("resolve 1.sql applied").exit_code == 0
    wait(1m)
    expect history() == "exit 2, exit 1"
  })
}

test "whatever the user does, a step only gets more tries for a save since its first" {
  set_time_limit(120s)
  with_tool(() => {
    (hold_up, retries) = (each(HoldUp.all), each(0, 2))
    write_script("1", ScriptFile { ..making("a1"), is_up_marked: hold_up is not :uncertain_step })
    write_script("2", exiting(1))
    if hold_up is :uncertain_step { Database.codes = [2] }
    asking = if hold_up is :plan_pause { "--ask-first " } else { "" }
    watching = start_command("watch {asking}--rolled-back 1 --retries {retries} db")
    wait(5s)
    answer = if hold_up is :uncertain_step {
      "resolve 1.sql applied"
    } else {
      approval_in(watching.stdout())
    }

    // The tries that had begun when the user last saved.
    var earlier_tries = 0, is_answered = false
    for _ in 0..3 {
      match each(Deed.all) {
        :save => {
          write_script("2", exiting(1))
          earlier_tries = try_count(watching)
        }
        :answer => if run_command(answer).exit_code == 0 { is_answered = true }
        :wait_briefly => wait(300ms)
        :wait_for_try => wait(3s)
      }
    }

    // A save between spending an approval and starting its step brings the pause back.
    wait(20s)
    if watching.stdout().ends_with("{answer}\n") and history() == "" { is_answered = false }
    later_tries = try_count(watching) - earlier_tries
    expect later_tries <= retries + 1 and (later_tries > 0) == is_answered

    // One more save earns exactly one more round.
    write_script("2", exiting(1))
    wait(20s)
    expect try_count(watching) - earlier_tries - later_tries
      == if is_answered { retries + 1 } else { 0 }
  })
}

test "whatever is done to a failed script, just a save earns it more tries" {
  set_time_limit(120s)
  with_tool(() => {
    write_script("2", exiting(1))
    watching = start_command("watch --rolled-back 1 --retries 1 db")
    wait(20s)
    var expected = 2
    for _ in 0..2 {
      handling = each(Handling.all)
      main_host().run_function(() => handle_script(handling) catch e { panic("{e}") })
      wait(20s)
      if handling.is_save { expected += 2 }
      expect try_count(watching) == expected
    }
  })
}
