// A step that loses data waits for its own approval, which is good for one run.
import sim
import tasks
import server/scenarios { CommandResult, remove_file, run_command, start_command, wait }
import /src/main { Database, FakeDatabase, history, with_tool }
import ./helpers/script_files { exiting, making, write_script }
import ./helpers/user { approval_in, sync_until_paused }

with scenarios, Database = FakeDatabase {}

test "it pauses before each step that loses data, until that step is approved" {
  with_tool(() => {
    write_script("1", making("a1"))
    write_script("2", making("a2").marked(:up))
    write_script("3", making("a3").marked(:up))
    first = sync_until_paused()
    expect run_command("sync db").stdout
      == "paused: apply 2.sql loses data\n  | make a2\n  To go on, run: instep {first}\n"
    expect run_command("approve 2.sql").exit_code == 1
    expect history() == "make a1"

    expect run_command(first) == CommandResult { stdout: "approved: apply 2.sql\n" }
    second = sync_until_paused()
    expect run_command(first).exit_code == 1
    expect history() == "make a1, make a2"

    expect run_command(second).exit_code == 0
    expect run_command("sync db").exit_code == 0
    expect history() == "make a1, make a2, make a3"
  })
}

test "an undo's saved mark still counts, and an approval is good for one run" {
  with_tool(() => {
    for round in 0..2 {
      write_script("1", making("a1").marked(:down))
      if round > 0 { expect run_command(sync_until_paused()).exit_code == 0 }
      expect run_command("sync db").exit_code == 0
      write_script("1", making("a2"))
      expect run_command(sync_until_paused()).exit_code == 0
      expect run_command("sync db").exit_code == 0
    }

    expect history() == "make a1, drop a1, make a2, drop a2, make a1, drop a1, make a2"
  })
}

test "an approval doesn't cover an edit of the step" {
  with_tool(() => {
    write_script("1", making("a1").marked(:up))
    approve = sync_until_paused()
    expect run_command(approve).exit_code == 0
    write_script("1", making("a2").marked(:up))
    expect sync_until_paused() != approve
    expect history() == ""
  })
}

test "an approval lapses if the step isn't the next to run" {
  with_tool(() => {
    write_script("2", making("a1").marked(:up))
    expect run_command(sync_until_paused()).exit_code == 0
    if each(false, true) {
      write_script("1", making("b1"))
    } else {
      remove_file("migrations/2.sql")
      expect run_command("sync db").exit_code == 0
      write_script("2", making("a1").marked(:up))
    }

    _ = sync_until_paused()
    expect not Database.changes.has("a1")
  })
}

test "a pause ends by itself if the user switches back" {
  with_tool(() => {
    write_script("1", making("a1").marked(:down))
    watching = start_command("watch db")
    wait(5s)
    remove_file("migrations/1.sql")
    wait(5s)
    write_script("1", making("a1").marked(:down))
    wait(5s)
    expect run_command(approval_in(watching.stdout())).exit_code == 1
    expect watching.stdout().ends_with("in step: 1 script applied\n") and history() == "make a1"
  })
}

test "whatever fails, one approval never starts a step twice" {
  set_time_limit(120s)
  with_tool(() => {
    write_script("1", exiting(3).marked(:up))
    expect run_command(sync_until_paused()).exit_code == 0
    _ = simulate(() => run_command("sync --rolled-back 3 db"))
    for _ in 0..2 {
      _ = run_command("resolve 1.sql undone")
      _ = run_command("sync --rolled-back 3 db")
    }

    expect Database.history.size <= 1
  })
}

test "commands at the same time run an approved step once" {
  set_time_limit(120s)
  with_tool(() => {
    write_script("1", making("a1").marked(:up))
    write_script("2", making("a2"))
    approve = sync_until_paused()
    commands = [approve, "sync db", approve, "sync db", "resolve 1.sql undone", "status"]
    results = simulate(only: [], () => tasks.map(commands, command => run_command(command)))
    expect results[0].exit_code == 0 or results[2].exit_code == 0
    expect results[4].exit_code == 1
    expect run_command("sync db").exit_code == 0 and history() == "make a1, make a2"
  })
}
