// A step that fails or is cut short holds up the rest until the user resolves it.
import sim
import server/scenarios { CommandResult, kill, power_loss, run_command, start_command, wait }
import /src/main { Database, FakeDatabase, history, with_tool }
import ./helpers/script_files { exiting, making, write_script }
import ./helpers/user { resolve_truthfully }

with scenarios, Database = FakeDatabase {}

test "a step that fails is uncertain, and holds up all the others" {
  with_tool(() => {
    write_script("1", exiting(7))
    write_script("2", making("b1"))
    expect run_command("sync db").exit_code == 4

    write_script("1", making("a1"))
    again = run_command("sync db")
    expect again.exit_code == 4
    expect again.stdout.starts_with("uncertain: apply 1.sql: the command exited with 7\n")
    expect history() == "exit 7"
  })
}

test "a script that was rolled back is tried again, and any other failure is uncertain" {
  with_tool(() => {
    write_script("1", exiting(3))
    expect run_command("sync --rolled-back 3 db") == CommandResult {
      exit_code: 1,
      stdout: "apply 1.sql\n",
      stderr: "instep: apply 1.sql changed nothing: the command exited with 3\n",
    }

    write_script("1", exiting(2))
    expect run_command("sync --rolled-back 3 db").exit_code == 4
    expect run_command("sync --rolled-back {each(0, 137)} db").exit_code == 2
    expect history() == "exit 3, exit 2"
  })
}

test "a step that a crash interrupts is uncertain until the user resolves it" {
  with_tool(() => {
    write_script("1", making("a1"))
    has_run = each(false, true)
    _ = start_command("sync db")
    wait(if has_run { 2s } else { 1s })
    if each(false, true) { power_loss() } else { kill() }

    for command in ["sync db", "status"] {
      expect run_command(command).stdout.starts_with("uncertain: apply 1.sql: it was interrupted\n")
    }

    expect history() == if has_run { "make a1" } else { "" }
    expect run_command("resolve 2.sql applied").stderr == "instep: 2.sql isn't uncertain\n"
    expect run_command("resolve 1.sql {if has_run { "applied" } else { "undone" }}").exit_code == 0
    expect run_command("resolve 1.sql undone").exit_code == 1
    expect run_command("sync db").exit_code == 0
    expect history() == "make a1"
  })
}

test "a step can't be resolved while it's running" {
  with_tool(() => {
    for name in 0..4 { write_script("{name}", making("a{name}")) }
    syncing = start_command("sync db")
    wait(1s)
    expect run_command("resolve 0.sql undone").stderr.contains("steps are running")
    expect syncing.wait_for_exit(1m) == 0
  })
}

test "a watcher goes on once an uncertain step is resolved" {
  with_tool(() => {
    write_script("1", exiting(1))
    _ = start_command("watch db")
    wait(5s)
    write_script("1", making("a1"))
    wait(20s)
    expect history() == "exit 1"
    expect run_command("resolve 1.sql undone").exit_code == 0
    wait(5s)
    expect history() == "exit 1, make a1"
  })
}

test "whatever fails during a switch of tasks, no step is repeated or lost" {
  set_time_limit(120s)
  with_tool(() => {
    write_script("1", making("a1"))
    write_script("2", making("a2"))
    expect run_command("sync db").exit_code == 0

    write_script("1", making("a3"))
    _ = simulate(() => run_command("sync db"))
    _ = run_command("sync db")
    resolve_truthfully()
    expect run_command("sync db").exit_code == 0
    expect history() == "make a1, make a2, drop a2, drop a1, make a3, make a2"
  })
}
