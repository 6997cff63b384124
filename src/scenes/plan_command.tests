// `plan` lists the steps, and changes nothing.
import server/scenarios { CommandResult, main_host, remove_file, run_command, write_file }
import /src/main { Database, FakeDatabase, history, with_tool }
import ./helpers/modes { mode_of, set_mode }
import ./helpers/script_files { exiting, making, write_script }
import ./helpers/user { sync_until_paused }

with scenarios, Database = FakeDatabase {}

fn expect_plan_to_change_nothing() {
  before = main_host().edit_disk(disk => (copy disk.files, copy disk.folders))
  ran = history()
  _ = run_command("plan")
  expect main_host().edit_disk(disk => (copy disk.files, copy disk.folders)) == before
  expect history() == ran
}

test "plan gives each step its reason, and shows the instructions that lose data" {
  with_tool(() => {
    write_script("1", making("a1").marked(:down))
    write_script("2", making("a2"))
    expect run_command("plan")
      == CommandResult { stdout: "planned: apply 1.sql (new)\nplanned: apply 2.sql (new)\n" }
    expect run_command("sync db").exit_code == 0

    write_script("2", making("a2").marked(:up))
    expect run_command("plan") == CommandResult { stdout: "nothing to do\n" }

    write_script("1", making("a3"))
    write_script("2", making("a2"))
    expect run_command("plan") == CommandResult {
      exit_code: 3,
      stdout: """
        planned: undo 2.sql (depends on 1.sql)
        planned: undo 1.sql (edited, loses data)
          | drop a1
        planned: apply 1.sql (edited)
        planned: apply 2.sql (again)

        """,
    }
  })
}

test "plan shows a mark that has yet to be saved" {
  with_tool(() => {
    write_script("1", making("a1"))
    expect run_command("sync db").exit_code == 0
    remove_file("migrations/1.sql")
    write_script("2", making("a1").marked(:down))
    expect run_command("plan") == CommandResult {
      exit_code: 3,
      stdout: "planned: undo 1.sql (vanished, loses data)\n  | drop a1\nplanned: apply 2.sql (new)\n",
    }
  })
}

test "plan reports an error as status does, and an uncertain step as sync does" {
  with_tool(() => {
    expect run_command("plan").exit_code == 1 and run_command("plan") == run_command("status")
    write_script("1", making("a1"))
    write_script("2", exiting(7))
    expect run_command("--state other sync db").exit_code == 4

    write_file("migrations/3.sql", "malformed")
    expect run_command("plan").exit_code == 1 and run_command("plan") == run_command("status")
    listed = run_command("--state other plan")
    expect listed.exit_code == 4 and listed == run_command("--state other sync db")
  })
}

test "plan makes no state folder, saves no mark, spends no approval and mends no mode" {
  with_tool(() => {
    write_script("1", making("a1"))
    write_script("2", making("b1").marked(:up))
    expect_plan_to_change_nothing()

    expect run_command(sync_until_paused()).exit_code == 0
    write_script("1", making("a1").marked(:down))
    set_mode(".instep/records/000001.json", 0o644)
    expect_plan_to_change_nothing()
    expect mode_of(".instep/records/000001.json") == 0o644
  })
}
