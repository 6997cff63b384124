// Scripts are undone with their saved originals, after their dependents.
import server/scenarios { CommandResult, read_file, remove_file, run_command, write_file }
import /src/main { Database, FakeDatabase, history, with_tool }
import ./helpers/script_files { ScriptFile, making, write_script }

with scenarios, Database = FakeDatabase {}

test "edited and vanished scripts are undone with their originals, and others are spared" {
  with_tool(() => {
    for name, change in ["a1", "b1", "a2", "c1"] { write_script("{name}", making(change)) }
    expect run_command("sync db").exit_code == 0

    write_script("0", making("a9"))
    remove_file("migrations/3.sql")
    expect run_command("status").stdout == """
      applied: 0.sql
      applied: 1.sql
      applied: 2.sql
      applied: 3.sql
      planned: undo 3.sql
      planned: undo 2.sql
      planned: undo 0.sql
      planned: apply 0.sql
      planned: apply 2.sql

      """
    expect run_command("sync db").exit_code == 0
    expect run_command("sync db") == CommandResult { stdout: "in step: 3 scripts applied\n" }
    expect history()
      == "make a1, make b1, make a2, make c1, drop c1, drop a2, drop a1, make a9, make a2"
  })
}

test "the saved original can be shown after its file is gone" {
  with_tool(() => {
    write_script("1", making("a1"))
    expect run_command("sync db").exit_code == 0
    remove_file("migrations/1.sql")
    expect run_command("show 1.sql").stdout == "--! tables a\n--! up\nmake a1\n--! down\ndrop a1\n"
    expect run_command("show 2.sql")
      == CommandResult { exit_code: 1, stderr: "instep: 2.sql isn't applied\n" }
  })
}

test "saved undo instructions that are wrong can be got past by hand" {
  with_tool(() => {
    write_script("1", ScriptFile { up: "make a1", down: "exit 3" })
    expect run_command("sync --rolled-back 3 db").exit_code == 0
    write_script("1", making("a1"))
    expect run_command("sync --rolled-back 3 db").exit_code == 4

    expect Database.execute("drop a1") == 0
    expect run_command("resolve 1.sql undone").exit_code == 0
    expect run_command("sync --rolled-back 3 db").exit_code == 0
    expect history() == "make a1, exit 3, drop a1, make a1"
  })
}

test "nothing runs if a backup that's copied over the state leaves a script in it twice" {
  with_tool(() => {
    write_script("2", making("a1"))
    expect run_command("sync db").exit_code == 0
    backup = read_file(".instep/records/000001.json") else panic("it was applied")
    write_script("1", making("a0"))
    expect run_command("sync db").exit_code == 0

    write_file(".instep/records/000001.json", backup)
    remove_file("migrations/1.sql")
    refused = run_command("sync db")
    expect refused.exit_code == 1 and refused.stderr.contains("2.sql is recorded twice")
    expect history() == "make a1, drop a1, make a0, make a1"
  })
}
