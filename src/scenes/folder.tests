// Which files are scripts, their order, and what a bad one holds up.
import server/scenarios { CommandResult, read_file, run_command, write_file }
import /src/main { Database, FakeDatabase, history, with_tool }
import ./helpers/script_files { ScriptFile, making, write_script }
import ./helpers/user { sync_until_paused }

with scenarios, Database = FakeDatabase {}

test "scripts are listed in order, and other files are left out" {
  with_tool(() => {
    for name in ["10.sql", "11.SQL", "9.sql", "09.sql", ".#9.sql", "9.sql~", "old/1.sql"] {
      write_file("migrations/{name}", making("a1").text())
    }

    expect run_command("status").stdout.replace("planned: apply ", "")
      == "09.sql\n9.sql\n10.sql\n11.SQL\n"
  })
}

test "a version comes before those that extend it" {
  with_tool(() => {
    names = [
      "1", "1.1", "1.1_b", "2_a", "V1_1__z", "V1__a", "V1.0__a", "V1.2__a", "V1.02__b", "V1.2.1__a",
      "V1.10__a", "V2__a",
    ]

    for name in names {
      write_script(name, ScriptFile { up: "-- nothing", down: "-- nothing" })
    }

    expect run_command("status")
      == CommandResult { stdout: names.map(name => "planned: apply {name}.sql\n").join("") }
  })
}

test "scripts that went in with a later version first are redone, with the usual pauses" {
  with_tool(() => {
    write_script("V1.1__b", making("a2").marked(:down))
    expect run_command("sync db").exit_code == 0

    // The record of an earlier instep, which applied V1 afterward.
    expect Database.execute("make a1") == 0
    write_script("V1__a", making("a1"))
    first = read_file(".instep/records/000001.json") else panic("it was applied")
    write_file(
      ".instep/records/000002.json",
      first.replace("V1.1__b", "V1__a").replace("a2", "a1").replace("true", "false"),
    )

    expect run_command(sync_until_paused()).stdout == "approved: undo V1.1__b.sql\n"
    expect run_command("sync db").exit_code == 0
    expect history() == "make a2, make a1, drop a1, drop a2, make a1, make a2"
  })
}

test "a missing folder or a malformed script is an error" {
  with_tool(() => {
    expect run_command("status")
      == CommandResult { exit_code: 1, stderr: "instep: migrations: no such file or folder\n" }

    write_file("db/1.sql", "--! up\nA\n")
    expect run_command("status --scripts db")
      == CommandResult { exit_code: 1, stderr: "instep: 1.sql: there's no `--! down` section\n" }
  })
}

test "status lists what's applied before it reports a malformed script" {
  with_tool(() => {
    write_script("1", making("a1"))
    expect run_command("sync db").exit_code == 0
    write_file("migrations/2.sql", "")
    expect run_command("status") == CommandResult {
      exit_code: 1,
      stdout: "applied: 1.sql\n",
      stderr: "instep: 2.sql: there's no `--! up` section\n",
    }
  })
}

test "nothing is undone while a script is malformed, or the folder is missing" {
  with_tool(() => {
    write_script("1", making("a1"))
    expect run_command("sync db").exit_code == 0
    expect run_command("--scripts elsewhere sync db").exit_code == 1
    write_file("migrations/1.sql", "--! up\nmake a")
    expect run_command("sync db").exit_code == 1
    expect history() == "make a1"
  })
}

test "nothing runs while a merge conflict has long markers, though short ones may be SQL" {
  with_tool(() => {
    write_script("1", ScriptFile { up: "CREATE TABLE s (a);", down: "DROP TABLE s;" })
    conflict = """
      <<<<<<<<<< HEAD
      DROP TABLE IF EXISTS t;
      ==========
      DROP TABLE main.t;
      >>>>>>>>>> theirs
      """
    write_script("2", ScriptFile { up: "CREATE TABLE t (a);", down: conflict })
    expect run_command("sync --settle 0s cat") == CommandResult {
      exit_code: 1,
      stderr: "instep: 2.sql:4: there's an unresolved merge conflict\n",
    }

    up = "SELECT 1\n<< 4;\nSELECT '\n<<<<<< six\n', '<<<<<<<<<< inside a line';"
    write_script("2", ScriptFile { up, down: "-- nothing" })
    expect run_command("sync --settle 0s cat") == CommandResult {
      stdout: "apply 1.sql\nCREATE TABLE s (a);\napply 2.sql\n{up}\nin step: 2 scripts applied\n",
    }
  })
}

test "a script isn't undone beneath one that names its table in a way that can't be read" {
  with_tool(() => {
    write_script("1", making("a1"))
    expect run_command("sync db").exit_code == 0
    declared = each("b, a.", "(b, a)", "a(id)", "public.*")
    write_script("2", ScriptFile { ..making("a2"), tables: declared })
    expect run_command("sync db").stderr.starts_with("instep: 2.sql:1: expected only the names")
    write_script("1", making("a3"))
    expect run_command("sync db").exit_code == 1 and history() == "make a1"
  })
}
