// These tests run the real main on a simulated machine.
import server/scenarios { CommandResult, run_command, write_file }

with scenarios

fn with_tool(scene: fn()) { scenarios.run(main, autostart: false, scene) }

test "scripts are listed in order, and other files are left out" {
  with_tool(() => {
    for name in [
      "10_b.sql", "11_c.SQL", "9_a.sql", "09_a.sql", ".#9_a.sql", "9_a.sql~", "old/1.sql",
    ] {
      write_file("migrations/{name}", "--! up\nA\n--! down\nB\n")
    }

    expect run_command("status")
      == CommandResult { stdout: "apply 09_a.sql\napply 9_a.sql\napply 10_b.sql\napply 11_c.SQL\n" }
  })
}

test "a missing folder or a malformed script is an error" {
  with_tool(() => {
    expect run_command("status")
      == CommandResult { exit_code: 1, stderr: "instep: migrations: no such file or folder\n" }

    write_file("db/1.sql", "--! up\nA\n")
    expect run_command("status --scripts db")
      == CommandResult { exit_code: 1, stderr: "instep: 1.sql: there's no `--! down` section\n" }
  })
}
