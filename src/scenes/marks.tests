// An applied script's undo gains the folder's mark, and keeps it.
import sim
import server/scenarios {
  CommandResult, power_loss, remove_file, run_command, start_command, wait, write_file,
}
import /src/main { Database, FakeDatabase, history, with_tool }
import ./helpers/script_files { Round, ScriptFile, creating, making, replace_folder, write_script }
import ./helpers/user { approval_in, ask_first, sync_until_paused }

with scenarios, Database = FakeDatabase {}

test "marking an applied script's undo as losing data doesn't run that undo unasked" {
  with_tool(() => {
    write_script("1", making("a1"))
    write_script("2", making("b1"))
    expect run_command("sync db").exit_code == 0

    // The script is edited or renamed at the same time. Its mark holds up no other script.
    (name, change) = each(("1", "a2"), ("01", "a1"))
    for gone in ["1", "2"] { remove_file("migrations/{gone}.sql") }
    write_script(name, making(change).marked(:down))
    status = run_command("status").stdout
    approve = sync_until_paused()
    expect history() == "make a1, make b1, drop b1"
    code = approve.trim_prefix("approve ")
    expect status.contains("planned: undo 2.sql\nplanned: undo 1.sql (loses data, code {code})\n")

    expect run_command(approve).exit_code == 0
    expect run_command("sync db").exit_code == 0
    expect history() == "make a1, make b1, drop b1, drop a1, make {change}"
  })
}

test "a new mark costs no data, even if its file then vanishes" {
  with_tool(() => {
    write_script("1", making("a1"))
    write_script("2", making("a2"))
    expect run_command("sync db").exit_code == 0

    write_script("1", making("a1").marked(:down))
    expect run_command("sync db") == CommandResult { stdout: "in step: 2 scripts applied\n" }
    power_loss()

    for gone in ["1", "2"] { remove_file("migrations/{gone}.sql") }
    _ = sync_until_paused()
    expect history() == "make a1, make a2, drop a2"
  })
}

test "a mark that came later has the pause, the code and the saved script of one that was there" {
  with_tool(() => {
    users = creating("users", "id")
    posts = ScriptFile { ..creating("posts", "id, user_id"), tables: "posts, users" }
    tags = creating("tags", "id")
    in_step = CommandResult { stdout: "in step: 3 scripts applied\n" }
    paused = CommandResult {
      exit_code: 3,
      stdout: """
        paused: undo 3_tags.sql loses data
          | DROP TABLE tags;
          To go on, run: instep approve ce215654

        """,
    }

    write_script("1_users", users)
    write_script("2_posts", posts)
    write_script("3_tags", tags)
    expect run_command("sync --settle 0s cat").stdout == """
      apply 1_users.sql
      CREATE TABLE users (id);
      apply 2_posts.sql
      CREATE TABLE posts (id, user_id);
      apply 3_tags.sql
      CREATE TABLE tags (id);
      in step: 3 scripts applied

      """

    write_script("1_users", users.marked(:down))
    write_script("2_posts", posts.marked(:up))
    expect run_command("sync --settle 0s cat") == in_step

    write_script("3_tags", creating("tags", "id, name").marked(:down))
    expect run_command("sync --settle 0s cat") == paused

    write_script("1_notes", creating("notes", "id"), "other")
    expect run_command("--scripts other sync --settle 0s cat") == paused

    write_script("1_users", users)
    write_script("3_tags", tags)
    expect run_command("sync --settle 0s cat") == in_step
    expect run_command("--scripts other status").stdout == """
      applied: 1_users.sql
      applied: 2_posts.sql
      applied: 3_tags.sql
      planned: undo 3_tags.sql (loses data, code ce215654)
      planned: undo 2_posts.sql
      planned: undo 1_users.sql (loses data, code 08eb7927)
      planned: apply 1_notes.sql

      """
    expect run_command("show 1_users.sql") == CommandResult { stdout: users.marked(:down).text() }
  })
}

test "a watcher saves a new mark, and status doesn't" {
  with_tool(() => {
    write_script("1", making("a1"))
    expect run_command("sync db").exit_code == 0
    write_script("1", making("a1").marked(:down))
    expect run_command("status").stdout == "applied: 1.sql\n"
    expect run_command("show 1.sql").stdout == making("a1").text()

    watching = start_command("watch db")
    wait(5s)
    remove_file("migrations/1.sql")
    wait(20s)
    expect watching.stdout().contains("paused: undo 1.sql") and history() == "make a1"
  })
}

test "whatever fails, no step runs before a new mark is saved" {
  set_time_limit(120s)
  with_tool(() => {
    write_script("1", making("a1"))
    write_script("2", making("b1"))
    expect run_command("sync db").exit_code == 0

    write_script("1", making("a1").marked(:down))
    remove_file("migrations/2.sql")
    _ = simulate(() => run_command("sync db"))
    power_loss()
    expect history() == "make a1, make b1"
      or run_command("show 1.sql").stdout == making("a1").marked(:down).text()
  })
}

test "new marks are saved while a plan is paused" {
  with_tool(() => {
    write_script("1", making("a1"))
    expect run_command(ask_first).exit_code == 0
    write_script("1", making("a2").marked(:down))
    _ = sync_until_paused(ask_first)
    expect run_command("show 1.sql").stdout == making("a1").marked(:down).text()
  })
}

test "whatever happens to the files, a mark guards its undo from then on, and causes no step" (
  rounds: [Round; 5],
) {
  set_time_limit(120s)
  with_tool(() => {
    write_file("migrations/README", "")
    var saved = Map<Text, ScriptFile>()
    for round in rounds {
      files = replace_folder(round.files)
      for name, file in files {
        for applied in saved.keys() {
          is_covered = applied == name or saved[applied].down == file.down
          if is_covered and file.is_down_marked { saved[applied].is_down_marked = true }
        }
      }

      is_unchanged =
        files.size == saved.size and files.all((name, file) => saved.get(name)?.up == file.up)
      var approved = ""
      loop {
        synced = run_command("sync db")
        if is_unchanged { expect synced.stdout.starts_with("in step") }
        for line in synced.stdout.lines() {
          if line.strip_prefix("undo ") is some(name) {
            expect saved.swap_remove(name)?.is_down_marked == false or line == approved
          } else if line.strip_prefix("apply ") is some(name) {
            saved[name] = files[name]
          }
        }

        if synced.exit_code == 0 or not round.approves { break }
        approved = run_command(approval_in(synced.stdout)).stdout.trim().trim_prefix("approved: ")
      }

      for name, model in saved { expect run_command("show {name}").stdout == model.text() }
    }
  })
}
