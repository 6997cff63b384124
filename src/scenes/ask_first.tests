// With --ask-first, a plan that loses data waits for one approval of it all.
import sim
import tasks
import server/scenarios {
  CommandResult, main_host, power_loss, read_file, remove_file, run_command, start_command, wait,
  write_file,
}
import /src/main { Database, FakeDatabase, history, with_tool }
import ./helpers/modes { copies, mode_of }
import ./helpers/script_files {
  Round, ScriptFile, creating, exiting, making, replace_folder, write_script,
}
import ./helpers/user {
  after_plan, approval_in, ask_first, before_plan, edit_beneath_a_dependent, resolve_truthfully,
  sync_until_paused,
}

with scenarios, Database = FakeDatabase {}

// "planned: undo 1.sql (edited)" gives "undo 1.sql".
fn titles_in(listed: Str) -> List<Text> {
  listed.lines().filter_map(line => copy (try line.strip_prefix("planned: ")).cut_text(" (").0)
}

test "a plan is shown whole, is asked for again when it grows, and then runs on one approval" {
  with_tool(() => {
    users = creating("users", "id").marked(:down)
    edited_users = creating("users", "id, name").marked(:down)
    posts = ScriptFile {
      ..creating("posts", "id, user_id").marked(:down),
      tables: "posts, users",
      down: "DELETE FROM posts;\nDROP TABLE posts;",
    }

    tags = creating("tags", "id")
    label = ScriptFile {
      tables: "tags",
      up: "ALTER TABLE tags ADD label;",
      down: "ALTER TABLE tags DROP label;",
    }

    view = ScriptFile {
      tables: "posts, users",
      up: "CREATE VIEW feed AS SELECT * FROM users, posts;",
      down: "DROP VIEW feed;",
    }

    index = ScriptFile {
      tables: "tags",
      up: "CREATE INDEX by_id ON tags (id);",
      down: "DROP INDEX by_id;",
    }

    for folder in ["migrations", "other"] {
      write_script("2_posts", posts, folder)
      write_script("3_tags", tags, folder)
      write_script("6_index", index, folder)
    }

    write_script("1_users", users)
    write_script("5_view", view)
    expect run_command("sync --ask-first --settle 0s cat") == CommandResult {
      stdout: """
        apply 1_users.sql
        CREATE TABLE users (id);
        apply 2_posts.sql
        CREATE TABLE posts (id, user_id);
        apply 3_tags.sql
        CREATE TABLE tags (id);
        apply 5_view.sql
        CREATE VIEW feed AS SELECT * FROM users, posts;
        apply 6_index.sql
        CREATE INDEX by_id ON tags (id);
        in step: 5 scripts applied

        """,
    }

    write_script("1_users", edited_users)
    expect run_command("sync --ask-first --settle 0s cat") == CommandResult {
      exit_code: 3,
      stdout: """
        planned: undo 5_view.sql (depends on 1_users.sql)
        planned: undo 2_posts.sql (depends on 1_users.sql, loses data)
          | DELETE FROM posts;
          | DROP TABLE posts;
        planned: undo 1_users.sql (edited, loses data)
          | DROP TABLE users;
        planned: apply 1_users.sql (edited)
        planned: apply 2_posts.sql (again)
        planned: apply 5_view.sql (again)
        paused: 6 steps, 2 losing data
          To go on, run: instep approve 3c2f45e7

        """,
    }

    expect run_command("approve 3c2f45e7") == CommandResult { stdout: "approved: 6 steps\n" }
    write_script("4_label", label)
    expect run_command("sync --ask-first --settle 0s cat") == CommandResult {
      exit_code: 3,
      stdout: """
        planned: undo 6_index.sql (must follow 4_label.sql)
        planned: undo 5_view.sql (depends on 1_users.sql)
        planned: undo 2_posts.sql (depends on 1_users.sql, loses data)
          | DELETE FROM posts;
          | DROP TABLE posts;
        planned: undo 1_users.sql (edited, loses data)
          | DROP TABLE users;
        planned: apply 1_users.sql (edited)
        planned: apply 2_posts.sql (again)
        planned: apply 4_label.sql (new)
        planned: apply 5_view.sql (again)
        planned: apply 6_index.sql (again)
        paused: 9 steps, 2 losing data
          To go on, run: instep approve 5dd566ab

        """,
    }

    expect run_command("approve 5dd566ab") == CommandResult { stdout: "approved: 9 steps\n" }
    expect run_command("sync --settle 0s cat") == CommandResult {
      stdout: """
        undo 6_index.sql
        DROP INDEX by_id;
        undo 5_view.sql
        DROP VIEW feed;
        undo 2_posts.sql
        DELETE FROM posts;
        DROP TABLE posts;
        undo 1_users.sql
        DROP TABLE users;
        apply 1_users.sql
        CREATE TABLE users (id, name);
        apply 2_posts.sql
        CREATE TABLE posts (id, user_id);
        apply 4_label.sql
        ALTER TABLE tags ADD label;
        apply 5_view.sql
        CREATE VIEW feed AS SELECT * FROM users, posts;
        apply 6_index.sql
        CREATE INDEX by_id ON tags (id);
        in step: 6 scripts applied

        """,
    }

    expect run_command("plan") == CommandResult { stdout: "nothing to do\n" }

    write_script("1_users", edited_users, "other")
    write_script("4_label", label.marked(:down), "other")
    wipe = ScriptFile { tables: "tags", up: "DELETE FROM tags;", down: "-- nothing" }
    write_script("3_wipe", wipe.marked(:up), "other")
    expect run_command("--scripts other plan") == CommandResult {
      exit_code: 3,
      stdout: """
        planned: undo 6_index.sql (depends on 4_label.sql)
        planned: undo 5_view.sql (vanished)
        planned: undo 4_label.sql (must follow 3_wipe.sql, loses data)
          | ALTER TABLE tags DROP label;
        planned: apply 3_wipe.sql (new, loses data)
          | DELETE FROM tags;
        planned: apply 4_label.sql (again)
        planned: apply 6_index.sql (again)

        """,
    }
  })
}

test "a plan of one step has its own code, and its pause names the state folder" {
  with_tool(() => {
    write_script("1", making("a1").marked(:up))
    expect run_command("--state other sync --ask-first db").stdout == """
      planned: apply 1.sql (new, loses data)
        | make a1
      paused: 1 step, 1 losing data
        To go on, run: instep --state=other approve da299d80

      """
    expect run_command("--state other approve 6dedd6cf") == CommandResult {
      exit_code: 1,
      stderr: "instep: no step with the code 6dedd6cf is waiting for approval\n",
    }

    expect run_command("--state other approve da299d80").stdout == "approved: 1 step\n"
    expect run_command("--state other sync --ask-first db").exit_code == 0
    expect history() == "make a1"
  })
}

test "a plan's approval lapses for good if anything else is planned, or nothing can be" {
  with_tool(() => {
    edit_beneath_a_dependent()
    approve = sync_until_paused(ask_first)
    expect run_command(approve).exit_code == 0

    (command, exit_code) = match each(
      "edited",
      "marked",
      "added",
      "reverted",
      "malformed",
      "gone",
    ) {
      "edited" => {
        write_script("1", making("a4"))
        (ask_first, 3)
      }
      "marked" => {
        write_script("1", making("a3").marked(:down))
        (ask_first, 3)
      }
      "added" => {
        write_script("3", making("b1"))
        (ask_first, 3)
      }
      "reverted" => {
        write_script("1", making("a1"))
        (each(ask_first, "sync db"), 0)
      }
      "malformed" => {
        write_file("migrations/1.sql", "malformed")
        (each(ask_first, "sync db"), 1)
      }
      else => ("--scripts missing sync db", 1)
    }

    expect run_command(command).exit_code == exit_code
    expect run_command(approve).exit_code == 1

    write_script("1", making("a3"))
    if read_file("migrations/3.sql") is not none { remove_file("migrations/3.sql") }
    expect sync_until_paused(ask_first) == approve and history() == before_plan
  })
}

test "a plan's approval lapses if a record is damaged, though a step's doesn't" {
  with_tool(() => {
    write_script("1", making("a1").marked(:up))
    (command, exit_code, ran) = each((ask_first, 3, ""), ("sync db", 0, "make a1"))
    expect run_command(sync_until_paused(command)).exit_code == 0
    write_file(".instep/records/stray", "")
    expect run_command(command).stderr.contains("stray is damaged")
    remove_file(".instep/records/stray")
    expect run_command(command).exit_code == exit_code and history() == ran
  })
}

test "a long plan is shown whole, and its approval lapses if the .gitignore is damaged" {
  with_tool(() => {
    deletes = List<Text>.filled_by(25, at => "DELETE FROM t{at + 1};")
    quoted = deletes.map(line => "  | {line}\n").join("")
    write_script("1", ScriptFile { up: deletes.join("\n"), down: "true" }.marked(:up))
    var listed = "planned: apply 1.sql (new, loses data)\n{quoted}"
    for name in 2..=66 {
      write_script("{name}", ScriptFile { up: "true", down: "true" })
      listed.add("planned: apply {name}.sql (new)\n")
    }

    expect run_command("sync --settle 0s --ask-first cat") == CommandResult {
      exit_code: 3,
      stdout: "{listed}paused: 66 steps, 1 losing data\n  To go on, run: instep approve ddd16a91\n",
    }

    expect run_command("approve ddd16a91") == CommandResult { stdout: "approved: 66 steps\n" }

    write_file(".instep/records/.gitignore", "*.log\n")
    refused = run_command("sync --settle 0s cat")
    expect refused.exit_code == 1 and refused.stdout == "" and refused.stderr.contains("damaged")

    write_file(".instep/records/.gitignore", "*\n")
    expect run_command("sync --settle 0s cat") == CommandResult {
      exit_code: 3,
      stdout: "paused: apply 1.sql loses data\n{quoted}  To go on, run: instep approve 51108863\n",
    }
  })
}

test "without the option, a plan that's unapproved or has changed runs up to its step's pause" {
  with_tool(() => {
    edit_beneath_a_dependent()
    approve = sync_until_paused(ask_first)
    if each(false, true) {
      expect run_command(approve).exit_code == 0
      write_script("3", making("b1"))
    }

    expect run_command("sync db").stdout.starts_with("undo 2.sql\npaused: undo 1.sql loses data\n")
    expect run_command(approve).exit_code == 1 and history() == "{before_plan}, drop a2"
  })
}

test "a step's approval lapses under --ask-first, even if that step is the whole plan" {
  with_tool(() => {
    write_script("1", making("a1").marked(:up))
    approve = sync_until_paused()
    expect run_command(approve).exit_code == 0
    expect sync_until_paused(ask_first) != approve
    expect sync_until_paused() == approve and history() == ""
  })
}

test "a watcher runs a plan once it's approved, and ends its pause if the user switches back" {
  with_tool(() => {
    edit_beneath_a_dependent()
    watching = start_command("watch --ask-first db")
    wait(20s)
    approve = approval_in(watching.stdout())
    write_script("1", making("a1"))
    wait(5s)
    expect watching.stdout().ends_with("in step: 2 scripts applied\n")
    expect run_command(approve).exit_code == 1

    write_script("1", making("a3"))
    wait(20s)
    expect history() == before_plan
    expect run_command(approve).exit_code == 0
    wait(20s)
    expect history() == after_plan and watching.stdout().ends_with("in step: 2 scripts applied\n")
  })
}

test "what remains of a plan that's cut short needs a new approval, but only if it loses data" {
  with_tool(() => {
    edit_beneath_a_dependent()
    approve = sync_until_paused(ask_first)
    expect run_command(approve).exit_code == 0
    syncing = start_command(ask_first)
    is_past_the_loss = each(false, true)
    wait(if is_past_the_loss { 4s } else { 2s })
    match each("stop", "crash", "rewrite") {
      "stop" => syncing.signal(:term)
      "crash" => {
        power_loss()
        resolve_truthfully()
      }
      else => write_script("2", making("a2"))
    }

    wait(20s)
    expect run_command(approve).exit_code == 1
    if not is_past_the_loss {
      again = sync_until_paused(ask_first)
      expect history() == "{before_plan}, drop a2"
      expect run_command(again).stdout == "approved: 3 steps\n"
    }

    expect run_command(ask_first).exit_code == 0 and history() == after_plan
  })
}

test "whatever fails, one approval never starts a plan twice" {
  set_time_limit(120s)
  with_tool(() => {
    // The first step changes nothing, so the same plan is made again.
    write_script("1", exiting(3))
    write_script("2", making("a2").marked(:up))
    expect run_command(sync_until_paused(ask_first)).exit_code == 0
    _ = simulate(() => run_command("sync --ask-first --rolled-back 3 db"))
    for _ in 0..2 {
      _ = run_command("resolve 1.sql undone")
      _ = run_command("sync --ask-first --rolled-back 3 db")
    }

    expect Database.history.size <= 1
  })
}

test "whatever fails, nothing of an unapproved plan runs, and its pause is private" {
  set_time_limit(120s)
  with_tool(() => {
    main_host().edit_disk(disk => { disk.default_umask = 0 })
    edit_beneath_a_dependent()
    _ = simulate(() => run_command(ask_first))
    _ = sync_until_paused(ask_first)
    expect history() == before_plan and copies().all(path => mode_of(path) == 0o600)
  })
}

test "commands at the same time run an approved plan once" {
  set_time_limit(120s)
  with_tool(() => {
    edit_beneath_a_dependent()
    approve = sync_until_paused(ask_first)
    commands = [approve, ask_first, "plan", approve, ask_first]
    results = simulate(only: [], () => tasks.map(commands, command => run_command(command)))
    expect results[0].exit_code == 0 or results[3].exit_code == 0
    expect run_command(ask_first).exit_code == 0 and history() == after_plan
  })
}

test "whatever happens to the files, --ask-first runs just what was listed, and asks if it's lossy" (
  rounds: [Round; 4],
) {
  set_time_limit(120s)
  with_tool(() => {
    write_file("migrations/README", "")
    for round in rounds {
      _ = replace_folder(round.files)
      listed = run_command("plan")
      if listed.stdout.contains("loses data") {
        (ran, paused) = (history(), run_command(ask_first))
        expect (listed.exit_code, paused.exit_code) == (3, 3) and history() == ran
        expect paused.stdout.starts_with("{listed.stdout}paused: ")
        if not round.approves { continue }
        expect run_command(approval_in(paused.stdout)).exit_code == 0
      }

      synced = run_command(ask_first)
      steps = synced.stdout.lines().filter(line => not line.starts_with("in step"))
      expect synced.exit_code == 0 and steps.join("\n") == titles_in(listed.stdout).join("\n")
    }
  })
}
