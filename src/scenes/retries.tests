// With --retries, a step that was rolled back is run again.
import exec
import sim
import unix
import server/scenarios {
  CommandResult, kill, power_loss, remove_file, run_command, start_command, wait,
}
import /src/main { Database, FakeDatabase, history, with_tool }
import ./helpers/script_files { creating, making, write_script }
import ./helpers/user {
  ask_first, edit_beneath_a_dependent, resolve_truthfully, retrying, sync_until_paused,
}

with scenarios, Database = FakeDatabase {}

const users_try = "apply 1_users.sql\nCREATE TABLE users (id INT);\n"
const posts_try = "apply 2_posts.sql\nCREATE TABLE posts (id INT);\n"
const posts_undo_try = "undo 2_posts.sql\nDROP TABLE posts;\n"

type Try = works | rolls_back | breaks
type FewRetries = Int where 0 <= it <= 3

fn sync_with_retries(retries: Int, codes: List<u8>) -> CommandResult {
  Database.codes = codes
  run_command("sync --settle 0s --rolled-back 1 --retries {retries} cat")
}

fn retry_line(retry: Int, retries: Int) -> Text {
  "retry {retry} of {retries}: the command exited with 1\n"
}

// Leaves one step to be run, and returns its title and its instructions.
fn plan_either_direction() -> (Text, Text) {
  write_script("1", making("a1"))
  if each(true, false) { return ("apply 1.sql", "make a1") }
  expect run_command("sync db").exit_code == 0
  remove_file("migrations/1.sql")
  Database.history.clear()
  ("undo 1.sql", "drop a1")
}

// Checks that the step is as one try that was rolled back leaves it.
fn expect_given_up(step: Str) {
  status = run_command("status").stdout
  expect if step.starts_with("apply") {
    status.starts_with("planned: {step}\n")
  } else {
    status.starts_with("uncertain: {step}: the command exited with 1\n")
  }
}

test "a step that was rolled back is retried until it succeeds" {
  with_tool(() => {
    write_script("1_users", creating("users", "id INT"))
    expect sync_with_retries(3, [1, 1, 0]) == CommandResult {
      stdout: """
        apply 1_users.sql
        CREATE TABLE users (id INT);
        retry 1 of 3: the command exited with 1
        apply 1_users.sql
        CREATE TABLE users (id INT);
        retry 2 of 3: the command exited with 1
        apply 1_users.sql
        CREATE TABLE users (id INT);
        in step: 1 script applied

        """,
    }
  })
}

test "each apply and undo has its own retries, and ends as its last try did" {
  with_tool(() => {
    write_script("1_users", creating("users", "id INT"))
    write_script("2_posts", creating("posts", "id INT"))
    expect sync_with_retries(2, [1, 1, 1, 0]) == CommandResult {
      exit_code: 1,
      stdout: users_try + retry_line(1, 2) + users_try + retry_line(2, 2) + users_try,
      stderr: "instep: apply 1_users.sql changed nothing: the command exited with 1\n",
    }

    expect sync_with_retries(1, [1, 0, 1, 0]) == CommandResult {
      stdout: users_try
        + retry_line(1, 1)
        + users_try
        + posts_try
        + retry_line(1, 1)
        + posts_try
        + "in step: 2 scripts applied\n",
    }

    write_script("2_posts", creating("posts", "id INT, title TEXT"))
    expect sync_with_retries(100, [1, 0, 0]) == CommandResult {
      stdout: posts_undo_try + retry_line(1, 100) + posts_undo_try + """
        apply 2_posts.sql
        CREATE TABLE posts (id INT, title TEXT);
        in step: 2 scripts applied

        """,
    }

    write_script("2_posts", creating("posts", "id INT"))
    expect sync_with_retries(1, [1, 1, 0]) == CommandResult {
      exit_code: 4,
      stdout: posts_undo_try + retry_line(1, 1) + posts_undo_try + """
        uncertain: undo 2_posts.sql: the command exited with 1
          Look at the database, and finish or reverse the step by hand if it's half done.
          For its instructions, run: instep show 2_posts.sql
          If the database has the script's changes, run: instep resolve 2_posts.sql applied
          If it has none of them, run: instep resolve 2_posts.sql undone

        """,
    }
  })
}

test "there's no retry with 0, of a command that can't be started, or with a bad number" {
  with_tool(() => {
    write_script("1_users", creating("users", "id INT"))
    write_script("2_posts", creating("posts", "id INT"))
    expect sync_with_retries(0, [0, 1, 0]) == CommandResult {
      exit_code: 1,
      stdout: users_try + posts_try,
      stderr: "instep: apply 2_posts.sql changed nothing: the command exited with 1\n",
    }

    Exec.only_scripts = true
    missing = run_command("sync --settle 0s --rolled-back 1 --retries 3 ./no-such-program")
    expect missing.exit_code == 1 and missing.stdout == "apply 2_posts.sql\n"
    expect missing.stderr.contains("changed nothing: can't run ./no-such-program")

    for number in ["101", "-1", "1.5", "1s", "many"] {
      refused = run_command("{each("sync", "watch")} --rolled-back 1 --retries {number} cat")
      expect refused.exit_code == 2 and refused.stdout == "" and refused.stderr.contains("retries")
    }
  })
}

test "a retry comes a second after the failure, and no wait follows the last try" {
  sim.set_max_delay(0ms)
  with_tool(() => {
    write_script("1", making("a1"))
    Database.codes = [1, 1, 1]
    syncing = start_command("sync {retrying}")
    wait(2900ms)
    expect syncing.stdout() == "apply 1.sql\n{retry_line(1, 2)}"
    wait(200ms)
    expect syncing.stdout() == "apply 1.sql\n{retry_line(1, 2)}apply 1.sql\n"
    expect syncing.wait_for_exit(5100ms) == 1 and Database.history.size == 3
  })
}

test "a try that may be half done isn't repeated, even after one that was rolled back" {
  with_tool(() => {
    (step, instructions) = plan_either_direction()
    (options, rolled_back, last) =
      each(("--retries 2 db", 0, 1), (retrying, 0, 2), (retrying, 1, 137))
    Database.codes = List.filled(rolled_back, u8(1)) + [u8(last)]
    for _ in 0..2 {
      synced = run_command("sync {options}")
      expect synced.exit_code == 4
      expect synced.stdout.contains("uncertain: {step}: the command exited with {last}\n")
    }

    expect Database.history == List.filled(rolled_back + 1, "{instructions} failed")
  })
}

test "a step that loses data isn't retried on the approval that it has used" {
  with_tool(() => {
    write_script("1", making("a1").marked(:up).marked(:down))
    expect run_command(sync_until_paused()).exit_code == 0
    Database.codes = [1]
    failed = run_command("sync {retrying}")
    expect failed.exit_code == 1 and failed.stdout == "apply 1.sql\n"

    // The harmless steps that follow one are retried.
    write_script("2", making("b1"))
    expect run_command(sync_until_paused("sync {retrying}")).exit_code == 0
    Database.codes = [0, 1]
    expect run_command("sync {retrying}").exit_code == 0

    remove_file("migrations/1.sql")
    expect run_command(sync_until_paused()).exit_code == 0
    Database.codes = [1]
    expect run_command("sync {retrying}").stdout.starts_with("undo 1.sql\nuncertain: ")
    expect history() == "make a1 failed, make a1, make b1 failed, make b1, drop a1 failed"
  })
}

test "the steps of an approved plan run once each, but a harmless plan's are retried" {
  with_tool(() => {
    edit_beneath_a_dependent()
    expect run_command(sync_until_paused(ask_first)).exit_code == 0
    done = each(0..4)
    Database.codes = List.filled(done, u8(0)) + [1]
    failed = run_command("sync {each("--ask-first ", "")}{retrying}")
    expect failed.exit_code == if done < 2 { 4 } else { 1 }
    expect not failed.stdout.contains("retry") and Database.history.size == 2 + done + 1

    if done >= 2 {
      Database.codes = [1]
      expect run_command("sync --ask-first {retrying}").exit_code == 0
    }
  })
}

test "a signal during a try or a wait gives up, as the last try left the step" {
  sim.set_max_delay(0ms)
  with_tool(() => {
    (step, instructions) = plan_either_direction()
    Database.codes = [1]
    following = start_command("{each("watch", "sync")} {retrying}")
    is_waiting = each(false, true)
    wait(if is_waiting { 2100ms } else { 1500ms })
    (signal, exit_code) = each((unix.SignalKind.int, 130), (:term, 143), (:hup, 129))
    following.signal(signal)
    expect following.wait_for_exit(600ms) == exit_code

    expect following.stdout().contains("retry") == is_waiting
    expect if step.starts_with("apply") {
      following.stderr() == "instep: {step} changed nothing: the command exited with 1\n"
    } else {
      following.stdout().contains("uncertain: {step}: the command exited with 1\n")
    }

    expect history() == "{instructions} failed"
    expect_given_up(step)
  })
}

test "a signal during a retry lets that try finish, and leaves nothing uncertain" {
  with_tool(() => {
    (step, instructions) = plan_either_direction()
    Database.codes = [1]
    following = start_command("{each("watch", "sync")} {retrying}")
    wait(3500ms)
    expect following.stdout().ends_with("{retry_line(1, 2)}{step}\n")
    following.signal(:term)
    expect following.wait_for_exit(5s) == 143 and following.stderr() == ""
    expect history() == "{instructions} failed, {instructions}"
    expect run_command("status").stdout
      == if step.starts_with("apply") { "applied: 1.sql\n" } else { "" }
  })
}

test "a crash during a wait leaves the step as its last try did, and during a retry uncertain" {
  with_tool(() => {
    (step, _) = plan_either_direction()
    Database.codes = [1]
    _ = start_command("sync {retrying}")
    is_waiting = each(false, true)
    wait(if is_waiting { 2500ms } else { 4500ms })
    if each(false, true) { power_loss() } else { kill() }

    if is_waiting { return expect_given_up(step) }
    expect run_command("sync {retrying}").stdout
      .starts_with("uncertain: {step}: it was interrupted")
  })
}

test "a change to the folder during a try or a wait ends the retries" {
  with_tool(() => {
    (step, instructions) = plan_either_direction()
    Database.codes = [1]
    syncing = start_command("sync {retrying}")
    is_waiting = each(false, true)
    wait(if is_waiting { 2500ms } else { 1500ms })
    write_script("1", making("a1").marked(:down))
    expect syncing.wait_for_exit(1s) == if step.starts_with("apply") { 1 } else { 4 }
    expect syncing.stdout().contains("retry") == is_waiting and history() == "{instructions} failed"
    expect_given_up(step)
  })
}

test "a watcher applies a script that's mended during a wait, and not the old one" {
  with_tool(() => {
    write_script("1", making("a1"))
    Database.codes = [1]
    _ = start_command("watch {retrying}")
    wait(2500ms)
    write_script("1", making("a2"))
    wait(20s)
    expect history() == "make a1 failed, make a2"
  })
}

test "nobody can resolve an undo while it waits for its retry" {
  with_tool(() => {
    write_script("1", making("a1"))
    expect run_command("sync db").exit_code == 0
    remove_file("migrations/1.sql")
    Database.codes = [1]
    syncing = start_command("sync {retrying}")
    wait(2500ms)
    expect run_command("resolve 1.sql undone").stderr == "instep: 1.sql isn't uncertain\n"
    expect syncing.wait_for_exit(1s) == 0 and history() == "make a1, drop a1 failed, drop a1"
  })
}

test "whatever fails while steps are retried, no step is repeated or lost" {
  set_time_limit(120s)
  with_tool(() => {
    write_script("1", making("a1"))
    expect run_command("sync db").exit_code == 0

    write_script("1", making("a2"))
    Database.codes = [1, 0, 1]
    _ = simulate(() => run_command("sync {retrying}"))
    resolve_truthfully()
    expect run_command("sync {retrying}").exit_code == 0
    expect history() == "make a1, drop a1 failed, drop a1, make a2 failed, make a2"
  })
}

test "whatever the tries do, only one that's rolled back is repeated, and at most N times" (
  tries: [Try; 12],
  retries: FewRetries,
) {
  set_time_limit(120s)
  with_tool(() => {
    write_script("1", making("a1"))
    expect run_command("sync db").exit_code == 0
    write_script("1", making("a2"))
    write_script("2", making("b1"))

    Database.codes = tries.map(each => u8(Int(each)))
    var expected: List<Text> = ["make a1"], exit_code = 0
    var steps: List<Text> = ["drop a1", "make a2", "make b1"], failures = 0
    for attempt in tries {
      step = copy (steps.first() else break)
      if attempt is :works {
        expected.push(steps.remove(0))
        failures = 0
        continue
      }

      expected.push("{step} failed")
      failures += 1
      if attempt is :breaks or failures > retries {
        exit_code = if attempt is :breaks or step == "drop a1" { 4 } else { 1 }
        break
      }
    }

    expect run_command("sync --rolled-back 1 --retries {retries} db").exit_code == exit_code
    expect Database.history == expected
  })
}
