// Settling, changes during a step, and starting and stopping a watcher.
import unix
import server/scenarios { power_loss, remove_file, run_command, start_command, wait, write_file }
import /src/main { Database, FakeDatabase, history, with_tool }
import ./helpers/script_files { exiting, making, write_script }
import ./helpers/user { approval_in, resolve_truthfully }

with scenarios, Database = FakeDatabase {}

// A script's place in the folder.
type Slot = Int where 0 <= it <= 3
type Table = a | b
type WaitLength = Int where 0 <= it <= 3
type Event = write(Slot, Table) | remove(Slot) | wait(WaitLength) | crash

test "nothing runs until the folder has settled" {
  with_tool(() => {
    write_script("1", making("a0"))
    syncing = start_command("sync --settle 3s db")
    for version in 1..=5 {
      wait(2s)
      write_script("1", making("a{version}"))
    }

    wait(2900ms)
    expect syncing.stdout() == ""
    wait(300ms)
    expect syncing.stdout() == "apply 1.sql\n"
    expect syncing.wait_for_exit(1m) == 0 and history() == "make a5"
  })
}

test "a change during a step lets it finish, and replaces the rest of the plan" {
  with_tool(() => {
    write_script("1", making("a1"))
    write_script("2", making("b1"))
    syncing = start_command("sync db")
    wait(1s)
    write_script("1", making("a2"))
    remove_file("migrations/2.sql")
    expect syncing.wait_for_exit(1m) == 0 and history() == "make a1, drop a1, make a2"
  })
}

test "a change during the last step is followed before the database is said to be in step" {
  with_tool(() => {
    write_script("1", making("a1"))
    syncing = start_command("sync db")
    wait(1s)
    write_script("2", making("b1"))
    expect syncing.wait_for_exit(1m) == 0 and history() == "make a1, make b1"
    expect syncing.stdout() == "apply 1.sql\napply 2.sql\nin step: 2 scripts applied\n"
  })
}

test "a watcher follows edits, and carries on after a mistake or a pause" {
  with_tool(() => {
    watching = start_command("watch --rolled-back 3 db")
    wait(5s)
    write_script("1", exiting(3))
    wait(20s)
    write_script("1", making("a1").marked(:down))
    wait(5s)
    write_script("1", making("a2"))
    wait(20s)
    expect history() == "exit 3, make a1"

    expect run_command(approval_in(watching.stdout())).exit_code == 0
    wait(20s)
    expect history() == "exit 3, make a1, drop a1, make a2"
    expect watching.stdout().ends_with("undo 1.sql\napply 1.sql\nin step: 1 script applied\n")
    expect watching.stderr() == """
      instep: migrations: no such file or folder
      instep: apply 1.sql changed nothing: the command exited with 3

      """
  })
}

test "a signal lets the current step finish, and starts no other" {
  with_tool(() => {
    write_script("1", making("a1"))
    write_script("2", making("a2"))
    following = start_command("{each("watch", "sync")} db")
    wait(1s)
    (signal, exit_code) = each((unix.SignalKind.int, 130), (:term, 143), (:hup, 129))
    following.signal(signal)
    expect following.wait_for_exit(5s) == exit_code and following.stderr() == ""
    expect run_command("status").stdout == "applied: 1.sql\nplanned: apply 2.sql\n"
  })
}

test "a second watcher is refused, and a watcher stops if its state is removed" {
  with_tool(() => {
    write_script("1", making("a1"))
    watching = start_command("watch db")
    wait(5s)
    expect run_command("{each("watch", "sync")} db").stderr.contains("already following")
    remove_file(".instep/records/000001.json")
    remove_file(".instep/records/.instep-lock")
    expect watching.wait_for_exit(5s) == 1 and history() == "make a1"
  })
}

test "after any edits and crashes, a watcher ends with the folder's database" (
  events: [Event; 10],
) {
  set_time_limit(120s)
  with_tool(() => {
    write_file("migrations/README", "")
    var wanted = List<Text?>.filled(4, none), watching = start_command("watch db")
    for index, event in events {
      match event {
        :write(slot, to) => {
          wanted[slot] = "{to.name}{index}"
          write_script("{slot}", making("{to.name}{index}"))
        }
        :remove(slot) => if wanted[slot].take() is not none { remove_file("migrations/{slot}.sql") }
        :wait(length) => wait(900ms * (length * 2 + 1))
        :crash => {
          power_loss()
          resolve_truthfully()
          watching = start_command("watch db")
        }
      }
    }

    wait(30s)
    expect watching.stdout().ends_with(" applied\n") and watching.stderr() == ""
    for name in Table.all.map(each => each.name) {
      expect Database.changes.filter(change => change.starts_with(name))
        == wanted.filter_map(change => copy change).filter(change => change.starts_with(name))
    }
  })
}
