// Other users can't read a script through the state folder.
import sim
import server/scenarios { main_host, run_command, start_command, wait, write_file }
import /src/main { Database, FakeDatabase, history, with_tool }
import ./helpers/modes { copies, mode_of, set_mode }
import ./helpers/script_files { making, write_script }
import ./helpers/user { resolve_truthfully, sync_until_paused }

with scenarios, Database = FakeDatabase {}

test "whatever fails, no copy of a script is left for others to read" {
  set_time_limit(120s)
  with_tool(() => {
    main_host().edit_disk(disk => { disk.default_umask = 0 })
    write_script("0", making("c1"))  // This one stays, so there's always a copy to find.
    write_script("1", making("a1").marked(:down))
    expect run_command("sync db").exit_code == 0
    write_script("1", making("a2").marked(:up))
    expect run_command(sync_until_paused()).exit_code == 0
    write_script("2", making("b1"))
    _ = simulate(() => run_command("sync db"))
    resolve_truthfully()
    expect not copies().is_empty() and copies().all(path => mode_of(path) == 0o600)
  })
}

test "whatever copies an earlier instep left become private, even if there's nothing to run" {
  set_time_limit(120s)
  with_tool(() => {
    write_file(".instep/notes", "mine")
    write_script("1", making("a1"))
    write_script("2", making("a2").marked(:up))

    // A crash leaves a save's temporary file behind.
    _ = simulate(() => run_command("sync db"))
    for path in copies() { set_mode(path, 0o644) }
    _ = start_command("--scripts missing {each("sync", "watch")} db")
    wait(5s)
    expect copies().all(path => mode_of(path) == 0o600)
    expect mode_of(".instep") == 0o755 and mode_of(".instep/notes") == 0o644
  })
}

test "a step's input is private even if the last one was made readable meanwhile" {
  with_tool(() => {
    write_script("1", making("a1"))
    _ = start_command("watch db")
    wait(5s)
    set_mode(".instep/records/.instep-instructions", 0o644)
    write_script("2", making("a2"))
    wait(5s)
    expect history() == "make a1, make a2" and copies().all(path => mode_of(path) == 0o600)
  })
}
