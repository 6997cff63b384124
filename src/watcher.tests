import file_details
import system { Disks, FakeDisk, FakeStdout }
import unix { FakeWatch }

with Fs, Disk, Disks, FileInfo, FileControl = FakeDisk.new(), Watch = FakeWatch.new()
with Console, Stdout = FakeStdout.new()

fn text_of(version: Str) -> Text { "--! up\n{version}\n--! down\nundo" }

fn write_script(name: Str, version: Str) { io.save("scripts/{name}", text_of(version)) }

// Returns the version of each script, or "waiting" if the folder doesn't settle.
fn Watcher.settled(edit self) -> Text {
  match tasks.limit_waits(1m, () => @settle()) {
    some(:scripts(scripts)) => scripts.map(script => copy script.up.instructions.trim()).join(" ")
    some(:unreadable(reason)) => reason
    none => "waiting"
  }
}

// Returns a watcher that has already read 1.sql and 2.sql.
fn start() -> Watcher {
  io.make_folders("scripts")
  io.make_folders("state/records")
  for name in ["1.sql", "2.sql"] { write_script(name, "old") }
  var watcher = Watcher("scripts", "state", 500ms)
  expect watcher.settled() == "old old" and not watcher.has_changed()
  watcher
}

// A disk on which both scripts are replaced just after the first file is read.
type SwitchingDisk { has_switched: Bool = false }

SwitchingDisk is Fs {
  fn read(edit self, at: system.At, max_bytes: Int) -> Fs.read {
    contents = Fs.read(at, max_bytes)
    if not replace(edit @has_switched, true) {
      for name in ["1.sql", "2.sql"] { _ = Fs.write("scripts/{name}", text_of("newer")) }
    }

    contents
  }

  forward begin,
    write,
    list,
    list_with_stat,
    stat_path,
    prefetch,
    mkdir,
    mkdir_above,
    rename,
    remove
}

// This is inotify as it is for changes that are made from another machine.
type DeafWatch {}

DeafWatch is Watch {
  fn read(self, inotify: unix.Watcher) -> Watch.read {
    loop {
      answer = Watch.read(inotify)
      :ok(changes) = answer else return answer
      heard = changes.filter(change => not change.name.ends_with(".sql"))
      if not heard.is_empty() { return :ok(heard) }
    }
  }

  forward open, add, add_tree, remove, close
}

test "a folder that changes while it's being read is read again" {
  var watcher = start()
  with Fs = SwitchingDisk {} {
    if each(false, true) {
      with Watch = DeafWatch {} { expect watcher.settled() == "newer newer" }
    } else {
      expect watcher.settled() == "newer newer"
    }
  }
}

test "a change that inotify misses is found by listing the folder" {
  var watcher = start()
  with Watch = DeafWatch {} {
    write_script("2.sql", "newer")
    tasks.limit_waits(2s, () => watcher.wait_for_change_or_wake())
    expect watcher.news is not none and watcher.settled() == "old newer"
  }
}

test "other files don't count as a change" {
  var watcher = start()
  for name in [".1.sql", "1.sql~", "notes"] { write_script(name, "other") }
  expect not watcher.has_changed()
}

test "a change is noticed at once, even if it isn't in the first read or the task is canceled" {
  var watcher = start()
  io.remove("scripts/2.sql")
  other = Change { id: watcher.records_watch, kind: :written, name: copy "000001.json".bytes }
  for _ in 0..each(0, 3) { Watch.read.answer_next(each(:ok([other]), :timed_out)) }
  expect tasks.limit_waits(each(0s, 1m), () => watcher.has_changed())
  expect io.list_names("state/records") == [".instep-lock"]
}

type Edit =
  | rewrite
  | remove
  | add
  | rewrite_keeping_time
  | save_unchanged
  | touch
  | replace_folder_above

// Returns a watcher that has already read db/scripts/1.sql.
fn start_below() -> Watcher {
  io.make_folders("state/records")
  for above in ["db", "next"] { io.make_folders("./{above}/scripts") }
  io.save("db/scripts/1.sql", text_of("old"))
  var watcher = Watcher("db/scripts", "state", 500ms)
  expect watcher.settled() == "old"
  watcher
}

fn make_edit(change: Edit) {
  script: Path = "db/scripts/1.sql"
  modified = io.open(script).stat().modified
  match change {
    :rewrite => io.save(script, text_of("new"))
    :remove => io.remove(script)
    :add => io.save("db/scripts/2.sql", text_of("new"))
    :rewrite_keeping_time => {
      io.open_to_write(script).write_at(0, text_of("new"))
      file_details.set_times(script, modified, modified)
    }
    :save_unchanged => io.open_to_write(script).write_at(0, text_of("old"))
    :touch => {
      later = io.open_to_write("other").stat().modified
      file_details.set_times(script, later, later)
    }
    :replace_folder_above => {
      io.rename("db", "previous")
      io.rename("next", "db")
    }
  }
}

test "any change is noticed before the next step, however long the last took" (
  change: Edit,
  other_events: u8,
) {
  var watcher = start_below()
  make_edit(change)
  _ = tasks.sleep(each(0s, 5s))
  other = Change { id: watcher.records_watch, kind: :written, name: copy "000001.json".bytes }
  for _ in 0..other_events { Watch.read.answer_next(:ok([other])) }
  expect watcher.has_changed()
}

fn Watcher.lose_events(self) {
  while tasks.limit_waits(10ms, () => Watch.read(@inotify)) is :ok(_) {}
  Watch.emit(-1, :events_lost, false, 0, "")
}

type Noise = write_among_scripts | write_in_state | rename | remove | lose_events | wait

fn Watcher.make_noise(self, noise: Noise) {
  match noise {
    :write_among_scripts => io.open_to_write("db/scripts/dev.db").add("row")
    :write_in_state => io.open_to_write("state/dev.db").add("row")
    :rename => io.save("db/scripts/1.sql.bak", text_of("new"))
    :remove => io.remove("db/scripts/dev.db")
    :lose_events => @lose_events()
    :wait => _ = tasks.sleep(2s)
  }
}

test "whatever happens to other files and to the events, only a script's change counts" (
  before: [Noise; 3],
  after: [Noise; 3],
) {
  var watcher = start_below()
  for noise in before { watcher.make_noise(noise) }
  expect not watcher.has_changed()

  change = each(Edit.all)
  make_edit(change)
  for noise in after {
    if change is not :replace_folder_above { watcher.make_noise(noise) }
  }

  if each(false, true) { watcher.lose_events() }
  noticed_at = Clock.monotonic()
  expect watcher.has_changed()

  // The quiet time starts again, and the change isn't counted twice.
  expect watcher.settled() != "waiting" and Clock.monotonic() - noticed_at >= 500ms
  watcher.lose_events()
  expect not watcher.has_changed()
}

// Whether the wait ends within a minute.
fn Watcher.stops_waiting(edit self) -> Bool {
  began_at = Clock.monotonic()
  tasks.limit_waits(1m, () => @wait_for_change_or_wake())
  Clock.monotonic() - began_at < 1m
}

test "lost events neither wake a watcher nor lose the user's answer" {
  var watcher = start()
  is_answered = each(false, true)
  if is_answered { wake.send("state") }
  watcher.lose_events()
  expect watcher.stops_waiting() == is_answered
}

// Linux doesn't say whether another user's files are open, so inotify's events have to do.
fn watch_as_another_user() { Fs.user = 1000 }

fn start_writing(name: Str) -> io.File {
  watching_user = copy Fs.user
  Fs.user = 0
  file = io.open_to_write("scripts/{name}")
  Fs.user = watching_user
  file.add(text_of("half"))
  file
}

test "a script isn't read until it's closed, under whatever name it was written" {
  if each(false, true) { watch_as_another_user() }
  var watcher = start()
  names = each("3.sql", ".draft 3.sql", "3.tmp .draft 3.sql", "4.sql 3.sql").words().list()
  is_prompt = each(false, true)
  file = start_writing(names[0])
  for at in 1..names.size {
    if is_prompt { _ = watcher.settled() }
    io.rename("scripts/{names[at - 1]}", "scripts/{names[at]}")
  }

  expect watcher.settled() == "waiting"
  expect Stdout.out.starts_with("waiting: still being written: ")
  _ = take file
  expect watcher.settled() == "old old half"
}

test "an open file holds nothing up unless it's a script" {
  if each(false, true) { watch_as_another_user() }
  var watcher = start()
  _swap_file = start_writing(".1.sql.swp")
  _file = start_writing("3.sql")
  expect watcher.settled() == "waiting"
  if each(false, true) {
    io.remove("scripts/3.sql")
  } else {
    io.rename("scripts/3.sql", "scripts/.3")
  }

  write_script("1.sql", "new")
  expect watcher.settled() == "new old"
}

test "if Linux can't tell, a script is open after events are lost, until it's touched or is gone" {
  watch_as_another_user()
  var watcher = start()
  file = start_writing("3.sql")
  Watch.emit(-1, :events_lost, false, 0, "")
  expect watcher.settled() == "waiting"

  _ = take file
  with Watch = DeafWatch {} { expect watcher.settled() == "waiting" }
  if each(false, true) {
    _ = io.open_to_write("scripts/3.sql")
    expect watcher.settled() == "old old half"
  } else {
    io.remove("scripts/3.sql")
    with Watch = DeafWatch {} { expect watcher.settled() == "old old" }
  }
}

test "a script that Linux fails to tell about is open if its events say so" {
  var watcher = start()
  _file = start_writing("3.sql")
  for _ in 0..9 { FileInfo.has_writer_in.answer_next(:failed(:other)) }
  expect watcher.settled() == "waiting"
}

type Name = Int where 0 <= it <= 3
type Action = open(Name) | close(Name) | rename(Name, Name) | look

// Only the first two are scripts.
const file_names = ["3.sql", "4.sql", ".3.sql", "4.tmp"]

// A watcher, and the file that's open for writing under each of those names.
type Scene { watcher: Watcher, files: List<io.File?> }

fn Scene.new() -> Scene {
  Scene { watcher: start(), files: List<io.File?>.filled_by(file_names.size, _ => none) }
}

fn Scene.act(edit self, action: Action) {
  match action {
    :open(at) => if @files[at] is none { @files[at] = start_writing(file_names[at]) }
    :close(at) => @files[at] = none
    :rename(from, to) => if from != to and io.exists("scripts/{file_names[from]}") {
      @files[to] = none
      io.rename("scripts/{file_names[from]}", "scripts/{file_names[to]}")
      @files[to] = @files[from].take()
    }
    :look => expect (@watcher.settled() == "waiting") == @files[..2].any(file => file is not none)
  }
}

test "whatever is written and renamed, it waits just when a script is open" (
  actions: [Action; 12],
) {
  if each(false, true) { watch_as_another_user() }
  var scene = Scene()
  for action in actions { scene.act(action) }
  scene.act(:look)
}

// What makes inotify's events misleading.
type Twist = move_in(Name) | touch(Name) | set_time(Name) | replace_folder | restart | lose_events

test "however the events mislead, it waits just when a script is open" (
  rounds: [(Action, Twist?); 8],
) {
  var scene = Scene()
  for (action, twist) in rounds {
    scene.act(action)
    match twist else continue {
      :move_in(at) => {
        file = io.open_to_write("draft")
        file.add(text_of("half"))
        scene.files[at] = file
        io.rename("draft", "scripts/{file_names[at]}")
      }
      :touch(at) => _ = io.open_to_write("scripts/{file_names[at]}")
      :set_time(at) => Watch.after(0s, :written, "scripts/{file_names[at]}")
      :replace_folder => {
        io.rename("scripts", "previous")
        _ = scene.watcher.settled()
        io.rename("previous", "scripts")
      }
      :restart => {
        Scene { watcher, files } = take scene
        _ = take watcher
        scene = Scene { watcher: Watcher("scripts", "state", 500ms), files }
      }
      :lose_events => scene.watcher.lose_events()
    }
  }

  scene.act(:look)
}

test "a folder that replaces the first is watched in its turn" {
  if each(false, true) { watch_as_another_user() }
  var watcher = start()
  _left_behind = start_writing("1.sql")
  if each(false, true) { io.rename("scripts", "previous") } else { io.remove_tree("scripts") }
  io.make_folders("scripts")
  write_script("1.sql", "new")
  expect watcher.settled() == "new"

  file = start_writing("2.sql")
  expect watcher.settled() == "waiting"
  _ = take file
  expect watcher.settled() == "new half"
}

test "a watcher stops once its state is removed, moved or replaced" {
  var watcher = start()
  folder: Path = if each(false, true) { "state" } else { "state/records" }
  if each(false, true) { io.remove_tree(folder) } else { io.rename(folder, "previous") }
  if each(false, true) {
    io.make_folders("state/records")
    io.save("state/records/.instep-lock", "")
  }

  expect tasks.limit_waits(2s, () => watcher.wait_for_change_or_wake()) fails :state_removed
}
