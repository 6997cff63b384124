// Notices changes to the scripts and the user's answers, and waits for the folder to settle.
//
// inotify reports a change at once, and says when a file that was written to is closed. The folder
// is also listed regularly, for what inotify misses: a folder that comes back after it was removed,
// a path that now leads somewhere else, a change made from another machine, or events that were
// lost because writes to other files filled its queue.
import io
import system
import tasks
import unix { Change, Watch }
import ./folder
import ./listing { Listed, list_scripts }
import ./marker { Marker }
import ./news { News }
import ./open_files { OpenFiles }
import ./output { say }
import ./own_files { records_folder }
import ./script { Malformed, Script }
import ./wake
import ./watcher_lock { Problem, WatcherLock }

const listing_interval = 1s

// What the folder held once it had settled.
pub type Snapshot = scripts(List<Script>) | unreadable(Text)

pub type Watcher {
  scripts: Path,
  state: Path,
  quiet_time: Duration,
  inotify: unix.Watcher,
  lock: WatcherLock,
  records_watch: Int,
  scripts_watch: Int? = none,
  listing: List<Listed>? = none,  // This is none if the folder can't be listed.
  listed_at: MonotonicTime,
  changed_at: MonotonicTime,
  news: News? = :change,  // since the last snapshot
  marker: Marker = Marker(),
  open_files: OpenFiles = OpenFiles(),
}
  // A change or a save is only forgotten by reading the folder again.
  claim every method except [settle, read_folder] {
    (if old @news is not none { @news is not none }) and if old @news == :save { @news == :save }
  }

pub fn Watcher.new(scripts: Path, state: Path, quiet_time: Duration) -> Watcher {
  lock = WatcherLock(state)
  inotify = match Watch.open() {
    :ok(opened) => opened
    :failed(reason) => fail io.error(scripts, reason)
  }

  // This watch also ends a wait when the wake file is made.
  records = records_folder(state)
  records_watch = match Watch.add(inotify, records) {
    :ok(id) => id
    :failed(reason) => fail io.error(records, reason)
  }

  now = Clock.monotonic()
  var watcher = Watcher {
    scripts,
    state,
    quiet_time,
    inotify,
    lock,
    records_watch,
    listed_at: now,
    changed_at: now,
  }

  watcher.list_folder()
  watcher
}

// Waits until no script has changed for the quiet time, and none is being written. Returns none if
// the task is canceled.
pub fn Watcher.settle(edit self) -> Snapshot? {
  // The snapshot is the last one that was read, and no change was found after reading it.
  claim if succeeds and result is some(snapshot) {
    (last Watcher.read_folder returned found and found == snapshot) and @news is none
  }

  claim before Watcher.read_folder(_, now) { last Clock.monotonic returned time and time == now }

  // The folder is only read if no script was found open, since the latest events and listing.
  claim before Watcher.read_folder(_, _) {
    (last Watcher.unfinished_scripts returned unfinished and unfinished.is_empty())
      and (after Watcher.handle returned _ { Watcher.unfinished_scripts returned _ })
      and after Watcher.list_folder returned _ { Watcher.unfinished_scripts returned _ }
  }

  var has_explained = false
  while not tasks.is_canceled() {
    now = Clock.monotonic()
    time_left = @quiet_time - (now - @changed_at)
    if time_left > 0s {
      @poll(min(time_left, listing_interval))
      continue
    }

    unfinished = @unfinished_scripts()
    if not unfinished.is_empty() {
      if not has_explained {
        say("waiting: still being written: {unfinished.join(", ")}")
        say("  If nothing has it open any more, `touch` it.")
      }

      has_explained = true
      @poll(listing_interval)
    } else if @read_folder(proof_only(now)) is some(snapshot) {
      return snapshot
    }
  }

  none
}

// Returns none if the folder changes meanwhile, which could leave some of each version of it.
fn Watcher.read_folder(edit self, now: ProofOnly<MonotonicTime>) -> Snapshot? {
  // The quiet time has passed since the last change that was noticed.
  proved require now - @changed_at >= @quiet_time

  // The folder is listed and inotify is read afterward, and neither shows a change.
  claim if succeeds and result is some(snapshot) {
    (last take_snapshot(path) returned taken and path == @scripts and taken == snapshot)
      and (after take_snapshot returned _ {
        Watcher.list_folder returned _ and Watcher.has_changed returned false
      })
      and @news is none
  }

  @news = none
  snapshot = take_snapshot(@scripts)
  @list_folder()
  if @has_changed() { none } else { snapshot }
}

fn Watcher.unfinished_scripts(self) -> List<Text> {
  // Each listed script that's left out was found to be closed.
  claim if @listing is some(listing) {
    every entry in listing {
      result.has(entry.name) or Watcher.is_open(name: entry.name) returned false
    }
  }

  listing = @listing else return []
  var unfinished = List<Text>()
  for entry in listing {
    if @is_open(entry.name) { unfinished.push(entry.name) }
  }

  unfinished
}

// Linux only tells for this user's files on a local disk. For the rest, inotify's events have to
// do.
fn Watcher.is_open(self, name: Str) -> Bool {
  claim io.is_open_for_writing(folder.script_file(@scripts, name)) called
  claim every io.is_open_for_writing returned answer {
    result == (answer else @open_files.names.has(name))
  }

  claim if io.is_open_for_writing failed _ { result == @open_files.names.has(name) }

  answer = io.is_open_for_writing(folder.script_file(@scripts, name)) catch _ { none }
  answer else @open_files.names.has(name)
}

// Waits until a script changes, the watcher is woken or the task is canceled.
pub fn Watcher.wait_for_change_or_wake(edit self) {
  while @news is none and not (tasks.is_canceled() or wake.is_pending(@state)) {
    @poll(listing_interval)
  }
}

// Waits until a script is saved or removed. Returns false if the task is canceled first.
pub fn Watcher.wait_for_save(edit self) -> Bool {
  claim if succeeds { result == (@news == :save) }

  while @news != :save and not tasks.is_canceled() { @poll(listing_interval) }
  @news == :save
}

// Whether the last snapshot is out of date.
pub fn Watcher.has_changed(edit self) -> Bool {
  claim if succeeds { result == (@news is not none) }
  claim if succeeds and not result {
    Watcher.renew_watch returned _ and Watcher.read_up_to_now returned _
  }

  // The path may lead to another folder by now. Asking costs far less than a listing.
  @renew_watch()
  if @news is none { tasks.uncanceled(forever, () => @read_up_to_now()) }
  @news is not none
}

// One read may stop short of a change that's queued behind other events, or time out before it
// looks. So this reads until a marker comes out.
fn Watcher.read_up_to_now(edit self) {
  @marker.send(@state)

  // If the marker doesn't come, the listing that falls due meanwhile has to do.
  deadline = Clock.monotonic() + listing_interval
  while @marker.is_awaited() and @news is none and Clock.monotonic() < deadline {
    @poll(listing_interval)
  }
}

fn take_snapshot(scripts: Path) -> Snapshot {
  claim if result is :scripts(found) {
    last folder.read_scripts(path) returned listed and path == scripts and listed == found
  }

  :scripts(folder.read_scripts(scripts) catch failure {
    return :unreadable(match failure {
      Malformed(e) => e.message()
      io.Error(e) => e.unquoted()
    })
  })
}

fn Watcher.poll(edit self, wait: Duration) {
  // No event that calls for a new snapshot is passed over, and a listing makes up for lost ones.
  claim if succeeds {
    after Watch.read(_) returned answer {
      if answer is :ok(changes) {
        every change in changes {
          (if is_news(change, old @scripts_watch) {
            @news is not none and Watcher.note_change called
          }) and if change.kind is :events_lost { Watcher.list_folder returned _ }
        }
      }
    }
  }

  changes = match tasks.limit_waits(wait, () => Watch.read(@inotify)) {
    :ok(changes) => changes
    :timed_out | :canceled => []
    :failed(reason) => fail io.error(@scripts, reason)
    :malformed => fail io.error(@scripts, :other)
  }

  if not @lock.is_in_place() { fail Problem.state_removed }
  for done, change in changes {
    invariant every at in 0..done {
      if is_news(changes[at], @scripts_watch) { @news is not none and Watcher.note_change called }
    }

    @handle(change)
  }

  // The open files are kept, though a closing may have been lost too. It's better to wait for a
  // `touch` than to apply half of a script.
  if changes.any(change => change.kind is :events_lost) {
    @list_folder()
    @marker.stop_waiting()  // It may be lost too, and the listing is newer.
    @news = news.after_lost_events(@news)
  } else if @changed_at > @listed_at or Clock.monotonic() - @listed_at >= listing_interval {
    @list_folder()
  }
}

// Whether an event is about a script or the whole folder.
spec fn is_news(change: Change, scripts_watch: Int?) -> Bool {
  scripts_watch == change.id
    and (change.kind is :watch_ended or folder.is_script_name(system.decode_file_name(change.name)))
}

fn Watcher.handle(edit self, change: Change) {
  // An event about any other file is no change.
  claim (@news is not none) == (old @news is not none or is_news(change, @scripts_watch))
  claim (Watcher.note_change called) == is_news(change, @scripts_watch)
  claim if not is_news(change, @scripts_watch) { @news == old @news }

  claim if @scripts_watch == change.id {
    last OpenFiles.note(_, noted, kind, move_id) returned _
      and noted == system.decode_file_name(change.name)
      and (kind, move_id) == (change.kind, change.move_id)
  }

  name = system.decode_file_name(change.name)
  if change.id == @records_watch { @marker.note(name) }
  if @scripts_watch != change.id { return }

  @open_files.note(name, change.kind, change.move_id)
  if news.in_event(name, change.kind) is some(found) { @note_change(found) }
}

// Looks for a change that inotify didn't report.
pub fn Watcher.list_folder(edit self) {
  claim if succeeds {
    (last list_scripts(path) returned listing and path == @scripts and listing == @listing)
      and (@listing == old @listing or @news is not none)
  }

  @renew_watch()
  listing = list_scripts(@scripts)
  if news.between(@listing, listing) is some(found) { @note_change(found) }
  @listing = listing
  @listed_at = Clock.monotonic()
}

// Adding a folder that's already watched gives the same id, so another id means another folder.
fn Watcher.renew_watch(edit self) {
  id: Int? = match Watch.add(@inotify, @scripts) {
    :ok(id) => id
    :failed(:missing | :not_folder | :denied) => none
    :failed(reason) => fail io.error(@scripts, reason)
  }

  if id == @scripts_watch { return }

  // This fails if the old folder is gone, and then so is its watch.
  if @scripts_watch is some(old_id) { _ = Watch.remove(@inotify, old_id) }
  @scripts_watch = id
  @open_files = OpenFiles()
  @note_change(:change)  // The next listing shows whether it's a save.
}

fn Watcher.note_change(edit self, found: News) {
  claim @news is not none and last Clock.monotonic returned now and now == @changed_at

  if @news != :save { @news = found }
  @changed_at = Clock.monotonic()
}
