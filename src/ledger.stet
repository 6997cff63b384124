// The record of what has been applied, with each script's original instructions.
//
// Each script has a file in records/, numbered in the order of applying. A step only changes its
// own script's file, so every change is one atomic save or removal.
import file_details
import io
import json { Json }
import ./own_files { record_file, record_name, record_number, records_folder }
import ./plan { Direction, Step }
import ./script { Script, are_related }

pub data Record { script: Script, doubt: Doubt? = none }
pub Record is Json { is_saved = true }

// A step was begun on the script, and isn't known to have finished, so it's uncertain.
pub data Doubt { direction: Direction, reason: Text }

pub data Uncertain { step: Step, reason: Text }

// Whether the database has a script's changes.
pub type Presence = applied | undone

pub data Damaged { file: Text, reason: Text }

data Entry { number: Int, record: Record }

// While a Ledger exists, no other process can open the same one. Drop it after a failure, since
// the disk may then be ahead of it.
pub type Ledger { pub readonly folder: Path, pub readonly lock: io.Lock, entries: List<Entry> }
  claim every later, entry in @entries {
    every at in 0..later { @entries[at].number <= entry.number }
  }

pub fn create_if_missing(folder: Path) { io.make_folders(records_folder(folder)) }

pub fn Ledger.open(folder: Path, wait: Duration) -> Ledger {
  // The records are only listed under the lock, and once they're durable.
  claim before io.list_names(listed) {
    listed == records_folder(folder) and io.lock returned _ and io.sync(listed) returned _
  }

  // It has the record of every file that isn't hidden, and no others.
  claim if succeeds {
    result.folder == folder and last io.list_names returned names and every name in names {
      name.starts_with(".") or any entry in result.entries { record_name(entry.number) == name }
    }
  }

  claim if succeeds {
    every entry in result.entries {
      any read_entry(from, _) returned found { from == folder and found == entry }
    }
  }

  // No script is there twice, which the planner relies on.
  claim if succeeds { plan.are_distinct(result.recorded()) }

  lock = io.lock("{records_folder(folder)}/", wait)

  // A process that was killed may have left a change that's visible, but not yet durable.
  io.sync(records_folder(folder))

  var entries = List<Entry>()
  for name in io.list_names(records_folder(folder)) {
    // Hidden files, such as the pause or what an interrupted save leaves, aren't records.
    if not name.starts_with(".") { entries.push(read_entry(folder, name)) }
  }

  entries.sort_by(entry => entry.number)
  refuse_twins(folder, entries)
  Ledger { folder, lock, entries }
}

// A script is undone before another of its name is applied, so twins were copied in from elsewhere.
fn refuse_twins(folder: Path, entries: [Entry]) {
  claim if succeeds { plan.are_distinct(entries.map(entry => entry.record.script)) }

  var names = Set<Text>()
  for done, entry in entries {
    invariant every later in 0..done {
      names.has(entries[later].record.script.name) and every at in 0..later {
        entries[at].record.script.name != entries[later].record.script.name
      }
    }

    name = entry.record.script.name
    if not names.add(name) {
      fail Damaged { file: records_folder(folder).display(), reason: "{name} is recorded twice" }
    }
  }
}

fn read_entry(folder: Path, name: Str) -> Entry {
  // The record is the one that's in the file that `record_file` gives for its number.
  claim if succeeds {
    record_name(result.number) == name
      and (last io.read(from, _) returned contents
        and from == record_file(folder, result.number)
        and last json.decode_saved<Record>(source) returned saved
        and source == contents
        and result.record.doubt == saved.doubt
        and result.record.script == saved.script.without_unclear_tables())
  }

  path: Path = "{records_folder(folder)}/{name}"
  if record_number(name) is some(number) {
    record = json.decode_saved<Record>(io.read(path)) catch json.Error(e) {
      fail Damaged { file: path.display(), reason: "{e}" }
    }

    return Entry {
      number,
      record: Record { ..record, script: record.script.without_unclear_tables() },
    }
  }

  fail Damaged { file: path.display(), reason: "that isn't a record's name" }
}

// False if the records that were locked have been removed, even if there are others in their place.
pub fn Ledger.is_in_place(self) -> Bool {
  locked = file_details.metadata_of(@lock.file)
  found = io.stat(records_folder(@folder)) else return false
  (found.device, found.inode) == (locked.device, locked.inode)
}

pub spec fn Ledger.recorded(self) -> [Script] { @entries.map(entry => entry.record.script) }

// Returns the scripts in the order that they were applied, including one that's uncertain.
pub fn Ledger.scripts(self) -> List<Script> {
  claim result == @recorded()

  @entries.map(entry => copy entry.record.script)
}

pub fn Ledger.uncertain(self) -> Uncertain? {
  claim (result is none) == every entry in @entries { entry.record.doubt is none }

  for entry in @entries {
    if entry.record.doubt is some(doubt) {
      step = Step { direction: doubt.direction, script: entry.record.script }
      return Uncertain { step, reason: doubt.reason }
    }
  }

  none
}

// Saves the folder's marks on the undoing of applied scripts, so that they outlast the files.
pub fn Ledger.save_undo_marks(edit self, wanted: [Script]) {
  // Nothing else changes, and each record that gains a mark is saved durably.
  claim never uses files except [io.save]
  claim if succeeds {
    @entries.size == (old @entries).size and every at, was in old @entries {
      @entries[at].number == was.number
        and @entries[at].record.doubt == was.record.doubt
        and plan.gains_marks(was.record.script, wanted, @entries[at].record.script)
        and (@entries[at] == was or any io.save(path, contents, durable) returned _ {
          durable
            and path == record_file(@folder, was.number)
            and json.means_as_saved(contents, @entries[at].record)
        })
    }
  }

  for at, script in plan.with_undo_marks(@scripts(), wanted) {
    if script != @entries[at].record.script {
      @entries[at].record.script = script
      @save(at)
    }
  }
}

// Saves a doubt about a step before it runs, so that a crash needs no handling of its own.
pub fn Ledger.begin(edit self, step: Step) {
  require @entries.all(entry => entry.record.doubt is none)
  require step.direction is :apply or can_undo(@entries, step.script)

  // The one change to the disk is the save of the step's own record, with its script and its doubt.
  claim never uses files except [io.save]
  claim io.save.calls.size <= 1
  claim if succeeds {
    any at, entry in @entries {
      entry.record.script == step.script
        and entry.record.doubt?.direction == step.direction
        and was_saved(@folder, entry)
        and if step.direction is :apply {
          @entries == old @entries + [entry]
            and every other in old @entries { other.number < entry.number }
        } else {
          differs_only_in_doubt(old @entries, @entries, at)
        }
    }
  }

  doubt = Doubt { direction: step.direction, reason: "it was interrupted" }
  at = match step.direction {
    :apply => {
      number = (@entries.last()?.number else 0) + 1
      @entries.push(Entry { number, record: Record { script: step.script } })
      @entries.size - 1
    }
    :undo => @entries.find_last_where(entry => entry.record.script == step.script)
      else panic("can_undo found it")
  }

  @set_doubt(at, doubt)
}

// Whether the last save was durable, and put this entry's record in its file.
spec fn was_saved(folder: Path, entry: Entry) -> Bool {
  last io.save(path, contents, durable) returned _
    and durable
    and path == record_file(folder, entry.number)
    and json.means_as_saved(contents, entry.record)
}

spec fn differs_only_in_doubt(was: [Entry], now: [Entry], at: Int) -> Bool {
  0 <= at < was.size
    and now.size == was.size
    and now[at].number == was[at].number
    and now[at].record.script == was[at].record.script
    and every other in 0..was.size { other == at or now[other] == was[other] }
}

// Whether this is exactly a script that was saved, and no later one depends on it.
fn can_undo(entries: [Entry], script: Script) -> Bool {
  claim if result {
    any at in 0..entries.size {
      entries[at].record.script == script and every later in at + 1..entries.size {
        not are_related(script, entries[later].record.script)
      }
    }
  }

  at = entries.find_last_where(entry => entry.record.script == script) else return false
  not entries[at + 1..].any(later => are_related(script, later.record.script))
}

// Says why the uncertain step is to stay that way.
pub fn Ledger.explain(edit self, reason: Str) {
  claim never uses files except [io.save]
  claim io.save.calls.size <= 1
  claim if succeeds {
    any at, entry in @entries {
      differs_only_in_doubt(old @entries, @entries, at)
        and entry.record.doubt is not none
        and entry.record.doubt?.direction == (old @entries)[at].record.doubt?.direction
        and was_saved(@folder, entry)
    }
  }

  (at, doubt) = @find_doubt()
  @set_doubt(at, Doubt { ..doubt, reason })
}

// Ends the uncertainty, once it's known what the database has.
pub fn Ledger.conclude(edit self, presence: Presence) {
  // The one change to the disk is to the uncertain record, which loses its doubt or is removed.
  claim never uses files except [io.save, io.remove]
  claim io.save.calls.size + io.remove.calls.size <= 1
  claim if succeeds {
    any at, entry in old @entries {
      entry.record.doubt is not none and match presence {
        :applied => differs_only_in_doubt(old @entries, @entries, at)
          and @entries[at].record.doubt is none
          and was_saved(@folder, @entries[at])
        :undone => @entries == (old @entries).without(at)
          and (last io.remove(path, durable) returned _
            and durable
            and path == record_file(@folder, entry.number))
      }
    }
  }

  (at, _) = @find_doubt()
  match presence {
    :applied => @set_doubt(at, none)
    :undone => {
      io.remove(record_file(@folder, @entries[at].number))
      _ = @entries.remove(at)
    }
  }
}

fn Ledger.find_doubt(self) -> (Size, Doubt) {
  for at, entry in @entries {
    if entry.record.doubt is some(doubt) { return (at, doubt) }
  }

  panic("no step has been begun")
}

fn Ledger.set_doubt(edit self, at: Size, doubt: Doubt?) {
  @entries[at].record.doubt = doubt
  @save(at)
}

fn Ledger.save(self, at: Size) {
  io.save(record_file(@folder, @entries[at].number), json.encode(@entries[at].record) + "\n")
}
