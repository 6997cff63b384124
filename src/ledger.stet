// The record of what has been applied, with each script's original instructions.
//
// Each script has a file in records/, numbered in the order of applying. A step only changes its
// own script's file, so every change is one atomic save or removal.
import io
import json { Json }
import ./plan { Direction, Step }
import ./script { Script, are_related }

pub const default_folder: Setting = ".instep"

pub data Record { script: Script, doubt: Doubt? = none }
pub Record is Json { is_saved = true }

// A step was begun on the script, and isn't known to have finished.
pub data Doubt { direction: Direction, reason: Text }

pub data Uncertain { step: Step, reason: Text }

// Whether the database has a script's changes.
pub type Presence = applied | undone

pub data Damaged { file: Text, reason: Text }

data Entry { number: Int, record: Record }

// While a Ledger exists, no other process can open the same one. Drop it after a failure, since
// the disk may then be ahead of it.
pub type Ledger { pub readonly folder: Path, pub readonly lock: io.Lock, entries: List<Entry> }

pub fn create_if_missing(folder: Path) {
  if not io.exists(folder) {
    io.make_folders(folder)

    // If git tracked the records, switching branches would replace them along with the scripts.
    io.save("{folder}/.gitignore", "*\n")
  }

  io.make_folders("{folder}/records")
}

pub fn Ledger.open(folder: Path, wait: Duration) -> Ledger {
  lock = io.lock("{folder}/records/", wait)

  // A process that was killed may have left a change that's visible, but not yet durable.
  io.sync("{folder}/records")

  var entries = List<Entry>()
  for name in io.list_names("{folder}/records") {
    // A save that's interrupted leaves a hidden file.
    if not name.starts_with(".") { entries.push(read_entry(folder, name)) }
  }

  entries.sort_by(entry => entry.number)
  Ledger { folder, lock, entries }
}

fn file_name(number: Int) -> Text { "{number.zero_pad(6)}.json" }

fn read_entry(folder: Path, name: Str) -> Entry {
  path: Path = "{folder}/records/{name}"
  if u32.of(name.trim_suffix(".json").to_int() else -1) is some(number)
      and file_name(number) == name {
    record = json.decode_saved<Record>(io.read(path)) catch json.Error(e) {
      fail Damaged { file: path.display(), reason: "{e}" }
    }

    return Entry {
      number,
      record: Record { ..record, script: record.script.without_unclear_tables() },
    }
  }

  fail Damaged { file: path.display(), reason: "that isn't a record's name" }
}

// Returns the scripts in the order that they were applied, including one that's uncertain.
pub fn Ledger.scripts(self) -> List<Script> { @entries.map(entry => copy entry.record.script) }

pub fn Ledger.uncertain(self) -> Uncertain? {
  claim (result is none) == every entry in @entries { entry.record.doubt is none }

  for entry in @entries {
    if entry.record.doubt is some(doubt) {
      step = Step { direction: doubt.direction, script: entry.record.script }
      return Uncertain { step, reason: doubt.reason }
    }
  }

  none
}

// Marks a step as uncertain before it runs, so that a crash needs no handling of its own.
pub fn Ledger.begin(edit self, step: Step) {
  require @entries.all(entry => entry.record.doubt is none)
  require step.direction is :apply or can_undo(@entries, step.script)
  claim if succeeds {
    any io.save(_, _, durable) returned _ { durable }
  }

  claim if succeeds {
    any entry in @entries {
      entry.record.script == step.script and entry.record.doubt?.direction == step.direction
    }
  }

  doubt = Doubt { direction: step.direction, reason: "it was interrupted" }
  at = match step.direction {
    :apply => {
      number = (@entries.last()?.number else 0) + 1
      @entries.push(Entry { number, record: Record { script: step.script } })
      @entries.size - 1
    }
    :undo => @entries.find_last_where(entry => entry.record.script == step.script)
      else panic("can_undo found it")
  }

  @set_doubt(at, doubt)
}

// Whether this is exactly a script that was saved, and no later one depends on it.
fn can_undo(entries: [Entry], script: Script) -> Bool {
  claim if result {
    any at in 0..entries.size {
      entries[at].record.script == script and every later in at + 1..entries.size {
        not are_related(script, entries[later].record.script)
      }
    }
  }

  at = entries.find_last_where(entry => entry.record.script == script) else return false
  not entries[at + 1..].any(later => are_related(script, later.record.script))
}

// Says why the uncertain step is to stay that way.
pub fn Ledger.explain(edit self, reason: Str) {
  (at, doubt) = @find_doubt()
  @set_doubt(at, Doubt { ..doubt, reason })
}

// Ends the uncertainty, once it's known what the database has.
pub fn Ledger.conclude(edit self, presence: Presence) {
  (at, _) = @find_doubt()
  match presence {
    :applied => @set_doubt(at, none)
    :undone => {
      io.remove(@path_of(at))
      _ = @entries.remove(at)
    }
  }
}

fn Ledger.find_doubt(self) -> (Size, Doubt) {
  for at, entry in @entries {
    if entry.record.doubt is some(doubt) { return (at, doubt) }
  }

  panic("no step has been begun")
}

fn Ledger.set_doubt(edit self, at: Size, doubt: Doubt?) {
  @entries[at].record.doubt = doubt
  io.save(@path_of(at), json.encode(@entries[at].record) + "\n")
}

fn Ledger.path_of(self, at: Size) -> Path { "{@folder}/records/{file_name(@entries[at].number)}" }
