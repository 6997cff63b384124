// The pause before a step that loses data, and the user's approval of it.
//
// Both are kept in one file in the state folder, under the ledger's lock.
import codec
import io
import json { Json }
import sha256
import ./ledger { Damaged, Ledger, records_folder }
import ./plan { Step }

pub const pause_name = ".pause.json"

data Pause { step: Step, is_approved: Bool }
Pause is Json { is_saved = true }

// The user approves a step by this code and not by its script's name, since the script may have
// been edited again since they looked.
pub fn code_of(step: Step) -> Text { codec.hex(sha256.sha256(json.encode(step))[..4]) }

pub fn ask(ledger: Ledger, step: Step) {
  claim before save_pause(_, pause) { pause == Pause { step, is_approved: false } }

  save_pause(ledger, Pause { step, is_approved: false })
}

pub fn paused_step(ledger: Ledger, code: Str) -> Step? {
  pause = try read_pause(ledger)
  if code_of(pause.step) == code { pause.step } else { none }
}

pub fn grant(ledger: Ledger, step: Step) { save_pause(ledger, Pause { step, is_approved: true }) }

// Ends the pause, and returns its step if that was approved. The approval is gone from the disk
// before anyone can act on it, so not even a crash lets it count twice.
pub fn collect(ledger: Ledger) -> Step? {
  claim if succeeds and result is some(step) {
    (last read_pause returned pause and pause == Pause { step, is_approved: true })
      and any io.remove(path, durable) returned _ { path == pause_file(ledger) and durable }
  }

  pause = try read_pause(ledger)
  io.remove(pause_file(ledger))
  if pause.is_approved { pause.step } else { none }
}

// It's among the records, which git ignores, so that a checkout can't bring an approval back.
fn pause_file(ledger: Ledger) -> Path { "{records_folder(ledger.folder)}/{pause_name}" }

fn save_pause(ledger: Ledger, pause: Pause) { io.save(pause_file(ledger), json.encode(pause)) }

fn read_pause(ledger: Ledger) -> Pause? {
  saved = io.read(pause_file(ledger)) catch io.Error { reason: :missing, .. } { return none }
  json.decode_saved<Pause>(saved) catch e {
    fail Damaged { file: pause_file(ledger).display(), reason: "{e}" }
  }
}
