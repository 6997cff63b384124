// The pause before a step or a plan that loses data, and the user's approval of it.
//
// Both are kept in one file in the state folder, under the ledger's lock.
import codec
import io
import json { Json }
import sha256
import ./ledger { Damaged, Ledger }
import ./own_files { OwnFile }
import ./plan { Step }

// What the user is asked to approve.
pub type Request = step(Step) | plan(List<Step>)

// A step's pause is saved as it always was, since the watcher that reads it may be an older instep.
pub data Pause { step: Step?, plan: List<Step>?, is_approved: Bool }
  where (step is none) != (plan is none)

Pause is Json { is_saved = true }

fn Pause.new(request: Request, is_approved: Bool) -> Pause {
  match request {
    :step(step) => Pause { step, plan: none, is_approved }
    :plan(steps) => Pause { step: none, plan: steps, is_approved }
  }
}

pub fn Pause.request(self) -> Request {
  if @step is some(step) { :step(step) } else { :plan(@plan else panic("it has one of the two")) }
}

// The user approves a step by this code and not by its script's name, since the script may have
// been edited again since they looked.
pub fn code_of(step: Step) -> Text { short_hash(json.encode(step)) }

pub fn code_of_plan(steps: [Step]) -> Text { short_hash(steps.map(step => code_of(step)).join("")) }

fn short_hash(text: Str) -> Text { codec.hex(sha256.sha256(text)[..4]) }

pub fn Request.code(self) -> Text {
  match self {
    :step(step) => code_of(step)
    :plan(steps) => code_of_plan(steps)
  }
}

pub fn Request.title(self) -> Text {
  match self {
    :step(step) => step.title()
    :plan(steps) => steps.size.with_noun("step")
  }
}

pub fn ask(ledger: Ledger, request: Request) {
  claim before save_pause(_, pause) { pause.request() == request and not pause.is_approved }

  save_pause(ledger, Pause(request, false))
}

pub fn paused_request(ledger: Ledger, code: Str) -> Request? {
  request = (try read_pause(ledger.folder)).request()
  if request.code() == code { request } else { none }
}

pub fn grant(ledger: Ledger, request: Request) { save_pause(ledger, Pause(request, true)) }

// Ends the pause, and returns its request if that was approved. The approval is gone from the disk
// before anyone can act on it, so not even a crash lets it count twice.
pub fn collect(ledger: Ledger) -> Request? {
  claim if succeeds and result is some(request) {
    (last read_pause returned some(pause) and pause.is_approved and pause.request() == request)
      and any io.remove(path, durable) returned _ { path == pause_file(ledger.folder) and durable }
  }

  pause = try read_pause(ledger.folder)
  io.remove(pause_file(ledger.folder))
  if pause.is_approved { pause.request() } else { none }
}

// Runs work that has to come before `collect`. If it finds the state folder damaged, nothing can be
// planned, so this ends a plan's pause and any approval of it, which would otherwise count once the
// damage was mended. That's safe without the ledger's lock, since it can only take an approval
// away.
pub inline fn abandon_plan_on_damage<T>(
  state: Path,
  work: fn() -> T fails Damaged | io.Error,
) -> T {
  work() catch Damaged(damage) {
    if read_pause(state)?.plan is not none { io.remove(pause_file(state)) }
    fail damage
  }
}

// It's among the records, which git ignores, so that a checkout can't bring an approval back.
fn pause_file(state: Path) -> Path { OwnFile.pause.path(state) }

fn save_pause(ledger: Ledger, pause: Pause) {
  io.save(pause_file(ledger.folder), json.encode(pause))
}

fn read_pause(state: Path) -> Pause? {
  saved = io.read(pause_file(state)) catch io.Error { reason: :missing, .. } { return none }
  json.decode_saved<Pause>(saved) catch e {
    fail Damaged { file: pause_file(state).display(), reason: "{e}" }
  }
}
