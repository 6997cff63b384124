// What a user can ask or tell instep, even while another copy is following the folder.
import io
import ./approval
import ./folder
import ./ledger { Ledger, Presence, Uncertain }
import ./output { say }
import ./own_files { records_folder }
import ./plan { Step }
import ./script { Script }
import ./wake

pub data Refused { message: Text }

fn open_ledger(state: Path) -> Ledger {
  Ledger.open(state, 5s) catch io.Error { reason: :busy, .. } {
    fail Refused { message: "steps are running, so try again when they've ended" }
  }
}

// What the ledger has. The scripts include one that's uncertain.
data Recorded { scripts: List<Script> = [], uncertain: Uncertain? = none }

// With no state folder there's nothing, and none is made.
fn read_ledger(state: Path) -> Recorded {
  if not io.exists(records_folder(state)) { return Recorded {} }
  ledger = open_ledger(state)
  Recorded { scripts: ledger.scripts(), uncertain: ledger.uncertain() }
}

// The steps that a pass would plan now, and what it would plan them from.
data Preview { applied: List<Script>, wanted: List<Script>, steps: List<Step> }

// There's no plan until it's known what the database has. So if a step is uncertain, this reports
// that and returns none.
fn preview(take recorded: Recorded, scripts: Path, state: Path) -> Preview? {
  if recorded.uncertain is some(found) {
    output.describe(:uncertain(found), state)
    return none
  }

  wanted = folder.read_scripts(scripts)
  applied = plan.with_undo_marks(recorded.scripts, wanted)
  steps = plan.steps(applied, wanted)
  Preview { applied, wanted, steps }
}

pub fn status(scripts: Path, state: Path) {
  recorded = read_ledger(state)
  for script in recorded.scripts {
    if recorded.uncertain?.step.script != script { say("applied: {script.name}") }
  }

  planned = preview(recorded, scripts, state) else return
  for step in planned.steps {
    mark = if step.section().loses_data {
      " (loses data, code {approval.code_of(step)})"
    } else {
      ""
    }

    say("planned: {step.title()}{mark}")
  }
}

// What `list_plan` found.
pub type Prospect = harmless | loses_data | uncertain

pub fn list_plan(scripts: Path, state: Path) -> Prospect {
  // It runs nothing, and only reads, apart from locking and syncing the records as it opens them.
  claim never uses programs
  claim never uses files except [files.read, io.lock, io.sync]

  planned = preview(read_ledger(state), scripts, state) else return :uncertain
  if planned.steps.is_empty() { say("nothing to do") }
  output.list_steps(planned.steps, plan.reasons(planned.applied, planned.wanted))
  if plan.loses_data(planned.steps) { :loses_data } else { :harmless }
}

pub fn show(state: Path, name: Str) {
  applied = open_ledger(state).scripts()
  saved = applied.first_where(script => script.name == name)
    else fail Refused { message: "{name} isn't applied" }
  output.print_file(saved.file_text())
}

pub fn approve(state: Path, code: Str) {
  // What's approved is the step or the plan that's paused, and only by its own code.
  claim before approval.save_pause(_, saved) {
    last approval.read_pause returned some(paused)
      and saved.request() == paused.request()
      and saved.request().code() == code
  }

  ledger = open_ledger(state)
  request = approval.paused_request(ledger, code)
    else fail Refused { message: "no step with the code {code} is waiting for approval" }
  wake.send(state)
  approval.grant(ledger, request)
  say("approved: {request.title()}")
}

pub fn resolve(state: Path, name: Str, presence: Presence) {
  // The ledger is told what the user said, and only if they named the uncertain script.
  claim before Ledger.conclude(_, concluded) {
    concluded == presence
      and last Ledger.uncertain returned some(found)
      and found.step.script.name == name
  }

  var ledger = open_ledger(state)
  if ledger.uncertain()?.step.script.name != name {
    fail Refused { message: "{name} isn't uncertain" }
  }

  wake.send(state)
  ledger.conclude(presence)
  say("resolved: {name} is {presence.name}")
}
