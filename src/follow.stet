// Brings the database in step with the folder, one recorded step at a time.
import ./command { UserCommand }
import ./folder
import ./ledger { Ledger, Presence, Uncertain }
import ./output { say }
import ./plan { Step }

pub data Setup { scripts: Path, state: Path, command: UserCommand }

// How a pass over the folder ended.
pub type Outcome =
  | in_step(script_count: Size)
  | paused(Step)
  | uncertain(Uncertain)
  | not_done(Step, reason: Text)  // The step failed, and left the database as it was.

pub fn run_pass(setup: Setup) -> Outcome {
  var ledger = Ledger.open(setup.state, forever)
  if ledger.uncertain() is some(uncertain) { return :uncertain(uncertain) }

  wanted = folder.read_scripts(setup.scripts)
  for step in plan.steps(ledger.scripts(), wanted) {
    if step.section().loses_data { return :paused(step) }
    if take_step(setup, edit ledger, step) is some(outcome) { return outcome }
  }

  :in_step(wanted.size)
}

// Returns none if the step was done.
fn take_step(setup: Setup, edit ledger: Ledger, step: Step) -> Outcome? {
  say(step.title())
  ledger.begin(step)
  (before, after): (Presence, Presence) = if step.direction is :apply {
    (:undone, :applied)
  } else {
    (:applied, :undone)
  }

  reason = match command.run(setup.command, ledger, step) {
    :exited(0) => {
      ledger.conclude(after)
      return none
    }
    :not_started(reason) => {
      ledger.conclude(before)
      return :not_done(step, reason)
    }
    :exited(code) => "the command exited with {code}"
    :cut_short(reason) => reason
  }

  ledger.explain(reason)
  :uncertain(Uncertain { step, reason })
}
