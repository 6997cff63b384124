// Brings the database in step with the folder, one recorded step at a time.
import tasks
import ./approval
import ./command { Ending, RollbackCode, UserCommand }
import ./flat_layout
import ./gitignore
import ./ledger { Ledger, Uncertain }
import ./outcome { Outcome }
import ./output { say }
import ./plan { Step }
import ./privacy
import ./script { Script }
import ./wake
import ./watcher { Snapshot, Watcher }
import ./watcher_lock { Problem }

pub data Setup {
  scripts: Path,
  state: Path,
  quiet_time: Duration,
  asks_first: Bool,
  retries: Retries,
  command: UserCommand,
}

pub type Retries = Int where 0 <= it <= 100

const retry_delay = 1s

// Returns none if the task is canceled.
pub fn sync(setup: Setup) -> Outcome? {
  var watcher = start(setup)
  catch_up(setup, edit watcher)
}

// Runs until the task is canceled.
pub fn watch(setup: Setup, report: fn(Outcome)) {
  // A step that failed and changed nothing is only planned again after a save.
  claim before catch_up(_, _) {
    after catch_up returned some(:not_done(_, _)) { Watcher.wait_for_save returned true }
  }

  var watcher = start(setup)
  say("watching {setup.scripts.display()} (Ctrl-C stops after the current step, or twice at once)")
  while catch_up(setup, edit watcher) is some(outcome) {
    report(outcome)
    if outcome is not :not_done(_, _) {
      watcher.wait_for_change_or_wake()
    } else if not watcher.wait_for_save() {
      return
    }
  }
}

fn start(setup: Setup) -> Watcher {
  ledger.create_if_missing(setup.state)
  privacy.protect_copies(setup.state)
  if flat_layout.is_watching(setup.state, watcher_lock.exit_wait) { fail Problem.already_running }

  flat_layout.remove_leftovers(setup.state)
  approval.abandon_plan_on_damage(setup.state, () => gitignore.hide_records(setup.state))
  Watcher(setup.scripts, setup.state, setup.quiet_time)
}

fn catch_up(setup: Setup, edit watcher: Watcher) -> Outcome? {
  loop {
    snapshot = try watcher.settle()
    if run_pass(setup, snapshot, edit watcher) is some(outcome) { return outcome }
  }
}

// Returns none if the folder changes meanwhile, which makes the rest of the plan out of date,
// or if the task is canceled.
fn run_pass(setup: Setup, snapshot: Snapshot, edit watcher: Watcher) -> Outcome? {
  // The plan is from this database's ledger to the snapshot. So an unreadable folder has no plan.
  claim before Ledger.open(folder, _) { folder == setup.state }
  claim before plan.steps(applied, wanted) {
    (last Ledger.scripts returned saved and saved == applied)
      and snapshot is :scripts(found)
      and found == wanted
      and command.run never called
  }

  // By then the ledger has every mark that the folder gives an undo, so that it outlasts the file.
  claim before plan.steps(applied, wanted) {
    every saved in applied {
      every script in wanted {
        if script.down.loses_data
            and (script.name == saved.name or script.down.instructions == saved.down.instructions) {
          saved.down.loses_data
        }
      }
    }
  }

  // A pass collects one approval, before any step. One that loses data only runs if that allows it.
  claim approval.collect.calls.size <= 1
  claim before command.run(_, _, step) {
    approval.collect returned _ and if step.section().loses_data { is_allowed_next(step) }
  }

  // With --ask-first, not even a harmless step runs unapproved if its plan loses data.
  claim before command.run(_, _, _) {
    if setup.asks_first {
      is_approved_whole() or last plan.steps returned planned and is_harmless(planned)
    }
  }

  // A plan is paused before any of it has run, and the steps to show are those saved for approval.
  claim if succeeds and result is some(:plan_paused(shown, reasons)) {
    command.run never called
      and (last plan.steps returned planned and planned == shown)
      and (last approval.ask(_, asked) returned _ and asked == :plan(shown))
      and reasons.size == shown.size
  }

  // A plan that's approved or harmless never pauses, and only --ask-first pauses a whole one.
  claim before approval.ask(_, asked) {
    not is_approved_whole()
      and (last plan.steps returned planned and not is_harmless(planned))
      and (asked is :plan(_)) == setup.asks_first
  }

  // What the folder marks counts too, whatever was saved: no undo runs unapproved while the folder
  // says that undoing that script, or running those instructions to undo another, loses data.
  claim before command.run(_, _, step) {
    if step.direction is :undo and snapshot is :scripts(found) {
      every script in found {
        if script.down.loses_data
            and (script.name == step.script.name
              or script.down.instructions == step.script.down.instructions) {
          is_allowed_next(step)
        }
      }
    }
  }

  // It only runs the plan's first step that has yet to succeed, and only reports success once they
  // all have.
  claim before command.run(_, _, step) {
    last plan.steps returned planned and planned.get(success_count()) == step
  }

  claim if succeeds and result is some(:in_step(_)) {
    last plan.steps returned planned and success_count() == planned.size
  }

  // Without --retries, and in an approved plan, nothing runs after a failure, so no step runs
  // twice.
  claim before command.run(_, _, _) {
    if setup.retries == 0 or is_approved_whole() { command.run.calls.size == success_count() }
  }

  // Each step is taken once, with no more retries than the user allows.
  claim never uses command.run except [take_step]
  claim before take_step(_, _, _, step, retries) {
    (last plan.steps returned planned and planned.get(take_step.calls.size) == step)
      and retries <= setup.retries
  }

  // It looks for a change to the folder before each try, and after the last one.
  claim before command.run(_, _, _) { is_folder_unchanged() }
  claim if succeeds and result is some(:in_step(_)) { is_folder_unchanged() }

  // Success doesn't rest on inotify alone: the folder was listed after the last step.
  claim if succeeds and result is some(:in_step(_)) {
    Watcher.list_folder returned _
      and after command.run returned _ { Watcher.list_folder returned _ }
  }

  var ledger = approval.abandon_plan_on_damage(setup.state, () => Ledger.open(setup.state, forever))

  // This pass acts on every answer so far, so none of them calls for another.
  wake.forget(setup.state)
  approved = approval.collect(ledger)
  if ledger.uncertain() is some(uncertain) { return :uncertain(uncertain) }
  wanted = match snapshot {
    :scripts(scripts) => scripts
    :unreadable(reason) => return :unreadable(reason)
  }

  ledger.save_undo_marks(wanted)
  applied = ledger.scripts()
  planned = plan.steps(applied, wanted)
  is_plan_approved = approved is some(:plan(steps)) and steps == planned
  must_ask_first = setup.asks_first and plan.loses_data(planned) and not is_plan_approved
  for index, step in planned {
    invariant ledger.recorded() == plan.replayed(applied, planned[..index])
    invariant success_count() == index and take_step.calls.size == index
    invariant if setup.retries == 0 or is_plan_approved or index == 0 {
      command.run.calls.size == index
    }

    if is_interrupted(edit watcher) { return none }

    if must_ask_first {
      approval.ask(ledger, :plan(planned))
      return :plan_paused(planned, plan.reasons(applied, wanted))
    }

    // A step's approval was given for the database as it then was, so it lapses if another step
    // comes first.
    is_approved = is_plan_approved or (index == 0 and approved == :step(step))
    if step.section().loses_data and not is_approved {
      approval.ask(ledger, :step(step))
      return :paused(step)
    }

    // An approval is good for one run of each step that it covers.
    retries = if is_plan_approved or step.section().loses_data { 0 } else { setup.retries }
    stopped = take_step(setup, edit ledger, edit watcher, step, retries)
    if stopped is some(outcome) { return outcome }
  }

  // This is a rule, and not a step of a proof: success means that the ledger matches the snapshot.
  prove if plan.are_distinct(wanted) { plan.is_in_step(ledger.recorded(), wanted) }

  watcher.list_folder()
  if watcher.has_changed() { none } else { :in_step(wanted.size) }
}

// Whether the pass has an approval of this step alone and has run no other, or one of its whole
// plan in which this step comes next.
spec fn is_allowed_next(step: Step) -> Bool {
  last approval.collect returned some(approved) and match approved {
    :step(only) => only == step and command.run never called
    :plan(steps) => is_approved_whole() and steps.get(command.run.calls.size) == step
  }
}

// Whether the pass has an approval of exactly the steps that it planned, in that order.
spec fn is_approved_whole() -> Bool {
  last approval.collect returned some(:plan(steps))
    and last plan.steps returned planned
    and planned == steps
}

spec fn is_harmless(planned: [Step]) -> Bool {
  every step in planned { not step.section().loses_data }
}

// Whether the watcher has been asked since the last try ended, and has found no change.
spec fn is_folder_unchanged() -> Bool {
  (last Watcher.has_changed returned false)
    and after command.run returned _ { Watcher.has_changed returned false }
}

spec fn success_count() -> Int { command.run.calls.count(call => call.result is :exited(0)) }

spec fn was_rolled_back(ending: Ending, setup: Setup) -> Bool {
  any code in setup.command.rollback_codes { ending == :exited(code) }
}

fn is_interrupted(edit watcher: Watcher) -> Bool { watcher.has_changed() or tasks.is_canceled() }

// Returns none if the step was done, and otherwise how its last try ended.
fn take_step(
  setup: Setup,
  edit ledger: Ledger,
  edit watcher: Watcher,
  step: Step,
  retries: Retries,
) -> Outcome? {
  // Only a try that was rolled back is followed by another, so not one that succeeded, may be half
  // done or couldn't start.
  claim command.run.calls.size <= retries + 1
  claim before command.run(_, _, tried) {
    tried == step and every command.run returned ending { was_rolled_back(ending, setup) }
  }

  // Between tries too, the ledger is only told what the last one certainly did.
  claim before Ledger.conclude(_, presence) {
    last command.run returned ending
      and (ending is :exited(0) | :not_started(_) or was_rolled_back(ending, setup))
      and (presence is :applied) == ((ending is :exited(0)) == (step.direction is :apply))
  }

  // The ledger ends up with what the step did, or as it was if the step did nothing.
  claim if succeeds and result is none {
    success_count() == 1 and ledger.recorded() == plan.after_step(old ledger.recorded(), step)
  }

  claim if succeeds and result is some(:not_done(_, _)) {
    ledger.recorded() == old ledger.recorded()
  }

  // A request to stop lets a try finish, since cutting it short would make the step uncertain.
  var failure = try tasks.uncanceled(forever, () => try_step(setup, edit ledger, step))
  for retry in 1..=retries {
    invariant command.run.calls.size == retry and success_count() == 0
    invariant if failure.verdict is :rolled_back(_) {
      every command.run returned ending { was_rolled_back(ending, setup) }
    }

    invariant last command.run returned ending
      and (failure.verdict is :rolled_back(_)) == was_rolled_back(ending, setup)
    invariant is_recorded(step, failure, old ledger.recorded(), ledger.recorded())

    // After any other failure, the command can't be started or the step may be half done.
    :rolled_back(reason) = failure.verdict else break
    if is_interrupted(edit watcher) { break }

    say("retry {retry} of {retries}: {reason}")
    _ = tasks.sleep(retry_delay)
    if is_interrupted(edit watcher) { break }

    failure = try tasks.uncanceled(forever, () => try_again(setup, edit ledger, step))
  }

  failure.outcome
}

// A try that didn't do its step. The ledger already has the outcome, in case it's the last.
data Failure { verdict: Verdict, outcome: Outcome }

// Whether a try left the ledger with what it did, or as it was if it did nothing.
spec fn is_recorded(step: Step, failed: Failure?, was: [Script], now: [Script]) -> Bool {
  match failed {
    none => now == plan.after_step(was, step)
    some(failure) => if failure.outcome is :not_done(_, _) or failure.verdict is :rolled_back(_) {
      now == was
    } else {
      true
    }
  }
}

// Follows a try that was rolled back.
fn try_again(setup: Setup, edit ledger: Ledger, step: Step) -> Failure? {
  claim if succeeds {
    is_recorded(step, result, old ledger.recorded(), ledger.recorded())
  }

  if not ledger.is_in_place() { fail Problem.state_removed }

  // A failed undo kept its doubt through the wait, though its script is still applied.
  if step.direction is :undo { ledger.conclude(:applied) }
  prove ledger.recorded() == old ledger.recorded()

  try_step(setup, edit ledger, step)
}

// Returns none if the step was done.
fn try_step(setup: Setup, edit ledger: Ledger, step: Step) -> Failure? {
  // The doubt is only lifted once the command has ended, and as its verdict says.
  claim before judge(judged, codes) {
    (last command.run returned ended and ended == judged) and codes == setup.command.rollback_codes
  }

  claim before Ledger.conclude(_, presence) {
    last judge returned verdict
      and verdict is not :uncertain(_)
      and (step.direction is :apply or verdict is not :rolled_back(_))
      and (presence is :applied) == ((verdict is :done) == (step.direction is :apply))
  }

  claim if succeeds {
    is_recorded(step, result, old ledger.recorded(), ledger.recorded())
  }

  say(step.title())

  // allow(slow-guard): looking through the ledger costs far less than starting the command.
  ledger.begin(step)
  ending = command.run(setup.command, ledger, step)

  // A step can take long enough for the user to start again, with a new database and a new ledger.
  if not ledger.is_in_place() { fail Problem.state_removed }
  verdict = judge(ending, setup.command.rollback_codes)

  // An undo whose last try fails is left to the user even if it was rolled back, because no edit
  // can mend the saved instructions, and resolving the step is the only way past them.
  match (verdict, step.direction) {
    (:done, _) => {
      ledger.conclude(if step.direction is :apply { :applied } else { :undone })
      none
    }
    (:not_started(reason), _) | (:rolled_back(reason), :apply) => {
      ledger.conclude(if step.direction is :apply { :undone } else { :applied })
      Failure { verdict, outcome: :not_done(step, reason) }
    }
    (:uncertain(reason), _) | (:rolled_back(reason), :undo) => {
      ledger.explain(reason)
      Failure { verdict, outcome: :uncertain(Uncertain { step, reason }) }
    }
  }
}

// What a try did to the database, and why if it didn't do its step.
type Verdict = done | not_started(Text) | rolled_back(Text) | uncertain(Text)

fn judge(ending: Ending, rollback_codes: [RollbackCode]) -> Verdict {
  claim (result is :done) == (ending is :exited(0))

  // A step can only be tried again unasked if it never started, or the command said it rolled back.
  claim (result is :not_started(_)) == (ending is :not_started(_))
  claim (result is :rolled_back(_)) == any code in rollback_codes { ending == :exited(code) }

  match ending {
    :exited(0) => :done
    :exited(code) => {
      reason = "the command exited with {code}"
      if rollback_codes.any(listed => listed == code) {
        :rolled_back(reason)
      } else {
        :uncertain(reason)
      }
    }
    :not_started(reason) => :not_started(reason)
    :cut_short(reason) => :uncertain(reason)
  }
}
