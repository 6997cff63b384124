// The command line.
import cli
import io
import sockets
import system
import ./approval
import ./command { RollbackCode, UserCommand }
import ./follow { Retries, Setup }
import ./ledger { Damaged, Ledger, Presence }
import ./outcome { Outcome }
import ./output { complain }
import ./own_files
import ./requests { Refused }
import ./script { Malformed }
import ./watcher
import ./watcher_lock

// `command.run` is the only way to the database, so the claims below cover every step.
claim never uses programs except [command.run]

// Each run of a step has its own doubt in the ledger, which was saved first.
claim before command.run(_, _, step) inside follow.try_step {
  (last Ledger.begin(_, begun) returned _ and begun == step) and command.run never called
}

// Only the step's own ending or the user can lift that doubt.
claim never uses Ledger.conclude except [follow.take_step, requests.resolve]

// No step runs if the ledger had an uncertain one when the pass began.
claim before command.run(_, _, _) { last Ledger.uncertain returned none }

// Steps only run in a pass, which works from the snapshot that the folder last settled on.
claim never uses command.run except [follow.run_pass]

claim before follow.run_pass(_, snapshot, _) {
  last watcher.Watcher.settle returned settled and settled == snapshot
}

// A step that loses data only runs on an approval of exactly that step, or of a plan with it.
claim before command.run(_, _, step) {
  if step.section().loses_data {
    last approval.collect returned some(approved) and match approved {
      :step(only) => only == step
      :plan(steps) => steps.has(step)
    }
  }
}

// Only the user can give that approval.
claim never uses approval.save_pause except [approval.ask, requests.approve]

// The database is only said to be in step if the last pass found it so.
claim before output.describe(outcome, _) {
  if outcome is :in_step(_) { last follow.run_pass returned ended and ended == outcome }
}

// Keeps a development database in step with a folder of migration scripts.
data Options {
  scripts: cli.File?,  // the folder of scripts (default: migrations)
  state: cli.File?,    // where to record what was applied (default: .instep)
  action: Action,
}

type Action =
  | watch(Following)     // keep the database in step until stopped
  | sync(Following)      // bring the database in step once
  | status               // show what's applied, and the steps that are planned
  | plan                 // list the planned steps, with the reason for each
  | approve(code: Text)  // allow the paused step or plan to lose data
  | show(script: Text)   // print a script as it was when it was applied
  // say whether an uncertain script is applied or undone
  | resolve(script: Text, presence: Presence)

data Following {
  settle: QuietTime = 500ms,        // how long the folder has to be unchanged
  rolled_back: List<RollbackCode>,  // an exit code that means it failed and changed nothing
  retries: Retries = 0,             // how many times to retry a step after a --rolled-back code
  ask_first: Bool,                  // if a plan loses data, pause before all of it
  program: cli.Setting,             // runs the instructions on its standard input
  arguments: cli.Rest,
}

type QuietTime = Duration where it >= 0s

Options is cli.Cli {
  scripts as "--scripts FOLDER"
  state as "--state FOLDER"
  action as "COMMAND"
}

Following is cli.Cli {
  settle as "--settle DURATION"
  rolled_back as "--rolled-back CODE"
  retries as "--retries N"
  ask_first as "--ask-first"
  program as "PROGRAM"
  arguments as "ARGUMENT"
}

table exit_code(outcome: Outcome) -> u8 {
  :in_step(_)        => 0
  :not_done(_, _)    => 1
  :unreadable(_)     => 1
  :paused(_)         => 3
  :plan_paused(_, _) => 3
  :uncertain(_)      => 4
}

fn Following.setup(self, scripts: Path, state: Path) -> Setup {
  command = UserCommand {
    program: @program,
    arguments: @arguments.texts(),
    rollback_codes: @rolled_back,
  }

  Setup { scripts, state, quiet_time: @settle, asks_first: @ask_first, retries: @retries, command }
}

fn sync(setup: Setup) -> u8 {
  claim if succeeds and result == 0 { last follow.run_pass returned some(:in_step(_)) }

  outcome = follow.sync(setup) else return 1
  output.describe(outcome, setup.state)
  exit_code(outcome)
}

fn run(options: Options) -> u8 {
  scripts: Path = options.scripts?.path() else "migrations"
  state: Path = options.state?.path() else "{own_files.default_state}"
  match options.action {
    :watch(following) =>
      follow.watch(following.setup(scripts, state), outcome => output.describe(outcome, state))
    :sync(following) => return sync(following.setup(scripts, state))
    :status => requests.status(scripts, state)
    :plan => return match requests.list_plan(scripts, state) {
      :harmless => 0
      :loses_data => 3
      :uncertain => 4
    }
    :approve(code) => requests.approve(state, code)
    :show(name) => requests.show(state, name)
    :resolve(name, presence) => requests.resolve(state, name, presence)
  }

  0
}

fn run_and_report(options: Options) -> u8 {
  run(options) catch failure {
    message = match failure {
      io.Error { reason: :canceled, .. } => return 1  // The user asked for that.
      io.Error(e) => e.unquoted()
      Malformed(e) => e.message()
      Damaged(e) => "{e.file} is damaged: {e.reason}"
      Refused(e) => e.message
      watcher_lock.Problem(problem) => problem.message
    }

    complain(message)
    1
  }
}

fn main() -> u8 {
  // A script may hold a password. This doesn't change the umask, which the command inherits.
  system.private_file_modes()

  options = cli.read<Options>("instep") catch e { return cli.report(e) }
  (code, received) =
    sockets.until_signal([:int, :term, :hup], forever, () => run_and_report(options))
  if received is some(signal) { Signals.exit_with_signal(signal) }
  code
}
