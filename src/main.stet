// The command line.
import cli
import io
import ./command { UserCommand }
import ./folder
import ./follow { Outcome, Setup }
import ./ledger { Damaged, Ledger }
import ./output { complain, say }
import ./plan
import ./script { Malformed }

// Keeps a development database in step with a folder of migration scripts.
data Options {
  scripts: cli.File?,  // the folder of scripts (default: migrations)
  state: cli.File?,    // where to record what was applied (default: .instep)
  action: Action,
}

type Action =
  | sync(Following)  // bring the database in step once
  | status           // show what's applied, and the steps that are planned

data Following {
  program: cli.Setting,  // runs the instructions on its standard input
  arguments: cli.Rest,
}

Options is cli.Cli {
  scripts as "--scripts FOLDER", state as "--state FOLDER", action as "COMMAND"
}

Following is cli.Cli { program as "PROGRAM", arguments as "ARGUMENT" }

table exit_code(outcome: Outcome) -> u8 {
  :in_step(_)     => 0
  :not_done(_, _) => 1
  :paused(_)      => 3
  :uncertain(_)   => 4
}

fn sync(scripts: Path, state: Path, following: Following) -> u8 {
  command = UserCommand { program: following.program, arguments: following.arguments.texts() }
  ledger.create_if_missing(state)
  outcome = follow.run_pass(Setup { scripts, state, command })
  output.describe(outcome)
  exit_code(outcome)
}

fn status(scripts: Path, state: Path) {
  var applied = List<script.Script>()
  if io.exists(state) {
    records = Ledger.open(state, forever)
    if records.uncertain() is some(uncertain) { return output.describe(:uncertain(uncertain)) }
    applied = records.scripts()
  }

  for each in applied { say("applied: {each.name}") }
  for step in plan.steps(applied, folder.read_scripts(scripts)) {
    say("planned: {step.title()}{if step.section().loses_data { " (loses data)" } else { "" }}")
  }
}

fn run(options: Options) -> u8 {
  scripts: Path = options.scripts?.path() else "migrations"
  state: Path = options.state?.path() else ".instep"
  match options.action {
    :sync(following) => return sync(scripts, state, following)
    :status => status(scripts, state)
  }

  0
}

fn main() -> u8 {
  options = cli.read<Options>("instep") catch e { return cli.report(e) }
  run(options) catch failure {
    complain(match failure {
      Malformed(e) => e.message()
      Damaged(e) => "{e.file} is damaged: {e.reason}"
      io.Error(e) => e.unquoted()
    })

    1
  }
}
