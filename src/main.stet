// The command line.
import cli
import io
import ./folder
import ./output { complain, say }
import ./plan
import ./script { Malformed }

// Keeps a development database in step with a folder of migration scripts.
data Options {
  scripts: cli.File?,  // the folder of scripts (default: migrations)
  action: Action,
}

type Action =
  | status  // list the steps that are planned

Options is cli.Cli { scripts as "--scripts FOLDER", action as "COMMAND" }

fn run(options: Options) {
  scripts: Path = options.scripts?.path() else "migrations"
  match options.action {
    :status => for step in plan.steps([], folder.read_scripts(scripts)) { say(step.title()) }
  }
}

fn main() -> u8 {
  options = cli.read<Options>("instep") catch e { return cli.report(e) }
  run(options) catch failure {
    complain(match failure {
      Malformed(e) => e.message()
      io.Error(e) => e.unquoted()
    })

    return 1
  }

  0
}
