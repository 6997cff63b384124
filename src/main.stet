// The command line.
import cli
import io
import ./folder
import ./output { complain, say }
import ./script { Malformed }

// Keeps a development database in step with a folder of migration scripts.
data Options {
  scripts: cli.File?,  // the folder of scripts (default: migrations)
  action: Action,
}

type Action =
  | status  // list the scripts in order

Options is cli.Cli { scripts as "--scripts FOLDER", action as "COMMAND" }

fn run(options: Options) {
  scripts: Path = options.scripts?.path() else "migrations"
  match options.action {
    :status => for script in folder.read_scripts(scripts) { say(script.name) }
  }
}

fn main() -> u8 {
  options = cli.read<Options>("instep") catch e { return cli.report(e) }
  run(options) catch failure {
    complain(match failure {
      Malformed(e) => e.message()
      io.Error(e) => e.unquoted()
    })

    return 1
  }

  0
}
