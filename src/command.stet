// Runs the user's command on one step's instructions.
import cli
import exec
import io
import ./ledger { Ledger }
import ./own_files { OwnFile }
import ./plan { Step }

pub data UserCommand {
  program: cli.Setting,
  arguments: List<Text>,
  // The exit codes by which it says that it failed, and left the database as it was.
  rollback_codes: List<RollbackCode>,
}

// A shell uses the higher codes for a program that was killed, which may not have rolled back.
pub type RollbackCode = Int where 1 <= it <= 127

pub type Ending =
  | exited(Int)
  | not_started(Text)  // It certainly never ran.
  | cut_short(Text)    // It may have done any part of its work.

// How long a process that the command leaves behind has to exit, before it's killed.
const leftover_grace = 2s

fn input_file(ledger: Ledger) -> Path { OwnFile.input.path(ledger.folder) }

pub fn run(command: UserCommand, ledger: Ledger, step: Step) -> Ending {
  // The command is started at most once, and its input is the step's own section.
  claim never uses programs except [exec.run, Exec.from_file]
  claim exec.run.calls.size <= 1
  claim before exec.run(_, options) {
    last io.save(path, contents, _) returned _
      and options.input == :file(path, :read)
      and contents == step.section().instructions.bytes
  }

  // All that it starts is killed with instep, and has the ledger's lock until then.
  claim before exec.run(_, options) {
    last Exec.from_file(file, _) returned :ok(lent)
      and file == ledger.lock.file
      and options.extra_fds.has(lent.id())
      and options.group is :tree(_)
  }

  // It only reports the exit code that the command gave, and only if nothing had to be killed.
  claim if result is :exited(code) {
    last exec.run returned ran and ran.complete and ran.status == :exited(code)
  }

  // It only says that the command never ran if it wasn't tried, or the system refused to start it.
  claim if result is :not_started(_) {
    exec.run never called or any exec.run failed error { was_refused(error.result.status) }
  }

  // The input is a file and not a pipe, which a crash could cut off in the middle of a statement.
  save_input(ledger, step) catch e { return :not_started(e.unquoted()) }

  lock = match Exec.from_file(ledger.lock.file, 0) {
    :ok(lent) => lent
    :failed(cause) => return :not_started("the lock couldn't be shared: {cause}")
  }

  options = exec.Start {
    input: :file(input_file(ledger), :read),
    output: :inherit,
    error: :inherit,
    // If instep is killed, the whole tree is too, and holds the ledger's lock until it's gone. So
    // nobody can resolve a step that's still running.
    group: :tree(leftover_grace),
    extra_fds: [lock.id()],
    env: [
      exec.Variable { name: "INSTEP_SCRIPT", value: step.script.name },
      exec.Variable { name: "INSTEP_DIRECTION", value: step.direction.name },
    ],
  }

  program = exec.any_program(command.program.setting(), command.arguments)
  ending_of(exec.run(program, options) catch e { e.result }, command.program.text())
}

// The old file goes first, or the new one would get its mode, which git may have reset.
fn save_input(ledger: Ledger, step: Step) {
  io.remove(input_file(ledger), durable: false)
  io.save(input_file(ledger), step.section().instructions, durable: false)
}

fn ending_of(run: exec.RunResult, program: Str) -> Ending {
  match run.status {
    :exited(_) if not run.complete =>
      :cut_short("the command left a process running, which was killed")
    :exited(code) => :exited(code)
    :killed(signal) => :cut_short("the command was killed by signal {signal}")
    :needs_terminal => :cut_short("the command was stopped when it tried to use the terminal")
    :timed_out | :too_large | :canceled => :cut_short("the command was stopped")
    :failed(:busy | :canceled | :other) => :cut_short("the command may or may not have started")
    :failed(cause) => :not_started("can't run {program}: {cause}")
    :not_runnable => :not_started("can't run {program}: it isn't a program")
  }
}

spec fn was_refused(status: exec.ExitStatus) -> Bool {
  status is :not_runnable or (status is :failed(cause) and cause is not :busy | :canceled | :other)
}
