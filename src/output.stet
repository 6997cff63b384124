// What the user sees. Names come from files that others wrote, so control characters are replaced.
import io
import printf
import shlex
import system
import ./approval
import ./outcome { Outcome }
import ./own_files
import ./plan { Reason, Step }

// Flushes each line, so that it comes before whatever a command prints next.
pub fn say(line: Str) {
  Console.print(printf.replace_control_chars(line))
  _ = Stdout.flush()
}

// Prints the exact bytes, since they may be piped to a database.
pub fn print_file(text: Str) { io.write_stdout(text) }

pub fn complain(message: Str) { Log.line("instep: {system.unquoted_line(message)}") }

// The commands that this suggests can be pasted into a shell as they are.
pub fn describe(outcome: Outcome, state: Path) {
  instep = if state.display() == own_files.default_state {
    "instep"
  } else {
    "instep --state={as_word(state.display())}"
  }

  match outcome {
    :in_step(count) => say("in step: {count.with_noun("script", "scripts")} applied")
    :paused(step) => {
      say("paused: {step.title()} loses data")
      quote_instructions(step)
      say("  To go on, run: {instep} approve {approval.code_of(step)}")
    }
    :plan_paused(steps, reasons) => {
      list_steps(steps, reasons)
      losing = steps.count(step => step.section().loses_data)
      say("paused: {steps.size.with_noun("step")}, {losing.with_commas()} losing data")
      say("  To go on, run: {instep} approve {approval.code_of_plan(steps)}")
    }
    :uncertain(uncertain) => {
      name = as_operand(uncertain.step.script.name)
      say("uncertain: {uncertain.step.title()}: {uncertain.reason}")
      say("  Look at the database, and finish or reverse the step by hand if it's half done.")
      say("  For its instructions, run: {instep} show {name}")
      say("  If the database has the script's changes, run: {instep} resolve {name} applied")
      say("  If it has none of them, run: {instep} resolve {name} undone")
    }
    :unreadable(reason) => complain(reason)
    :not_done(step, reason) => complain("{step.title()} changed nothing: {reason}")
  }
}

pub fn list_steps(steps: [Step], reasons: [Reason]) {
  require reasons.size == steps.size

  for at, step in steps {
    loses_data = step.section().loses_data
    mark = if loses_data { ", loses data" } else { "" }
    say("planned: {step.title()} ({reasons[at].phrase()}{mark})")
    if loses_data { quote_instructions(step) }
  }
}

fn quote_instructions(step: Step) {
  for line in step.section().instructions.trim().lines() { say("  | {line.replace("\t", "  ")}") }
}

fn as_operand(name: Str) -> Text {
  if name.starts_with("-") { "-- {as_word(name)}" } else { as_word(name) }
}

// If `say` would alter the name, the shell is left to spell it out.
fn as_word(name: Str) -> Text {
  if printf.replace_control_chars(name) == name { return shlex.quote(name) }
  escaped = system.raw_name_bytes(name).map(byte => {
    is_plain = byte.is_letter() or byte.is_digit() or byte is '_' | '.' | '/'
    if is_plain { "{Char(byte)}" } else { "\\{Int(byte).to_radix(8, width: 3)}" }
  })

  "\"$(printf '{escaped.join("")}')\""
}
