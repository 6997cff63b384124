// What the user sees. Names come from files that others wrote, so control characters are replaced.
import printf
import system
import ./follow { Outcome }

// Flushes each line, so that it comes before whatever a command prints next.
pub fn say(line: Str) {
  Console.print(printf.replace_control_chars(line))
  _ = Stdout.flush()
}

pub fn complain(message: Str) { Log.line("instep: {system.unquoted_line(message)}") }

pub fn describe(outcome: Outcome) {
  match outcome {
    :in_step(count) => say("in step: {count.with_noun("script", "scripts")} applied")
    :paused(step) => say("paused: {step.title()} loses data")
    :uncertain(uncertain) => say("uncertain: {uncertain.step.title()}: {uncertain.reason}")
    :not_done(step, reason) => complain("{step.title()} changed nothing: {reason}")
  }
}
