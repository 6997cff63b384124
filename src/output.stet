// What the user sees. Names come from files that others wrote, so control characters are replaced.
import printf
import system

// Flushes each line, so that it comes before whatever a command prints next.
pub fn say(line: Str) {
  Console.print(printf.replace_control_chars(line))
  _ = Stdout.flush()
}

pub fn complain(message: Str) { Log.line("instep: {system.unquoted_line(message)}") }
