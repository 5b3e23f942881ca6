// Tells her things on standard error, a line at a time.
import system

pub fn say(message: Str) { Log.line("picture-maze: {system.unquoted_line(message)}") }

pub fn report(exit_code: u8, message: Str) -> u8 {
  say(message)
  exit_code
}
