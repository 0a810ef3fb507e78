// What the program tells the crew.
import io
import printf

// A command can't go on. The message says why.
pub data Refused { message: Text }

pub Refused is Shown {
  fn text(self) -> Text { @message }
}

// Prints a line at once, since whoever reads it may be waiting to act on it.
pub fn announce(message: Str) { io.write_stdout("{printf.replace_control_chars(message)}\n") }

pub fn warn(message: Str) {
  io.print_error("dive: {printf.replace_control_chars(message)}")
}
