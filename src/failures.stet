// The ways for a run to fail, each with its message and its exit code.
import io
import system

pub type Failure = bad_input(Text) | lost_output(Text) | disagreement

// Prints one line on standard error, and returns the exit code. 0 and 1 are for answers.
pub fn Failure.report(self) -> u8 {
  match self {
    :bad_input(message) => complain(2, message)
    :lost_output(message) => complain(3, message)
    :disagreement => complain(4, "the old module disagrees with this program, so nothing is listed")
  }
}

fn complain(exit_code: u8, message: Str) -> u8 {
  io.report(exit_code, "chordbook: {system.unquoted_line(as_sentence(message))}")
}

pub fn as_sentence(message: Str) -> Text {
  if message.ends_with("?") { message } else { "{message}." }
}
