// The one way to standard output.
import io
import ./failures { Failure }
import ./speech { Line }

pub spec fn has_printed(lines: [Line]) -> Bool {
  io.printed() == lines.flat_map(line => line.bytes + "\n")
}

pub fn speak(lines: [Line]) {
  claim if succeeds { has_printed(lines) }

  io.write_stdout(lines.flat_map(line => "{line}\n".into_bytes())) catch e {
    fail Failure.lost_output("the output is incomplete: {e}")
  }
}
