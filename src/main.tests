// These tests run the real main, and the real C code, on a simulated machine.
import server/scenarios { CommandResult, run_command, write_file }
import ./legacy { Legacy }

const desk: [u8] = embed "../examples/desk.txt"
const desk_reference: Str = embed "../examples/desk.reference"

fn with_desk(scene: fn()) {
  scenarios.run(main, autostart: false, () => {
    write_file("desk.bkb", Legacy.pack(desk))
    scene()
  })
}

test "the example's reference" with scenarios {
  with_desk(() => {
    expect run_command("reference desk.bkb") == CommandResult { stdout: desk_reference }
  })
}

fn refusal(message: Str) -> CommandResult {
  CommandResult { exit_code: 2, stderr: "chordbook: {message}.\n" }
}

test "a wrong file or command line gets one line, and the help is speakable" with scenarios {
  with_desk(() => {
    write_file("text", "mode a")
    expect run_command("reference text") == refusal("at byte 0, this is not a packed binding file")
    expect run_command("reference x") == refusal("\"x\": no such file or folder")
    expect run_command("") == refusal("a command is needed. For help, run chordbook help")
    for arguments in ["help", "--help", "reference --help"] {
      expect run_command(arguments) == CommandResult { stdout: help.join("\n") + "\n" }
    }
  })
}
