// These tests run the real main, and the real C code, on a simulated machine.
import server/scenarios {
  CommandResult, check_all_or_nothing, read_file_bytes, run_command, set_disk_fault, start_command,
  write_file,
}
import ./legacy { Legacy }

const desk: [u8] = embed "../examples/desk.txt"
const desk_reference: Str = embed "../examples/desk.reference"
const desk_conflicts: Str = embed "../examples/desk.conflicts"
const keys: [u8] = embed "../examples/keys.txt"
const usual: [u8] = embed "../examples/usual.txt"
const busy: [u8] = embed "../examples/busy.txt"
const traps: [u8] = embed "../examples/traps.txt"
const traps_conflicts: Str = embed "../examples/traps.conflicts"
const layers: [u8] = embed "../examples/layers.txt"
const small: [u8] = embed "../examples/small.txt"
const small_reference: Str = embed "../examples/small.reference"

const reports: List<Text> = [
  "reference desk.bkb",
  "conflicts desk.bkb",
  "how desk.bkb run undo",
  "what desk.bkb 1",
]

// Words that are no chords, and that each look like a different thing to a reader of options.
const bad_chords: List<Text> = [
  "99", "-", "-1", "-s1", "-x", "-x=1", "-hh", "-h1", "-help", "-from", "-from=a", "-spare",
]

fn with_packed(name: Str, source: [u8], scene: fn()) {
  scenarios.run(main, autostart: false, () => {
    write_file("{name}.txt", source)
    expect run_command("pack {name}.txt --out {name}.bkb") == CommandResult {}
    scene()
  })
}

fn with_desk(scene: fn()) { with_packed("desk", desk, scene) }

fn with_keys(scene: fn()) { with_packed("keys", keys, scene) }

fn answer(lines: [Str], exit_code: u8 = 0) -> CommandResult {
  CommandResult { exit_code, stdout: lines.join("\n") + "\n" }
}

fn help_answer() -> CommandResult { CommandResult { stdout: help.join("\n") + "\n" } }

fn refusal(message: Str) -> CommandResult {
  CommandResult { exit_code: 2, stderr: "chordbook: {message}.\n" }
}

fn goal_refusal() -> CommandResult {
  refusal(
    "after the file, how needs the word run and one command, or the word enter and one mode, "
      + "with hyphens for any spaces in the name"
  )
}

// ---- reference and conflicts ----

test "the reference gives the keys of each command and mode, or why it has none" with scenarios {
  with_desk(() => {
    expect run_command("reference desk.bkb") == CommandResult { stdout: desk_reference }
  })
}

test "the reference has a line for a mode that's only inherited" with scenarios {
  with_packed("small", small, () => {
    expect run_command("reference small.bkb") == CommandResult { stdout: small_reference }
  })
}

test "conflicts exits with 1 only if there are any" with scenarios {
  with_desk(() => {
    write_file("clean.bkb", Legacy.pack("mode a"))
    expect run_command("conflicts clean.bkb")
      == CommandResult { stdout: "The file has 0 conflicts.\n" }
    expect run_command("conflicts desk.bkb")
      == CommandResult { exit_code: 1, stdout: desk_conflicts }

    write_file("overlap.bkb", Legacy.pack("mode a\nbind a s1 enter a\nbind a s12? enter a"))
    overlap = run_command("conflicts overlap.bkb")
    expect overlap.exit_code == 0
    expect overlap.stdout.starts_with("The file has 0 conflicts.\nThe file has 1 overlap, ")
  })
}

test "conflicts passes a file that only takes typing that nobody can do" with scenarios {
  with_packed("layers", layers, () => {
    expect run_command("conflicts layers.bkb") == answer(["The file has 0 conflicts."])
  })
}

test "each kind of example warns of a trap, and no takeover names an inherited mode"
    with scenarios {
  with_packed("traps", traps, () => {
    expect run_command("conflicts traps.bkb")
      == CommandResult { exit_code: 1, stdout: traps_conflicts }
  })
}

// ---- Spare chords ----

test "the count, the numbers and the exit code follow what spare chords leave" with scenarios {
  with_packed("usual", usual, () => {
    expect run_command("conflicts usual.bkb --spare 7 --spare 8")
      == answer(["The file has 0 conflicts."])
    expect run_command("conflicts usual.bkb --spare 7 --spare 78 --spare 7") == answer(
      [
        "The file has 1 conflict.",
        "Conflict 1. Binding 2, in typing mode, for enter, takes over ordinary typing. It takes 1 chord in typing mode and editor mode. In typing mode, pressing dot 8 will run enter.",
      ],
      exit_code: 1,
    )
  })
}

test "a binding on a spare chord is still listed if it's hidden or has an overlap" with scenarios {
  with_packed("busy", busy, () => {
    expect run_command("conflicts busy.bkb --spare 7 --spare 8") == answer(
      [
        "The file has 4 conflicts.",
        "Conflict 1. The tables mode has no way back to typing mode. To enter tables mode, press dot 8, then dots 1 5 to enter editor mode, then space with dots 2 3 4 5.",
        "Conflict 2. Binding 3, in typing mode, for undo, takes over ordinary typing. It takes 1 chord in typing mode and editor mode. In typing mode, pressing dots 7 8 will run undo.",
        "Conflict 3. The command delete word is hidden. Other bindings take all of its keys.",
        "Conflict 4. Binding 2, in typing mode, for delete word, is hidden, and never fires. Binding 1 wins because it is shorter. In typing mode, pressing dot 7 will run backspace.",
        "The file has 1 overlap, which you may have meant.",
        "Overlap 1. Binding 1, in typing mode, for backspace, is overridden in editor mode. Binding 6 wins because its mode lies above. In editor mode, pressing dot 7 will run outdent.",
      ],
      exit_code: 1,
    )
    expect run_command("conflicts --spare 87 busy.bkb --spare 8 --spare 7") == answer(
      [
        "The file has 3 conflicts.",
        "Conflict 1. The tables mode has no way back to typing mode. To enter tables mode, press dot 8, then dots 1 5 to enter editor mode, then space with dots 2 3 4 5.",
        "Conflict 2. The command delete word is hidden. Other bindings take all of its keys.",
        "Conflict 3. Binding 2, in typing mode, for delete word, is hidden, and never fires. Binding 1 wins because it is shorter. In typing mode, pressing dot 7 will run backspace.",
        "The file has 1 overlap, which you may have meant.",
        "Overlap 1. Binding 1, in typing mode, for backspace, is overridden in editor mode. Binding 6 wins because its mode lies above. In editor mode, pressing dot 7 will run outdent.",
      ],
      exit_code: 1,
    )
  })
}

test "a wildcard on a spare chord is listed for the other typing that it takes" with scenarios {
  with_packed("small", small, () => {
    expect run_command("conflicts small.bkb --spare 7") == answer(
      [
        "The file has 4 conflicts.",
        "Conflict 1. The tables mode has no way back to typing mode. To enter tables mode, press space with dots 1 2 3 5 to enter review mode, then dots 2 3 4 5, then dot 1.",
        "Conflict 2. Binding 1, in typing mode, for backspace, takes over ordinary typing. It takes 1 chord in typing mode. In typing mode, pressing dots 7 8 will run backspace.",
        "Conflict 3. The command next row is trapped in tables mode, which has no way back. To run next row, press space with dots 1 2 3 5 to enter review mode, then dots 2 3 4 5, then dot 1 to enter tables mode, then dot 4.",
        "Conflict 4. The command quit is unreachable. It has no binding.",
        "The file has 1 overlap, which you may have meant.",
        "Overlap 1. Binding 5, in keys mode, for next word, loses some of its keys in keys mode. Binding 4 wins because it comes first. In keys mode, pressing dot 4 will run next line.",
      ],
      exit_code: 1,
    )
  })
}

test "a spare chord doesn't pass a file that takes all my other typing" with scenarios {
  with_packed("all", "mode a\ncommand x\nbind a * run x", () => {
    expect run_command("conflicts all.bkb --spare 1 --spare s --spare s2") == answer(
      [
        "The file has 1 conflict.",
        "Conflict 1. Binding 1, in a mode, for x, takes over ordinary typing. It takes 254 chords in a mode. In a mode, pressing dot 2 will run x.",
      ],
      exit_code: 1,
    )
  })
}

// ---- how and what ----

test "how gives keys from my mode, with a warning before them or a way back after" with scenarios {
  with_keys(() => {
    expect run_command("how keys.bkb run next-line --from editor") == answer([
      "To run next line, press space with dots 1 2 3 5 to enter review mode, then dots 1 2 3, then dot 4.",
      "That leaves you in review mode. To enter editor mode, press space with dots 1 3 4, then dots 1 5.",
    ])
    expect run_command("how keys.bkb enter tables") == answer([
      "These keys leave you in tables mode, which has no way back to typing mode.",
      "To enter tables mode, press space with dots 1 3 4, then dots 1 5 to enter editor mode, then space with dots 2 3 4 5.",
    ])
    expect run_command("how keys.bkb run say-time --from editor")
      == answer(["To run say time, press space with dots 2 3 4 5 7."])
    expect run_command("how --from editor keys.bkb enter editor")
      == answer(["You are already in editor mode."])
  })
}

test "how exits with 1 if no keys do it" with scenarios {
  with_keys(() => {
    expect run_command("how keys.bkb run say-date --from tables") == answer(
      [
        "You are in tables mode, which has no way back.",
        "You cannot run say date from tables mode.",
        "The command say date is hidden. Other bindings take all of its keys.",
      ],
      exit_code: 1,
    )
    expect run_command("how keys.bkb enter math")
      == answer(["You cannot enter math mode from typing mode."], exit_code: 1)
  })
}

test "what follows chords through the modes that they enter" with scenarios {
  with_keys(() => {
    expect run_command("what keys.bkb 14 78 s23457 s1346 1 s1235 14 --from editor") == answer([
      "In editor mode, pressing dots 1 4 will type text.",
      "In editor mode, pressing dots 7 8 will run undo. That is binding 4, in typing mode. That takes over ordinary typing.",
      "In editor mode, pressing space with dots 2 3 4 5 7 will run say time. That is binding 1, in typing mode.",
      "Binding 2, in typing mode, for say date, loses. Binding 1 wins because it comes first.",
      "Binding 11, in editor mode, for format file, loses. Binding 1 wins because it is shorter.",
      "In editor mode, pressing space with dots 1 3 4 6, then dot 1 will do nothing.",
      "In editor mode, pressing space with dots 1 2 3 5 will enter review mode. That is binding 5, in typing mode.",
      "In review mode, pressing dots 1 4 will do nothing.",
      "That leaves you in review mode. To enter editor mode, press space with dots 1 3 4, then dots 1 5.",
    ])
    expect run_command("what keys.bkb s1235 s1346") == answer([
      "In typing mode, pressing space with dots 1 2 3 5 will enter review mode. That is binding 5, in typing mode.",
      "In review mode, pressing space with dots 1 3 4 6 will wait for another chord.",
    ])
  })
}

test "an answer begins with its warning, of my own trap or of an unfinished sequence"
    with scenarios {
  with_packed("small", small, () => {
    expect run_command("how small.bkb enter tables --from tables") == answer([
      "You are in tables mode, which has no way back.",
      "You are already in tables mode.",
    ])
    expect run_command("what --from typing small.bkb 2345 --from review") == answer([
      "These keys leave you in an unfinished sequence, which has no way back to review mode.",
      "In review mode, pressing dots 2 3 4 5 will wait for another chord.",
    ])
  })
}

// ---- pack ----

test "pack replaces its output whole or not at all" with scenarios {
  with_desk(() => {
    write_file("new.txt", "mode a")
    check_all_or_nothing("pack new.txt --out desk.bkb")
  })
}

test "a pack that's refused changes no file" with scenarios {
  with_desk(() => {
    write_file("bad.txt", "mode a\nbind a 1 run x\n")
    expect run_command("pack bad.txt --out desk.bkb")
      == refusal("on line 2, that command has not been declared")
    expect run_command("pack desk.txt --out desk.txt")
      == refusal("the packed file would replace its source")
    expect run_command("pack desk.bkb --out desk.txt")
      == refusal("on line 1, a line starts with mode, command or bind")
    expect read_file_bytes("desk.txt") == desk
    expect read_file_bytes("desk.bkb") == Legacy.pack(desk)
  })
}

test "a pack that can't be saved exits with 3" with scenarios {
  with_desk(() => {
    write_file("new.txt", "mode a")
    set_disk_fault(:full)
    expect run_command("pack new.txt --out desk.bkb").exit_code == 3
    expect read_file_bytes("desk.bkb") == Legacy.pack(desk)
  })
}

test "a pack whose output can't even be looked at exits with 3" with scenarios {
  with_desk(() => {
    too_long = "a".repeat(300)
    expect run_command("pack desk.txt --out {too_long}").exit_code == 3
  })
}

// ---- Help ----

test "the help is the speakable one, however it's asked for" with scenarios {
  with_desk(() => {
    for words in ["help", "--help", "reference --help", "how --help", "what --help"] {
      expect run_command(words) == help_answer()
    }
  })
}

test "help can be asked for partway through a question" with scenarios {
  with_keys(() => {
    for words in ["help", "help run", "-h", "run -h", "enter --help", "run next line --help"] {
      expect run_command("how keys.bkb {words}") == help_answer()
    }
  })
}

// ---- Commands and options ----

test "an empty command line gets one line" with scenarios {
  with_desk(() => {
    expect run_command("") == refusal("a command is needed. For help, run chordbook help")
  })
}

test "a mistyped command gets a question, with no period after it" with scenarios {
  with_desk(() => {
    expect run_command("referenc desk.bkb")
      == refusal("unknown command referenc. Did you mean reference? For help, run chordbook help")
  })
}

test "whichever letter is left out of a command line, each sentence ends once" with scenarios {
  line = each("reference desk.bkb", "conflicts desk.bkb", "pack desk.txt --out x", "--help")
  with_desk(() => {
    for at in 0..line.size {
      message = run_command(line[..at] + line[at + 1..]).stderr.replace("?", ".")
      expect not message.contains("..")
      expect message.count("For help") == message.count(". For help")
    }
  })
}

test "what takes its mode anywhere, and the last one counts" with scenarios {
  words = each(
    "--from review keys.bkb 1 2",
    "keys.bkb --from=review 1 2",
    "keys.bkb 1 --from review -- 2",
    "--from editor keys.bkb 1 2 --from review",
  )
  with_keys(() => {
    expect run_command("what {words}") == answer([
      "In review mode, pressing dot 1 will do nothing.",
      "In review mode, pressing dot 2 will do nothing.",
    ])
  })
}

test "only conflicts takes spare chords" with scenarios {
  command =
    each("reference desk.bkb", "how desk.bkb run undo", "what desk.bkb 7", "pack desk.txt --out x")
  with_desk(() => {
    expect run_command("{command} --spare 7")
      == refusal("unknown option --spare. For help, run chordbook help")
  })
}

test "a question of the right shape is told of its wrong option" with scenarios {
  words =
    each("keys.bkb run undo --form a", "keys.bkb run --form a undo", "--form keys.bkb run undo")
  with_keys(() => {
    expect run_command("how {words}")
      == refusal("unknown option --form. Did you mean --from? For help, run chordbook help")
  })
}

test "options mean the same among bad chords as among good ones" with scenarios {
  chord = each("1", "-s1")
  with_keys(() => {
    for line in ["what keys.bkb {chord}", "conflicts keys.bkb --spare {chord}"] {
      for option in ["-h", "--help"] { expect run_command("{line} {option}") == help_answer() }

      expect run_command("{line} --s1")
        == refusal("unknown option --s1. For help, run chordbook help")
    }

    expect run_command("what keys.bkb {chord} --form editor")
      == refusal("unknown option --form. Did you mean --from? For help, run chordbook help")
    for option in ["-h", "--help", "--spare 7", "--x"] {
      expect run_command("conflicts keys.bkb --spare {chord} --spare {option}") == refusal(
        "--spare needs a value after it, and a value that starts with a dash has to be joined to it. "
          + "For help, run chordbook help"
      )
    }
  })
}

// ---- A question for how that lacks its goal ----

test "how says what to type if it isn't given run or enter, and one name" with scenarios {
  words = each("next-line", "", "run next line")
  with_packed("layers", layers, () => {
    expect run_command("how layers.bkb {words}") == goal_refusal()
  })
}

test "how says what to type for just those short questions that have the wrong shape"
    with scenarios {
  (before, after) = each(("", ""), ("--from editor", ""), ("", "--from=editor"))
  with_keys(() => {
    var questions: List<List<Text>> = [[]]
    for _ in 0..=3 {
      for words in questions {
        result = run_command("how keys.bkb {before} {words.join(" ")} {after}")
        expect (result == goal_refusal()) == (words is not ["run" | "enter", _])
      }

      questions =
        questions.flat_map(words => ["run", "enter", "rn", "undo"].map(word => words + [word]))
    }
  })
}

test "a stray dash or a wrong option doesn't hide that how lacks its words" with scenarios {
  with_keys(() => {
    for words in [
      "-run undo", "--run undo", "run -undo", "run --undo", "run next -line", "--from",
      "undo --form a", "run a b --form a",
    ] {
      expect run_command("how keys.bkb {words}") == goal_refusal()
    }
  })
}

test "an option that's short of a dash isn't taken for part of the name" with scenarios {
  with_keys(() => {
    for words in ["run undo -from editor", "run -from editor undo", "run undo -from=editor"] {
      expect run_command("how keys.bkb {words}").stderr.contains("--from needs two dashes")
    }

    expect run_command("how keys.bkb run undo -help").stderr.contains("--help needs two dashes")
    expect run_command("how keys.bkb -from editor") == goal_refusal()
  })
}

// ---- Wrong names and chords ----

test "how refuses a question by naming each word at fault" with scenarios {
  with_keys(() => {
    expect run_command("how keys.bkb run undo --from math")
      == refusal(`you cannot be in the mode "math", since no keys lead to it`)
    expect run_command("how keys.bkb enter undo") == refusal(`the file has no mode "undo"`)
    expect run_command("how keys.bkb run editor --from tool-box")
      == refusal(`the file has no command "editor", and the file has no mode "tool-box"`)
    expect run_command("how keys.bkb run \u{1b}[31m")
      == refusal(`the file has no command "\x1b[31m"`)
    expect run_command("how keys.txt run undo")
      == refusal("at byte 0, this is not a packed binding file")
  })
}

test "what refuses a question by naming each word at fault" with scenarios {
  with_keys(() => {
    expect run_command("what keys.bkb --from editor") == refusal("at least one chord is needed")
    expect run_command("what keys.bkb 1 s14? 2 9") == refusal(
      `"s14?" is not a chord such as 14 or s14, and "9" is not a chord such as 14 or s14`
    )
    expect run_command("what keys.bkb 1 --from Editor") == refusal(`the file has no mode "Editor"`)
    expect run_command("what keys.bkb 1 --from math")
      == refusal(`you cannot be in the mode "math", since no keys lead to it`)
  })
}

test "conflicts refuses spare chords by naming each word at fault" with scenarios {
  with_packed("usual", usual, () => {
    expect run_command("conflicts usual.bkb --spare 7 --spare 89")
      == refusal(`"89" is not a chord such as 14 or s14`)
    expect run_command("conflicts usual.bkb --spare 7? --spare 8 --spare 7,8") == refusal(
      `"7?" is not a chord such as 14 or s14, and "7,8" is not a chord such as 14 or s14`
    )
  })
}

test "a stray dash hides no bad chord" with scenarios {
  command = each("what layers.bkb 99 -s1", "conflicts layers.bkb --spare 99 --spare -s1")
  with_packed("layers", layers, () => {
    expect run_command(command) == refusal(
      `"99" is not a chord such as 14 or s14, and "-s1" is not a chord such as 14 or s14`
    )
  })
}

test "any two bad chords are named in order, and so is a wrong mode" with scenarios {
  first = each(bad_chords)
  with_keys(() => {
    for second in bad_chords {
      faults =
        [first, second].map(word => "\"{word}\" is not a chord such as 14 or s14").join(", and ")
      expect run_command("conflicts --spare {first} keys.bkb --spare 1 --spare {second}")
        == refusal(faults)
      expect run_command("what keys.bkb {first} 1 {second}") == refusal(faults)
      expect run_command("what keys.bkb {first} --from x {second}")
        == refusal(faults + `, and the file has no mode "x"`)
    }
  })
}

// ---- Wrong files, lost output and disagreements ----

test "a wrong or missing file gets one line" with scenarios {
  with_desk(() => {
    write_file("text", "mode a")
    expect run_command("reference text") == refusal("at byte 0, this is not a packed binding file")
    expect run_command("reference x") == refusal("\"x\": no such file or folder")
  })
}

test "a message can't carry color from the command line" with scenarios {
  with_desk(() => {
    expect run_command("reference \u{1b}[31m") == refusal(`"\x1b[31m": no such file or folder`)
  })
}

test "a report that can't be written exits with 3" with scenarios {
  command = each(reports)
  with_desk(() => {
    process = start_command(command, has_piped_output: true)
    process.close_output()
    expect process.wait_for_exit(1s) == 3
    expect process.stderr().starts_with("chordbook: the output is incomplete")
  })
}

test "nothing is listed if the old reader or lookup disagrees" with scenarios {
  command = each(reports)
  is_reader = each(true, false)
  with_desk(() => {
    if is_reader {
      OldTable.load.answer_next(legacy.Unreadable {})
    } else {
      OldTable.replay.answer_next([:ignored])
    }

    expect run_command(command) == CommandResult {
      exit_code: 4,
      stderr: "chordbook: the old module disagrees with this program, so nothing is listed.\n",
    }
  })
}

test "no answer is given if the old lookup disagrees about the way back" with scenarios {
  command = each("how keys.bkb enter review", "what keys.bkb s1235")
  with_keys(() => {
    OldTable.replay.answer_next([:entered(legacy.Firing { binding: 4, target: "review" })])
    OldTable.replay.answer_next([:ignored])
    result = run_command(command)
    expect result.exit_code == 4 and result.stdout == "" and OldTable.replay.calls.size == 2
  })
}
