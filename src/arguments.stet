// The parts of a command line that std/cli would refuse in words that don't help.
import cli

// Whether a command line that std/cli refused is for `how`, and lacks run or enter and one name.
pub fn lacks_goal(words: [Text], reason: cli.StopReason) -> Bool {
  if words is not ["how", ..] { return false }
  if reason is :missing_command | :unknown_command | :too_few | :too_many { return true }

  // It stopped at some other fault, such as the unknown option in `how FILE --run undo`. An
  // option that's only short of a dash is no part of the name.
  mended = words.map(word => if word.cut('=').0 is "-from" | "-help" { "-{word}" } else { word })
  for at, word in mended {
    if word is "run" | "enter"
        and split(mended[at + 1..]).operands is [name]
        and not name.starts_with("-") {
      return false
    }
  }

  true
}

// Refuses an option where a spare chord belongs, as std/cli would if that weren't an AnyText.
pub fn check_spare_values(words: [Text]) {
  if words is not ["conflicts", ..] { return }
  for at in 1..words.size {
    if words[at - 1] == "--spare" and is_option(words[at]) {
      fail cli.invalid(
        "chordbook",
        "--spare needs a value after it, and a value that starts with a dash has to be joined to it",
      )
    }
  }
}

// The options come with their values. A word with one dash is an operand, unless it's `-h`.
pub data Split { operands: List<Text> = [], options: List<Text> = [] }

pub fn split(words: [Text]) -> Split {
  var parts = Split {}, is_value = false
  for at, word in words {
    if word == "--" {
      parts.operands.extend(words[at + 1..])
      break
    }

    if is_value or is_option(word) { parts.options.push(word) } else { parts.operands.push(word) }
    is_value = is_option(word) and not word.contains("=")
  }

  parts
}

fn is_option(word: Str) -> Bool { word.starts_with("--") or word == "-h" }
