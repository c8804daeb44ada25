// Reads the command line. No other module tells options from operands.
//
//     chordbook reference FILE
//     chordbook conflicts FILE [--spare CHORD]...
//     chordbook how FILE run COMMAND [--from MODE]
//     chordbook how FILE enter MODE [--from MODE]
//     chordbook what FILE CHORD... [--from MODE]
//     chordbook pack SOURCE --out FILE
//
// The rules are std/cli's, with two exceptions. Where a chord belongs, `is_option` decides what is
// an option, so that a chord with a stray dash can be named as a bad chord. And if `how` lacks its
// goal, the refusal says what to type.
import cli
import ./failures { Failure, as_sentence }
import ./questions { Goal }

// Names and chords are still as they were typed. src/questions.stet checks them once the file is
// loaded, so that one error can name all that are wrong.
pub type Request =
  | help
  | reference(file: Path)
  | conflicts(file: Path, spare: List<Text>)
  | how(file: Path, goal: Goal, from: Text?)
  | what(file: Path, chords: List<Text>, from: Text?)
  | pack(source: Path, PackOptions)

// What std/cli reads. A Rest and an AnyText keep it from taking a chord for an option.
type Syntax =
  | reference(file: cli.File)
  | conflicts(file: cli.File, ConflictsOptions)
  | how(file: cli.File, QuestionOptions, Goal)
  | what(file: cli.File, chords: cli.Rest, QuestionOptions)
  | pack(source: cli.File, PackOptions)

data ConflictsOptions { spare: List<cli.AnyText> }
data QuestionOptions { from: Text? }

// A Request keeps this whole, so that the compiler can trace `--out` to its limit in package.stet.
pub data PackOptions { out: cli.File }

Syntax is cli.Cli
QuestionOptions is cli.Cli

pub fn read_request() -> Request {
  words = Env.args().map(word => word.text())
  parse(words) catch stop {
    if stop.reason is :help { return :help }
    fail Failure.bad_input(usage_message(words, stop))
  }
}

fn parse(words: [Text]) -> Request {
  if lacks_spare_value(words) {
    fail cli.invalid(
      "chordbook",
      "--spare needs a value after it, and a value that starts with a dash has to be joined to it",
    )
  }

  match cli.read<Syntax>("chordbook", prints_help: false) {
    :reference(file) => :reference(file.path())
    :conflicts(file, options) => :conflicts(file.path(), options.spare.map(word => word.text()))
    :how(file, options, goal) => :how(file.path(), goal, options.from)
    :what(file, rest, before_file) => {
      parts = split(rest.texts())
      after_file = cli.parse<QuestionOptions>("chordbook", parts.options.map(word => word[..]))
      :what(file.path(), parts.operands, after_file.from else before_file.from)
    }
    :pack(source, options) => :pack(source.path(), options)
  }
}

fn is_option(word: Str) -> Bool { word.starts_with("--") or word == "-h" }

// The options come with their values.
data Split { operands: List<Text> = [], options: List<Text> = [] }

fn split(words: [Text]) -> Split {
  var parts = Split {}, is_value = false
  for at, word in words {
    if word == "--" {
      parts.operands.extend(words[at + 1..])
      break
    }

    if is_value or is_option(word) { parts.options.push(word) } else { parts.operands.push(word) }
    is_value = is_option(word) and not word.contains("=")
  }

  parts
}

// This has to be asked before std/cli reads the words. An AnyText takes even an option, and
// afterward `--spare --x` can't be told from the bad chord in `--spare=--x`.
fn lacks_spare_value(words: [Text]) -> Bool {
  if words is not ["conflicts", ..] { return false }
  for at in 1..words.size {
    if words[at - 1] == "--spare" and is_option(words[at]) { return true }
  }

  false
}

fn usage_message(words: [Text], refusal: cli.Error) -> Text {
  if lacks_goal(words, refusal.reason) {
    return "after the file, how needs the word run and one command, or the word enter and one mode, "
      + "with hyphens for any spaces in the name"
  }

  as_sentence("{refusal}") + " For help, run chordbook help"
}

// Whether a command line that std/cli refused is for `how`, and lacks run or enter and one name.
fn lacks_goal(words: [Text], reason: cli.StopReason) -> Bool {
  if words is not ["how", ..] { return false }
  if reason is :missing_command | :unknown_command | :too_few | :too_many { return true }

  // It stopped at some other fault, such as the unknown option in `how FILE --run undo`. An
  // option that's only short of a dash is no part of the name.
  mended = words.map(word => if word.cut('=').0 is "-from" | "-help" { "-{word}" } else { word })
  for at, word in mended {
    if word is "run" | "enter"
        and split(mended[at + 1..]).operands is [name]
        and not name.starts_with("-") {
      return false
    }
  }

  true
}
