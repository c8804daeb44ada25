// chordbook reference FILE
// chordbook conflicts FILE [--spare CHORD]...
// chordbook how FILE run COMMAND [--from MODE]
// chordbook how FILE enter MODE [--from MODE]
// chordbook what FILE CHORD... [--from MODE]
// chordbook pack SOURCE --out FILE
//
// Explains a packed file of braille keyboard bindings in text that can be spoken.
import cli
import ./arguments
import ./chords { Chord }
import ./conflicts
import ./directions
import ./failures { Failure, as_sentence }
import ./how
import ./keymap
import ./legacy { OldTable }
import ./output { has_printed, speak }
import ./questions
import ./reader
import ./reference
import ./speech { Line }
import ./storage { load, pack }
import ./truth {
  answers_how, are_all_conflicts, can_do, covers_overlaps, has_conflict, is_reference,
}
import ./viewpoint { Viewpoint }
import ./what

// A chord with a stray dash has to be named as a bad one, so std/cli isn't to take it for an
// option. That's why `what` has a Rest, and `--spare` an AnyText.
type Command =
  | reference(file: cli.File)
  | conflicts(file: cli.File, ConflictsOptions)
  | how(file: cli.File, QuestionOptions, questions.Goal)
  | what(file: cli.File, chords: cli.Rest, QuestionOptions)
  | pack(source: cli.File, PackOptions)

data ConflictsOptions { spare: List<cli.AnyText> }
data QuestionOptions { from: Text? }
data PackOptions { out: cli.File }

Command is cli.Cli
QuestionOptions is cli.Cli

// The help that std/cli writes has columns.
const help: List<Line> = [
  "Chordbook explains a packed file of braille keyboard bindings.",
  "For the keys of every command and mode, run chordbook reference, followed by the file.",
  "For what is wrong with the bindings, run chordbook conflicts, followed by the file.",
  "To tell conflicts that you never type with a chord, add dash dash spare, and that chord, written as in the source. Do that for each such chord.",
  "For the keys of one command, run chordbook how, the file, the word run, and the command.",
  "For the keys of one mode, run chordbook how, the file, the word enter, and the mode.",
  "For what some keys do, run chordbook what, the file, and their chords, written as in the source.",
  "To ask how or what from a mode other than the first, add dash dash from, and that mode.",
  "To make a packed file, run chordbook pack, the source, dash dash out, and the new file.",
]

// Only Lines are printed, so the output has no columns and no color. `read_command` turns off the
// help that cli.read would print.
claim never uses Stdout except [speak, cli.read]

// A wrong file may be larger than the memory, so the reader only gets the start of one.
claim before reader.read_keymap(packed) { packed.size <= reader.max_size + 1 }

fn list_reference(map: keymap.Keymap, old_table: OldTable) {
  claim if succeeds {
    any lines: [Line] { is_reference(map, lines) and has_printed(lines) }
  }

  speak(reference.reference(map, old_table))
}

fn list_conflicts(map: keymap.Keymap, old_table: OldTable, spare: [Chord]) -> u8 {
  claim if succeeds {
    any report: conflicts.Report, lines: [Line] {
      are_all_conflicts(map, spare, report.conflicts)
        and covers_overlaps(map, report.overlaps)
        and report.is_spoken_as(lines)
        and has_printed(lines)
    }
  }

  claim if succeeds {
    result == if has_conflict(map, spare) { 1 } else { 0 }
  }

  report = conflicts.Report(map, old_table, spare)
  speak(report.lines())
  if report.conflicts.is_empty() { 0 } else { 1 }
}

fn answer_how(map: keymap.Keymap, old_table: OldTable, view: Viewpoint, goal: keymap.Action) -> u8 {
  proved require view.is_true_of(map)
  claim if succeeds {
    any lines: [Line] {
      answers_how(map, view.home, goal, lines) and has_printed(lines)
    }
  }

  claim if succeeds {
    result == if can_do(map, view.home, goal) { 0 } else { 1 }
  }

  advice = how.how(map, old_table, view, goal)
  speak(advice.lines)
  if advice.is_possible { 0 } else { 1 }
}

fn given_words() -> List<Text> { Env.args().map(word => word.text()) }

fn usage_message(refusal: cli.Error) -> Text {
  if arguments.lacks_goal(given_words(), refusal.reason) {
    return "after the file, how needs the word run and one command, or the word enter and one mode, "
      + "with hyphens for any spaces in the name"
  }

  as_sentence("{refusal}") + " For help, run chordbook help"
}

fn read_command() -> Command {
  arguments.check_spare_values(given_words())
  cli.read<Command>("chordbook", prints_help: false)
}

fn run() -> u8 {
  carry_out(read_command()) catch e {
    match e {
      cli.Error(stop) => {
        if stop.reason is not :help { fail Failure.bad_input(usage_message(stop)) }
        speak(help)
        0
      }
      Failure(failure) => fail failure
      directions.Disagreement(_) => fail Failure.disagreement
      questions.Refusal(refusal) => fail Failure.bad_input(refusal.faults.join(", and "))
    }
  }
}

fn carry_out(command: Command) -> u8 {
  match command {
    :reference(file) => {
      (map, old_table) = load(file.path())
      list_reference(map, old_table)
      0
    }
    :conflicts(file, options) => {
      (map, old_table) = load(file.path())
      spare = questions.read_spare(options.spare.map(word => word.text()))
      list_conflicts(map, old_table, spare)
    }
    :how(file, options, goal) => {
      (map, old_table) = load(file.path())
      (action, view) = questions.read_how(map, goal, options.from)
      answer_how(map, old_table, view, action)
    }
    :what(file, rest, earlier) => {
      words = arguments.split(rest.texts())
      later = cli.parse<QuestionOptions>("chordbook", words.options.map(word => word[..]))
      (map, old_table) = load(file.path())
      (pressed, view) = questions.read_what(map, words.operands, later.from else earlier.from)
      speak(what.what(map, old_table, view, pressed))
      0
    }
    :pack(source, options) => {
      pack(source.path(), options.out.path())
      0
    }
  }
}

fn main() -> u8 {
  claim (result == 1) == (list_conflicts returned 1 or answer_how returned 1)

  run() catch failure { failure.report() }
}
