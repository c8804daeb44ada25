// Chordbook explains a packed file of braille keyboard bindings in text that can be spoken. This
// module carries out a request, and has the claims about what is printed.
import cli
import ./arguments { Request, read_request }
import ./chords { Chord }
import ./conflicts
import ./directions
import ./failures { Failure }
import ./help { help }
import ./how
import ./keymap { Action, Keymap }
import ./legacy { OldTable }
import ./output { has_printed, speak }
import ./questions
import ./reader
import ./reference
import ./speech { Line }
import ./storage { load, pack }
import ./truth {
  answers_how, are_all_conflicts, can_do, covers_overlaps, has_conflict, is_reference,
}
import ./viewpoint { Viewpoint }
import ./what

// Only Lines are printed, so the output has no columns and no color. `read_request` turns off the
// help that cli.read would print.
claim never uses Stdout except [speak, cli.read]

// A wrong file may be larger than the memory, so the reader only gets the start of one.
claim before reader.read_keymap(packed) { packed.size <= reader.max_size + 1 }

fn main() -> u8 {
  claim (result == 1) == (list_conflicts returned 1 or answer_how returned 1)

  carry_out(read_request()) catch e {
    failure: Failure = match e {
      Failure(own) => own
      directions.Disagreement(_) => :disagreement
      questions.Refusal(refusal) => :bad_input(refusal.faults.join(", and "))
    }

    failure.report()
  }
}

fn carry_out(request: Request) -> u8 {
  match request {
    :help => {
      speak(help)
      0
    }
    :reference(file) => {
      (map, old_table) = load(file)
      list_reference(map, old_table)
      0
    }
    :conflicts(file, spare) => {
      (map, old_table) = load(file)
      list_conflicts(map, old_table, questions.read_spare(spare))
    }
    :how(file, goal, from) => {
      (map, old_table) = load(file)
      (action, view) = questions.read_how(map, goal, from)
      answer_how(map, old_table, view, action)
    }
    :what(file, words, from) => {
      (map, old_table) = load(file)
      (pressed, view) = questions.read_what(map, words, from)
      speak(what.what(map, old_table, view, pressed))
      0
    }
    :pack(source, options) => {
      pack(source, options.out.path())
      0
    }
  }
}

fn list_reference(map: Keymap, old_table: OldTable) {
  claim if succeeds {
    any lines: [Line] { is_reference(map, lines) and has_printed(lines) }
  }

  speak(reference.reference(map, old_table))
}

fn list_conflicts(map: Keymap, old_table: OldTable, spare: [Chord]) -> u8 {
  claim if succeeds {
    any report: conflicts.Report, lines: [Line] {
      are_all_conflicts(map, spare, report.conflicts)
        and covers_overlaps(map, report.overlaps)
        and report.is_spoken_as(lines)
        and has_printed(lines)
    }
  }

  claim if succeeds {
    result == if has_conflict(map, spare) { 1 } else { 0 }
  }

  report = conflicts.Report(map, old_table, spare)
  speak(report.lines())
  if report.conflicts.is_empty() { 0 } else { 1 }
}

fn answer_how(map: Keymap, old_table: OldTable, view: Viewpoint, goal: Action) -> u8 {
  proved require view.is_true_of(map)
  claim if succeeds {
    any lines: [Line] {
      answers_how(map, view.home, goal, lines) and has_printed(lines)
    }
  }

  claim if succeeds {
    result == if can_do(map, view.home, goal) { 0 } else { 1 }
  }

  advice = how.how(map, old_table, view, goal)
  speak(advice.lines)
  if advice.is_possible { 0 } else { 1 }
}
