// What is true of a file, and the words that have to say so, for claims. It's all worded apart from
// the code that writes the reports and answers, which it checks.
import ./chords { Chord, Pattern, Presses, all_keys, is_pressable }
import ./keymap { Action, Keymap, start }
import ./losses { loses }
import ./routes { can_reach }
import ./speech { Line, binding_words, command_words, mode_words }
import ./survey {
  can_run, can_run_in, has_keys, has_keys_in, is_bound, is_bound_in_reach, is_in_reach,
}
import ./typing { takes_typing }
import ./winners { can_fire_in, fires, never_fires }

// Each kind of conflict has a subject, which is the index of a mode, a binding or a command.
pub type Kind = trap | takeover | lost_command | lost_mode | hidden_binding

pub spec fn subject_count(map: Keymap, kind: Kind) -> Int {
  match kind {
    :trap | :lost_mode => map.modes.size
    :takeover | :hidden_binding => map.bindings.size
    :lost_command => map.commands.size
  }
}

pub spec fn is_trap(map: Keymap, mode: Size) -> Bool {
  can_reach(map, start, mode) and not can_reach(map, mode, start)
}

pub spec fn is_conflict(map: Keymap, spare: [Chord], kind: Kind, subject: Size) -> Bool {
  subject < subject_count(map, kind) and match kind {
    :trap => is_trap(map, subject)
    :takeover => takes_typing(map, spare, subject)
    :lost_command => every mode: Size {
      if can_run_in(map, mode, subject) { not can_reach(map, mode, start) }
    }
    :lost_mode => not is_in_reach(map, subject)
    :hidden_binding => never_fires(map, subject)
  }
}

pub spec fn has_conflict(map: Keymap, spare: [Chord]) -> Bool {
  any kind: Kind, subject: Size { is_conflict(map, spare, kind, subject) }
}

pub spec fn announces(map: Keymap, line: [u8], kind: Kind, subject: Size) -> Bool {
  opaque

  subject < subject_count(map, kind) and line.starts_with(match kind {
    :trap => "The " + mode_words(map, subject) + " has no way back"
    :takeover => binding_words(map, subject) + " takes over ordinary typing."
    :lost_command => "The command " + command_words(map, subject) + fate_words(map, subject)
    :lost_mode => "The " + mode_words(map, subject) + " is unreachable."
    :hidden_binding => binding_words(map, subject) + " is hidden, and never fires."
  })
}

spec fn fate_words(map: Keymap, lost_command: Size) -> [u8] {
  if can_run(map, lost_command) { return " is trapped in " }
  if is_bound_in_reach(map, lost_command) {
    if has_keys(map, lost_command) {
      return " is hidden. Other bindings take all of its keys, except in modes that you cannot enter."
    }

    return " is hidden. Other bindings take all of its keys."
  }

  if is_bound(map, lost_command) { return " is unreachable. It is only bound in " }
  " is unreachable. It has no binding."
}

// Every conflict has a line, and nothing else does.
pub spec fn are_all_conflicts(map: Keymap, spare: [Chord], lines: [Line]) -> Bool {
  are_conflicts(map, spare, lines)
    and every kind: Kind { covers(map, spare, lines, kind, subject_count(map, kind)) }
}

// Each line announces a conflict that the file has.
pub spec fn are_conflicts(map: Keymap, spare: [Chord], lines: [Line]) -> Bool {
  every line in lines { is_true_conflict(map, spare, line) }
}

pub spec fn is_true_conflict(map: Keymap, spare: [Chord], line: [u8]) -> Bool {
  any kind: Kind, subject: Size {
    is_conflict(map, spare, kind, subject) and announces(map, line, kind, subject)
  }
}

// Each conflict of this kind has a line, among the first `count` subjects.
pub spec fn covers(map: Keymap, spare: [Chord], lines: [Line], kind: Kind, count: Int) -> Bool {
  every subject: Size {
    if subject < count and is_conflict(map, spare, kind, subject) {
      any line in lines { announces(map, line, kind, subject) }
    }
  }
}

// A binding that isn't hidden has a line for each mode in which it loses keys.
pub spec fn covers_overlaps(map: Keymap, lines: [Line]) -> Bool {
  every binding in 0..map.bindings.size {
    every mode in 0..map.modes.size {
      if not never_fires(map, binding)
          and any presses: Presses { loses(map, mode, binding, presses) } {
        any line in lines { announces_overlap(map, line, mode, binding) }
      }
    }
  }
}

pub spec fn announces_overlap(map: Keymap, line: [u8], mode: Size, binding: Size) -> Bool {
  opaque

  fate = if can_fire_in(map, mode, binding) {
    " loses some of its keys in "
  } else {
    " is overridden in "
  }

  line.starts_with(binding_words(map, binding) + fate + mode_words(map, mode))
}

// The text begins with an example's mode, after a warning of the place that's given, if any is.
pub spec fn begins_example(map: Keymap, text: [u8], mode: Size, warned_of: [u8]) -> Bool {
  opening = "In " + mode_words(map, mode) + ", pressing "
  if warned_of.size == 0 { return text.starts_with(opening) }
  text.starts_with(
    "These keys leave you in "
      + warned_of
      + ", which has no way back to "
      + mode_words(map, start)
      + ". "
      + opening
  )
}

// Whatever is pressed after this chord, it fires a binding that enters a trap.
pub spec fn can_only_end_in_traps(map: Keymap, mode: Size, chord: Chord) -> Bool {
  every presses: Presses {
    if (presses & all_keys) == chord and is_pressable(presses, 4) {
      any binding, own in map.bindings {
        fires(map, mode, binding, presses) and own.action is :enter(end) and is_trap(map, end)
      }
    }
  }
}

// Each command has a line, after two opening lines. After one more, so does each mode.
pub spec fn is_reference(map: Keymap, lines: [Line]) -> Bool {
  lines.size == 3 + map.commands.size + map.modes.size
    and (every command in 0..map.commands.size {
      describes_command(map, lines[2 + command], command)
    })
    and every mode in 0..map.modes.size {
      describes_mode(map, lines[3 + map.commands.size + mode], mode)
    }
}

pub spec fn describes_command(map: Keymap, line: [u8], command: Size) -> Bool {
  opaque

  how = "To run " + command_words(map, command) + ", press "
  if not is_conflict(map, [], :lost_command, command) { return line.starts_with(how) }
  announces(map, line, :lost_command, command) and if can_run(map, command) { line.contains(how) }
}

pub spec fn describes_mode(map: Keymap, line: [u8], mode: Size) -> Bool {
  opaque

  line.starts_with("The " + mode_words(map, mode)) and line.contains(access_words(map, mode))
}

pub spec fn access_words(map: Keymap, mode: Size) -> [u8] {
  if mode == start { return "You start there." }
  if not can_reach(map, start, mode) { return "You cannot enter it." }
  if can_reach(map, mode, start) { "It has a way back." } else { "It has no way back." }
}

// The lines have just the warnings that are due, then the answer, and then a way back if one is
// due.
pub spec fn is_framed(
  map: Keymap,
  home: Size,
  lines: [Line],
  answer: [Line],
  end: Size,
  unfinished: Pattern?,
) -> Bool {
  opaque

  is_trapped = not can_reach(map, home, start)
  is_stranded = not can_reach(map, end, home)
  is_cornered = not is_stranded
    and unfinished is some(begun)
    and every presses: Presses { not finishes_safely(map, home, end, begun, presses) }
  is_away = end != home and not is_stranded and unfinished is none
  warnings = one_if(is_trapped) + one_if(is_stranded or is_cornered)
  here = mode_words(map, home)
  there = mode_words(map, end)
  lines.size == warnings + answer.size + one_if(is_away)
    and (if is_trapped {
      lines[0] == "You are in " + here + ", which has no way back."
    })
    and (if is_stranded {
      lines[warnings - 1]
        == "These keys leave you in " + there + ", which has no way back to " + here + "."
    })
    and (if is_cornered {
      lines[warnings - 1]
        == "These keys leave you in an unfinished sequence, which has no way back to " + here + "."
    })
    and lines[warnings..warnings + answer.size] == answer
    and if is_away {
      lines[lines.size - 1].bytes.starts_with("That leaves you in " + there + ". ")
    }
}

// Four chords are enough to end any sequence. If these enter a mode, it has a way back.
pub spec fn finishes_safely(
  map: Keymap,
  home: Size,
  mode: Size,
  begun: Pattern,
  presses: Presses,
) -> Bool {
  begun.matches(presses) and is_pressable(presses, 4) and every binding, own in map.bindings {
    if fires(map, mode, binding, presses) and own.action is :enter(other) {
      can_reach(map, other, home)
    }
  }
}

spec fn one_if(condition: Bool) -> Int {
  if condition { 1 } else { 0 }
}

// Some keys do it from `home`, and leave the keyboard in `end`.
spec fn can_end_in(map: Keymap, home: Size, goal: Action, end: Size) -> Bool {
  can_reach(map, home, end) and match goal {
    :run(command) => has_keys_in(map, end, command)
    :enter(mode) => end == mode
  }
}

pub spec fn can_do(map: Keymap, home: Size, goal: Action) -> Bool {
  any end: Size { can_end_in(map, home, goal, end) }
}

// It has a way back, unless no mode that would serve has one.
pub spec fn is_best_end(map: Keymap, home: Size, goal: Action, end: Size) -> Bool {
  can_end_in(map, home, goal, end) and every other: Size {
    if can_end_in(map, home, goal, other) and can_reach(map, other, home) {
      can_reach(map, end, home)
    }
  }
}

pub spec fn answers_how(map: Keymap, home: Size, goal: Action, lines: [Line]) -> Bool {
  opaque

  any answer: [Line], end: Size {
    is_framed(map, home, lines, answer, end, none)
      and if can_do(map, home, goal) {
        is_best_end(map, home, goal, end)
          and answer.size == 1
          and offers(map, home, goal, answer[0])
      } else {
        end == home and denies(map, home, goal, answer)
      }
  }
}

spec fn offers(map: Keymap, home: Size, goal: Action, line: [u8]) -> Bool {
  match goal {
    :run(command) => line.starts_with("To run " + command_words(map, command) + ", press ")
    :enter(mode) if mode == home => line == "You are already in " + mode_words(map, home) + "."
    :enter(mode) => line.starts_with("To enter " + mode_words(map, mode) + ", press ")
  }
}

pub spec fn denies(map: Keymap, home: Size, goal: Action, lines: [Line]) -> Bool {
  opaque

  from = " from " + mode_words(map, home) + "."
  match goal {
    :enter(mode) =>
      lines.size == 1 and lines[0] == "You cannot enter " + mode_words(map, mode) + from
    :run(command) => {
      lines.size == 1 + one_if(not can_run(map, command))
        and lines[0] == "You cannot run " + command_words(map, command) + from
        and if lines.size == 2 { announces(map, lines[1], :lost_command, command) }
    }
  }
}
