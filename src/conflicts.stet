// The spoken list of conflicts, with the most serious first.
import ./chords { Chord }
import ./examples { Examples }
import ./keymap { Binding, Keymap, start }
import ./legacy { OldTable }
import ./losses { Loss, are_all_losses, find_losses }
import ./sentences { command_line, instruction, verdict }
import ./speech { Line, binding_name, mode_name, spoken_list }
import ./survey { Access, Standing, Survey, are_all_modes, is_unreachable }
import ./truth {
  announces, announces_overlap, are_all_conflicts, are_conflicts, covers, covers_overlaps,
  is_conflict,
}
import ./typing { Takeover, takeover }
import ./winners { winner }

// An overlap leaves a binding some keys, and is often meant, so it isn't counted as a conflict.
pub data Report { conflicts: List<Line>, overlaps: List<Line> }

pub fn Report.new(map: Keymap, old_table: OldTable, spare: [Chord]) -> Report {
  claim if succeeds { are_all_conflicts(map, spare, result.conflicts) }
  claim if succeeds { covers_overlaps(map, result.overlaps) }

  found = Survey(map)
  losses = find_losses(map, found.moves)
  var examples = Examples(map, old_table, found.accesses)
  conflicts = trap_lines(map, old_table, found.accesses)
    + takeover_lines(map, found.accesses, spare, edit examples)
    + lost_command_lines(map, old_table, found.commands)
    + lost_mode_lines(map, found.accesses)
    + hidden_binding_lines(map, losses, examples)
  Report { conflicts, overlaps: overlap_lines(map, losses, examples) }
}

fn trap_lines(map: Keymap, old_table: OldTable, accesses: [Access]) -> List<Line> {
  proved require are_all_modes(map, start, accesses)
  claim if succeeds {
    every spare: [Chord] {
      are_conflicts(map, spare, result) and covers(map, spare, result, :trap, map.modes.size)
    }
  }

  var lines = List<Line>()
  for mode, access in accesses {
    :one_way(way_in) = access else continue
    line: Line = "The {mode_name(map, mode)} has no way back to {mode_name(map, start)}. "
      + instruction(map, old_table, way_in)
    prove every spare: [Chord] {
      is_conflict(map, spare, :trap, mode) and announces(map, line, :trap, mode)
    }

    lines.push(line)
  }

  lines
}

fn takeover_lines(
  map: Keymap,
  accesses: [Access],
  spare: [Chord],
  edit examples: Examples,
) -> List<Line> {
  proved require are_all_modes(map, start, accesses)
  claim if succeeds {
    are_conflicts(map, spare, result) and covers(map, spare, result, :takeover, map.bindings.size)
  }

  var lines = List<Line>()
  for binding in 0..map.bindings.size {
    taking = takeover(map, accesses, spare, binding) else continue
    lines.push(takeover_line(map, taking, edit examples))
  }

  lines
}

fn lost_command_lines(map: Keymap, old_table: OldTable, commands: [Standing]) -> List<Line> {
  proved require commands.size == map.commands.size
  proved require every command, standing in commands { standing.is_true_of(map, command) }
  claim if succeeds {
    every spare: [Chord] {
      are_conflicts(map, spare, result) and covers(map, spare, result, :lost_command, commands.size)
    }
  }

  var lines = List<Line>()
  for command, standing in commands {
    if standing is not :usable(_) { lines.push(command_line(map, old_table, command, standing)) }
  }

  lines
}

fn lost_mode_lines(map: Keymap, accesses: [Access]) -> List<Line> {
  proved require are_all_modes(map, start, accesses)
  claim every spare: [Chord] {
    are_conflicts(map, spare, result) and covers(map, spare, result, :lost_mode, map.modes.size)
  }

  var lines = List<Line>()
  for mode in 0..map.modes.size {
    if is_unreachable(map, accesses, mode) {
      lines.push("The {mode_name(map, mode)} is unreachable.")
    }
  }

  lines
}

fn hidden_binding_lines(map: Keymap, losses: [Loss], examples: Examples) -> List<Line> {
  proved require are_all_losses(map, losses)
  claim if succeeds {
    every spare: [Chord] {
      are_conflicts(map, spare, result)
        and covers(map, spare, result, :hidden_binding, map.bindings.size)
    }
  }

  var lines = List<Line>()
  for at, loss in losses {
    invariant every done in losses[..at] {
      if done.extent is :hidden {
        any line in lines { announces(map, line, :hidden_binding, done.binding) }
      }
    }

    if loss.extent is :hidden { lines.push(loss_line(map, loss, examples)) }
  }

  lines
}

fn overlap_lines(map: Keymap, losses: [Loss], examples: Examples) -> List<Line> {
  proved require are_all_losses(map, losses)
  claim if succeeds { covers_overlaps(map, result) }

  var lines = List<Line>()
  for at, loss in losses {
    invariant every done in losses[..at] {
      if done.extent is not :hidden {
        any line in lines {
          announces_overlap(map, line, done.instead.mode, done.binding)
        }
      }
    }

    if loss.extent is not :hidden { lines.push(loss_line(map, loss, examples)) }
  }

  lines
}

// The lines count the conflicts and then number each one, and do the same for any overlaps.
pub spec fn Report.is_spoken_as(self, lines: [Line]) -> Bool {
  end = @conflicts.size + 1
  lines.size >= end
    and is_section(lines[..end], "Conflict", @conflicts)
    and if @overlaps.size == 0 {
      lines.size == end
    } else {
      is_section(lines[end..], "Overlap", @overlaps)
    }
}

spec fn is_section(lines: [Line], label: [u8], items: [Line]) -> Bool {
  lines.size == items.size + 1
    and lines[0].bytes.starts_with("The file has " + decimal_with_commas(items.size) + " ")
    and every at, item in items {
      lines[at + 1] == label + " " + signed_decimal(at + 1) + ". " + item.bytes
    }
}

pub fn Report.lines(self) -> List<Line> {
  claim @is_spoken_as(result)

  var lines: List<Line> = ["The file has {@conflicts.size.with_noun("conflict", "conflicts")}."]
  for at, line in @conflicts { lines.push("Conflict {at + 1}. {line}") }
  if @overlaps.is_empty() { return lines }

  lines.push(
    "The file has {@overlaps.size.with_noun("overlap", "overlaps")}, which you may have meant."
  )
  for at, line in @overlaps { lines.push("Overlap {at + 1}. {line}") }
  lines
}

fn takeover_line(map: Keymap, taking: Takeover, edit examples: Examples) -> Line {
  claim if succeeds { announces(map, result, :takeover, taking.binding) }

  names = spoken_list(taking.modes.map(mode => mode_name(map, mode)))
  var line = "{binding_name(map, taking.binding)} takes over ordinary typing. "
    + "It takes {taking.taken.size.with_noun("chord", "chords")} in {names}. "

  mode = taking.modes[0]
  chord = taking.taken[0]
  if winner(map, mode, chord, 1) is some(move) {
    if move.binding != taking.binding {
      line += "Binding {move.binding + 1} takes the following chord too. "
    }

    line += examples.for_move(move)
  } else {
    line += examples.for_first_chord(mode, chord)
  }

  line  // allow(slow-guard): Each line is checked once for being speakable, as it's meant to be.
}

fn loss_line(map: Keymap, loss: Loss, examples: Examples) -> Line {
  proved require loss.is_true_of(map)
  claim if succeeds {
    if loss.extent is :hidden {
      announces(map, result, :hidden_binding, loss.binding)
    } else {
      announces_overlap(map, result, loss.instead.mode, loss.binding)
    }
  }

  mode = mode_name(map, loss.instead.mode)
  fate = match loss.extent {
    :hidden => "is hidden, and never fires"
    :overridden => "is overridden in {mode}"
    :partial => "loses some of its keys in {mode}"
  }

  "{binding_name(map, loss.binding)} {fate}. "
    + "{verdict(map, loss.instead.binding, loss.binding)} "
    + examples.for_move(loss.instead)
}
