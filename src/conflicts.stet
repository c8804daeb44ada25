// The spoken list of conflicts, with the most serious first.
import ./directions { Directions }
import ./keymap { Keymap, start }
import ./legacy { OldTable }
import ./losses { Loss, find_losses }
import ./reference { command_line, instruction }
import ./speech { Line, binding_name, mode_name, spoken_list }
import ./survey { Survey, is_in_use }
import ./typing { Takeover, takeover }
import ./winners { winner }

// An overlap leaves a binding some keys, and is often meant, so it isn't counted as a conflict.
pub data Report { conflicts: List<Line>, overlaps: List<Line> }

pub fn Report.new(map: Keymap, old_table: OldTable) -> Report {
  found = Survey(map)
  var conflicts = List<Line>()
  for mode, reach in found.modes {
    :trap(way_in) = reach else continue
    conflicts.push(
      "The {mode_name(map, mode)} has no way back to {mode_name(map, start)}. "
        + instruction(map, old_table, way_in)
    )
  }

  for binding in 0..map.bindings.size {
    if takeover(map, binding) is some(taking) {
      conflicts.push(takeover_line(map, old_table, taking))
    }
  }

  for command, standing in found.commands {
    if standing is not :usable(_) {
      conflicts.push(command_line(map, old_table, command, standing))
    }
  }

  for mode in 0..map.modes.size {
    if not is_in_use(map, found.modes, mode) {
      conflicts.push("The {mode_name(map, mode)} is unreachable.")
    }
  }

  var overlaps = List<Line>()
  for loss in find_losses(map, found.moves) {
    line = loss_line(map, old_table, loss)
    if loss.extent is :hidden { conflicts.push(line) } else { overlaps.push(line) }
  }

  Report { conflicts, overlaps }
}

pub fn Report.lines(self) -> List<Line> {
  var lines: List<Line> = ["The file has {@conflicts.size.with_noun("conflict", "conflicts")}."]
  for at, line in @conflicts { lines.push("Conflict {at + 1}. {line}") }
  if @overlaps.is_empty() { return lines }

  lines.push(
    "The file has {@overlaps.size.with_noun("overlap", "overlaps")}, which you may have meant."
  )
  for at, line in @overlaps { lines.push("Overlap {at + 1}. {line}") }
  lines
}

fn takeover_line(map: Keymap, old_table: OldTable, taking: Takeover) -> Line {
  modes = spoken_list(taking.modes.map(mode => mode_name(map, mode)))
  var line = "{binding_name(map, taking.binding)} takes over ordinary typing. "
    + "It takes {taking.taken.size.with_noun("chord", "chords")} in {modes}. "

  mode = taking.modes[0]
  chord = taking.taken[0]
  if winner(map, mode, chord, 1) is some(move) {
    if move.binding != taking.binding {
      line += "Binding {move.binding + 1} takes the following chord too. "
    }

    line + Directions.for_moves(map, old_table, [move]).example(map)
  } else {
    line + Directions.for_first_chord(old_table, mode, chord).example(map)
  }
}

fn loss_line(map: Keymap, old_table: OldTable, loss: Loss) -> Line {
  mode = mode_name(map, loss.instead.mode)
  fate = match loss.extent {
    :hidden => "is hidden, and never fires"
    :overridden => "is overridden in {mode}"
    :partial => "loses some of its keys in {mode}"
  }

  "{binding_name(map, loss.binding)} {fate}. "
    + "Binding {loss.instead.binding + 1} wins because {why_it_wins(map, loss)}. "
    + Directions.for_moves(map, old_table, [loss.instead]).example(map)
}

fn why_it_wins(map: Keymap, loss: Loss) -> Text {
  loser = map.bindings[loss.binding]
  rival = map.bindings[loss.instead.binding]
  if rival.length < loser.length { return "it is shorter" }
  if rival.mode != loser.mode { "its mode lies above" } else { "it comes first" }
}
