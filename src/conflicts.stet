// The spoken list of conflicts, with the most serious first.
import ./keymap { Keymap, start }
import ./legacy { OldTable }
import ./reference { command_line, instruction }
import ./speech { Line, mode_name }
import ./survey { Survey, is_in_use }

pub data Report { conflicts: List<Line> }

pub fn Report.new(map: Keymap, old_table: OldTable) -> Report {
  found = Survey(map)
  var conflicts = List<Line>()
  for mode, reach in found.modes {
    :trap(way_in) = reach else continue
    conflicts.push(
      "The {mode_name(map, mode)} has no way back to {mode_name(map, start)}. "
        + instruction(map, old_table, way_in)
    )
  }

  for command, standing in found.commands {
    if standing is not :usable(_) {
      conflicts.push(command_line(map, old_table, command, standing))
    }
  }

  for mode in 0..map.modes.size {
    if not is_in_use(map, found.modes, mode) {
      conflicts.push("The {mode_name(map, mode)} is unreachable.")
    }
  }

  Report { conflicts }
}

pub fn Report.lines(self) -> List<Line> {
  var lines: List<Line> = ["The file has {@conflicts.size.with_noun("conflict", "conflicts")}."]
  for at, line in @conflicts { lines.push("Conflict {at + 1}. {line}") }
  lines
}
