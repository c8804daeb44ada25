// The spoken reference: how to run each command, and how to enter and leave each mode.
import ./keymap { Keymap, start }
import ./legacy { OldTable }
import ./routes
import ./sentences { command_line, instruction }
import ./speech { Line, mode_name }
import ./survey { Access, Survey }
import ./truth { access_words, describes_command, describes_mode, is_reference }

pub fn reference(map: Keymap, old_table: OldTable) -> List<Line> {
  claim if succeeds { is_reference(map, result) }

  found = Survey(map)
  home = mode_name(map, start)
  var lines: List<Line> = [
    "The keyboard starts in {home}. Each sequence starts there too, unless it is a way back.",
  ]
  lines.push("The file has {map.commands.size.with_noun("command", "commands")}.")
  for command, standing in found.commands {
    invariant lines.size == 2 + command
      and every done in 0..command { describes_command(map, lines[2 + done], done) }

    lines.push(command_line(map, old_table, command, standing))
  }

  lines.push("The file has {map.modes.size.with_noun("mode", "modes")}.")
  for mode, access in found.accesses {
    invariant lines.size == 3 + map.commands.size + mode
    invariant every done in 0..mode {
      describes_mode(map, lines[3 + map.commands.size + done], done)
    }

    lines.push(mode_line(map, old_table, mode, access))
  }

  lines
}

// A warning comes before the keys, since a listener may press them as they're spoken.
fn mode_line(map: Keymap, old_table: OldTable, mode: Size, access: Access) -> Line {
  proved require access.is_true_of(map, start, mode)
  claim if succeeds { describes_mode(map, result, mode) }

  layering = if map.modes[mode].beneath.first() is some(lower) {
    " lies over {mode_name(map, lower)}, and"
  } else {
    ""
  }

  typing = if map.modes[mode].is_silent { "does not type" } else { "types" }
  ways = match access {
    :two_way(_, _) if mode == start => "You start there."
    :two_way(way_in, way_back) => {
      "{instruction(map, old_table, way_in)} It has a way back. "
        + instruction(map, old_table, way_back)
    }
    :one_way(way_in) => "It has no way back. {instruction(map, old_table, way_in)}"
    :no_way_in => "You cannot enter it."
  }

  prove routes.leads(map, [], start, start)
  prove ways.bytes.contains(access_words(map, mode))
  "The {mode_name(map, mode)}{layering} {typing} text. {ways}"
}
