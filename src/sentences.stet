// The sentences that more than one report or answer uses.
import ./directions { Directions }
import ./keymap { Binding, Keymap }
import ./legacy { OldTable }
import ./routes { Route }
import ./speech { Line, command_name, command_words, mode_name, mode_words, spoken_list }
import ./survey { Standing }
import ./truth { announces, describes_command, is_conflict }

pub fn instruction(map: Keymap, old_table: OldTable, route: Route) -> Text {
  claim if succeeds
      and route.moves.last() is some(last)
      and map.bindings[last.binding].action is :run(command) {
    result.bytes.starts_with("To run " + command_words(map, command) + ", press ")
  }

  claim if succeeds
      and route.moves.last() is some(last)
      and map.bindings[last.binding].action is :enter(mode) {
    result.bytes.starts_with("To enter " + mode_words(map, mode) + ", press ")
  }

  Directions.for_moves(map, old_table, route.moves).instruction()
}

pub fn command_line(map: Keymap, old_table: OldTable, command: Size, standing: Standing) -> Line {
  proved require command < map.commands.size and standing.is_true_of(map, command)
  claim if succeeds { describes_command(map, result, command) }
  claim if succeeds and standing is not :usable(_) {
    announces(map, result, :lost_command, command)
  }

  prove is_conflict(map, [], :lost_command, command) == (standing is not :usable(_))
  subject = "The command {command_name(map, command)}"
  match standing {
    :usable(route) => instruction(map, old_table, route)
    :trapped(route) => {
      "{subject} is trapped in {mode_name(map, route.end)}, which has no way back. "
        + instruction(map, old_table, route)
    }
    :hidden => "{subject} is hidden. Other bindings take all of its keys."
    :hidden_in_reach => {
      "{subject} is hidden. "
        + "Other bindings take all of its keys, except in modes that you cannot enter."
    }
    :unreachable => "{subject} is unreachable. It is only bound in {owners(map, command)}, which you cannot enter."
    :unbound => "{subject} is unreachable. It has no binding."
  }
}

fn owners(map: Keymap, command: Size) -> Text {
  var names = List<Text>()
  for binding in map.bindings {
    if binding.action == :run(command) { names.push_unique(mode_name(map, binding.mode)) }
  }

  spoken_list(names)
}

pub fn verdict(map: Keymap, rival: Size, loser: Size) -> Text {
  "Binding {rival + 1} wins because {why_it_wins(map.bindings[rival], map.bindings[loser])}."
}

fn why_it_wins(rival: Binding, loser: Binding) -> Text {
  if rival.length < loser.length { return "it is shorter" }
  if rival.mode != loser.mode { "its mode lies above" } else { "it comes first" }
}
