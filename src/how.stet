// How to run one command or enter one mode, from the mode that the listener is in.
import ./keymap { Action, Keymap }
import ./legacy { OldTable }
import ./routes { Route, is_way, routes_from }
import ./sentences { command_line, instruction }
import ./speech { Line, command_name, mode_name }
import ./survey { access_from, runs, standing_of, way_to_run }
import ./truth { answers_how, can_do, denies, is_best_end }
import ./viewpoint { Viewpoint }

pub data Advice { is_possible: Bool, lines: List<Line> }

pub fn how(map: Keymap, old_table: OldTable, view: Viewpoint, goal: Action) -> Advice {
  proved require view.is_true_of(map)
  claim if succeeds { result.is_possible == can_do(map, view.home, goal) }
  claim if succeeds { answers_how(map, view.home, goal, result.lines) }

  route = find_route(map, view, goal) else {
    lines = view.frame(map, old_table, denial(map, old_table, view, goal), view.home)
    return Advice { is_possible: false, lines }
  }

  line: Line = if goal == :enter(view.home) {
    "You are already in {mode_name(map, view.home)}."
  } else {
    instruction(map, old_table, route)
  }

  Advice { is_possible: true, lines: view.frame(map, old_table, [line], route.end) }
}

fn find_route(map: Keymap, view: Viewpoint, goal: Action) -> Route? {
  proved require view.is_true_of(map)
  claim (result is not none) == can_do(map, view.home, goal)
  claim if result is some(route) {
    is_best_end(map, view.home, goal, route.end) and match goal {
      :run(command) => runs(map, view.home, route, command)
      :enter(mode) => is_way(map, view.home, mode, route)
    }
  }

  match goal {
    :run(command) => {
      accesses = access_from(map, view.moves, view.home)
      way_to_run(map, view.moves, view.home, accesses, command)
    }
    :enter(mode) => routes_from(map, view.moves, view.home)[mode]
  }
}

fn denial(map: Keymap, old_table: OldTable, view: Viewpoint, goal: Action) -> List<Line> {
  proved require view.is_true_of(map)
  claim if succeeds { denies(map, view.home, goal, result) }

  home = mode_name(map, view.home)
  match goal {
    :enter(mode) => ["You cannot enter {mode_name(map, mode)} from {home}."]
    :run(command) => {
      line: Line = "You cannot run {command_name(map, command)} from {home}."
      standing = standing_of(map, view.moves, view.accesses, command)
      if standing is :usable(_) | :trapped(_) { return [line] }
      [line, command_line(map, old_table, command, standing)]
    }
  }
}
