// The easiest way from one mode to another.
import ./keymap { Keymap }
import ./winners { Move }

// Moves that follow one another, and leave the keyboard in the mode `end`.
pub data Route { moves: List<Move> = [], end: Size, effort: Effort = (0, 0) }

// How many chords there are, and then how many keys.
pub type Effort = (Int, Int)

pub fn mode_after(map: Keymap, move: Move) -> Size {
  match map.bindings[move.binding].action {
    :run(_) => move.mode
    :enter(mode) => mode
  }
}

fn Route.effort_with(self, map: Keymap, move: Move) -> Effort {
  (@effort.0 + map.bindings[move.binding].length, @effort.1 + move.presses.count_ones())
}

// Returns the easiest way to make one of `moves`, given a route to each mode that may be used.
pub fn easiest(map: Keymap, routes: [Route?], moves: [Move]) -> Route? {
  var best: Route? = none
  for move in moves {
    route = routes[move.mode] else continue
    effort = route.effort_with(map, move)
    if best is some(known) and known.effort <= effort { continue }
    best = Route { moves: route.moves + [move], end: mode_after(map, move), effort }
  }

  best
}

// Returns the easiest route to each mode that has one, by Dijkstra's method.
pub fn routes_from(map: Keymap, moves: [Move], origin: Size) -> List<Route?> {
  var routes: List<Route?> = List.filled(map.modes.size, none)
  routes[origin] = Route { end: origin }
  loop {
    onward =
      moves.filter(move => routes[move.mode] is not none and routes[mode_after(map, move)] is none)
    route = easiest(map, routes, onward) else return routes
    routes[route.end] = route
  }
}
