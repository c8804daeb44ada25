// The easiest way from one mode to another.
import ./keymap { Keymap }
import ./winners { Move, are_all_moves, fires }

// Moves that follow one another, and leave the keyboard in the mode `end`.
pub data Route { moves: List<Move> = [], end: Size, effort: Effort = (0, 0) }

// How many chords there are, and then how many keys.
pub type Effort = (Int, Int)

// Each move fires in the mode that the one before it left the keyboard in.
pub spec fn leads(map: Keymap, walk: [Move], origin: Size, end: Size) -> Bool {
  last = walk.last() else return origin == end
  fires(map, last.mode, last.binding, last.presses)
    and end == (if map.bindings[last.binding].action is :enter(mode) { mode } else { last.mode })
    and leads(map, walk[..walk.size - 1], origin, last.mode)
}

pub spec fn can_reach(map: Keymap, origin: Size, end: Size) -> Bool {
  any walk: [Move] { leads(map, walk, origin, end) }
}

pub spec fn runs_nothing(map: Keymap, walk: [Move]) -> Bool {
  every move in walk {
    map.bindings.get(move.binding) is some(own) and own.action is :enter(_)
  }
}

// `found` leads there, or else it's none and nothing does.
pub spec fn is_way(map: Keymap, origin: Size, end: Size, found: Route?) -> Bool {
  if found is some(route) {
    route.end == end and leads(map, route.moves, origin, end) and runs_nothing(map, route.moves)
  } else {
    not can_reach(map, origin, end)
  }
}

fn end_of(map: Keymap, move: Move) -> Size { map.mode_after(move.mode, move.binding) }

fn Route.effort_with(self, map: Keymap, move: Move) -> Effort {
  (@effort.0 + map.bindings[move.binding].length, @effort.1 + move.presses.count_ones())
}

pub spec fn extends(map: Keymap, routes: [Route?], move: Move, found: Route) -> Bool {
  move.mode < routes.size
    and move.binding < map.bindings.size
    and routes[move.mode] is some(route)
    and found.moves == route.moves + [move]
    and found.end == end_of(map, move)
}

// Returns the easiest way to make one of `moves`, given a route to each mode that may be used.
pub fn easiest(map: Keymap, routes: [Route?], moves: [Move]) -> Route? {
  claim if result is none {
    every move in moves { routes[move.mode] is none }
  }

  claim if result is some(found) {
    any move in moves { extends(map, routes, move, found) }
  }

  var best: Route? = none
  for move in moves {
    route = routes[move.mode] else continue
    effort = route.effort_with(map, move)
    if best is some(known) and known.effort <= effort { continue }
    best = Route { moves: route.moves + [move], end: end_of(map, move), effort }
  }

  best
}

// Returns the easiest route to each mode that has one, by Dijkstra's method.
pub fn routes_from(map: Keymap, moves: [Move], origin: Size) -> List<Route?> {
  require origin < map.modes.size
  proved require are_all_moves(map, moves)
  claim result.size == map.modes.size
  claim every end, found in result { is_way(map, origin, end, found) }

  var routes: List<Route?> = List.filled(map.modes.size, none)
  routes[origin] = Route { end: origin }
  loop {
    decreases routes.count(found => found is none)
    invariant every end, found in routes {
      if found is not none { is_way(map, origin, end, found) }
    }

    onward =
      moves.filter(move => routes[move.mode] is not none and routes[end_of(map, move)] is none)
    route = easiest(map, routes, onward) else {
      prove every walk: [Move], end: Size {
        if leads(map, walk, origin, end) { end < routes.size and routes[end] is not none }
      } by {
        no_walk_escapes(map, moves, routes, walk, origin, end)
      }

      return routes
    }

    routes[route.end] = route
  }
}

// If no move leaves the modes that have routes, no number of moves does.
proof fn no_walk_escapes(
  map: Keymap,
  moves: [Move],
  routes: [Route?],
  walk: [Move],
  origin: Size,
  end: Size,
) {
  require are_all_moves(map, moves) and routes.size == map.modes.size
  require origin < routes.size and routes[origin] is not none
  require every move in moves {
    if routes[move.mode] is not none { routes[end_of(map, move)] is not none }
  }

  claim if leads(map, walk, origin, end) { end < routes.size and routes[end] is not none }

  if walk.last() is some(last) {
    no_walk_escapes(map, moves, routes, walk[..walk.size - 1], origin, last.mode)
  }
}
