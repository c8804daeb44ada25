// Whether each mode and command can be reached from the start, and whether there's a way back.
import ./keymap { Keymap, start }
import ./routes { Route, easiest, routes_from }
import ./winners { Move, find_moves }

pub type Access = open(way_in: Route, way_back: Route) | trap(way_in: Route) | unreachable

pub type Standing =
  | usable(Route)
  | trapped(Route)  // It can only be reached in modes with no way back.
  | hidden          // A reachable mode has a binding for it, but other bindings always win.
  | unreachable     // Only modes that can't be reached have a binding for it.
  | unbound

pub data Survey { moves: List<Move>, modes: List<Access>, commands: List<Standing> }

pub fn Survey.new(map: Keymap) -> Survey {
  moves = find_moves(map)
  ways_in = routes_from(map, moves, start)

  var modes = List<Access>()
  for way_in in ways_in { modes.push(access(map, moves, way_in)) }

  safe_ways_in = modes.map(mode => mode.safe_way_in())
  var commands = List<Standing>()
  for command in 0..map.commands.size {
    runs = moves.filter(move => map.bindings[move.binding].action == :run(command))
    commands.push(
      if easiest(map, safe_ways_in, runs) is some(route) {
        :usable(route)
      } else if easiest(map, ways_in, runs) is some(route) {
        :trapped(route)
      } else {
        why_lost(map, modes, command)
      }
    )
  }

  Survey { moves, modes, commands }
}

fn access(map: Keymap, moves: [Move], way_in: Route?) -> Access {
  route = way_in else return :unreachable
  ways_out = routes_from(map, moves, route.end)
  if ways_out[start] is some(way_back) { :open(route, way_back) } else { :trap(route) }
}

fn Access.safe_way_in(self) -> Route? {
  if self is :open(way_in, _) { way_in } else { none }
}

// Whether a reachable mode has this mode's bindings. A mode that's never entered may still lie
// beneath one that is.
pub fn is_in_use(map: Keymap, modes: [Access], layer: Size) -> Bool {
  for mode, reach in modes {
    if reach is not :unreachable and map.has_layer(mode, layer) { return true }
  }

  false
}

fn why_lost(map: Keymap, modes: [Access], command: Size) -> Standing {
  bindings = map.bindings.filter(binding => binding.action == :run(command))
  if bindings.is_empty() { return :unbound }
  if bindings.any(binding => is_in_use(map, modes, binding.mode)) { :hidden } else { :unreachable }
}
