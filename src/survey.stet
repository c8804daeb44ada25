// Whether each mode and command can be reached from a home mode, and whether there's a way back.
// For a whole Survey, home is the mode that the keyboard starts in.
import ./chords { Presses }
import ./keymap { Keymap, start }
import ./routes { Route, can_reach, easiest, is_way, leads, routes_from, runs_nothing }
import ./winners { Move, are_all_moves, find_moves, fires }

pub type Access = open(way_in: Route, way_back: Route) | trap(way_in: Route) | unreachable

pub type Standing =
  | usable(Route)
  | trapped(Route)   // It can only be reached in modes with no way back.
  | hidden           // A reachable mode has a binding for it, but other bindings always win.
  | hidden_in_reach  // The same, except that it can be run in a mode that can't be reached.
  | unreachable      // Only modes that can't be reached have a binding for it.
  | unbound

pub data Survey { moves: List<Move>, modes: List<Access>, commands: List<Standing> }

pub spec fn Access.is_true_of(self, map: Keymap, home: Size, mode: Size) -> Bool {
  match self {
    :open(way_in, way_back) => is_way(map, home, mode, way_in) and is_way(map, mode, home, way_back)
    :trap(way_in) => is_way(map, home, mode, way_in) and not can_reach(map, mode, home)
    :unreachable => not can_reach(map, home, mode)
  }
}

pub spec fn are_all_modes(map: Keymap, home: Size, modes: [Access]) -> Bool {
  modes.size == map.modes.size and every mode, reach in modes { reach.is_true_of(map, home, mode) }
}

pub spec fn Standing.is_true_of(self, map: Keymap, command: Size) -> Bool {
  match self {
    :usable(route) => runs(map, start, route, command) and can_reach(map, route.end, start)
    :trapped(route) => runs(map, start, route, command) and every mode: Size {
      if can_run_in(map, mode, command) { not can_reach(map, mode, start) }
    }
    :hidden => not has_keys(map, command) and is_bound_in_reach(map, command)
    :hidden_in_reach =>
      has_keys(map, command) and not can_run(map, command) and is_bound_in_reach(map, command)
    :unreachable =>
      not can_run(map, command) and is_bound(map, command) and not is_bound_in_reach(map, command)
    :unbound => not can_run(map, command) and not is_bound(map, command)
  }
}

pub spec fn runs(map: Keymap, home: Size, route: Route, command: Size) -> Bool {
  leads(map, route.moves, home, route.end)
    and route.moves.last() is some(last)
    and map.bindings[last.binding].action == :run(command)
    and runs_nothing(map, route.moves[..route.moves.size - 1])
}

pub spec fn can_run_in(map: Keymap, mode: Size, command: Size) -> Bool {
  can_reach(map, start, mode) and has_keys_in(map, mode, command)
}

pub spec fn has_keys_in(map: Keymap, mode: Size, command: Size) -> Bool {
  any binding: Size, presses: Presses {
    fires(map, mode, binding, presses) and map.bindings[binding].action == :run(command)
  }
}

pub spec fn can_run(map: Keymap, command: Size) -> Bool {
  any mode: Size { can_run_in(map, mode, command) }
}

// Some keys run it in some mode, whether or not you can get there.
pub spec fn has_keys(map: Keymap, command: Size) -> Bool {
  any mode: Size, binding: Size, presses: Presses {
    fires(map, mode, binding, presses) and map.bindings[binding].action == :run(command)
  }
}

pub spec fn is_bound(map: Keymap, command: Size) -> Bool {
  any binding in map.bindings { binding.action == :run(command) }
}

pub spec fn is_bound_in_reach(map: Keymap, command: Size) -> Bool {
  any binding in map.bindings {
    binding.action == :run(command) and is_in_reach(map, binding.mode)
  }
}

// You can get into this mode, or into one that lies over it.
pub spec fn is_in_reach(map: Keymap, layer: Size) -> Bool {
  any mode in 0..map.modes.size {
    can_reach(map, start, mode) and (mode == layer or map.modes[mode].beneath.has(layer))
  }
}

pub fn Survey.new(map: Keymap) -> Survey {
  claim terminates
  claim are_all_moves(map, result.moves)
  claim result.modes.size == map.modes.size and result.commands.size == map.commands.size
  claim every mode, reach in result.modes { reach.is_true_of(map, start, mode) }
  claim every command, found in result.commands { found.is_true_of(map, command) }

  // Whatever has been pressed, there's a way back or there's a warning.
  claim every walk: [Move], mode: Size {
    if leads(map, walk, start, mode) {
      can_reach(map, mode, start) or result.modes[mode] is :trap(_)
    }
  }

  moves = find_moves(map)
  modes = access_from(map, moves, start)
  var commands = List<Standing>()
  for command in 0..map.commands.size {
    invariant commands.size == command
      and every done, found in commands { found.is_true_of(map, done) }

    commands.push(standing_of(map, moves, modes, command))
  }

  Survey { moves, modes, commands }
}

pub fn access_from(map: Keymap, moves: [Move], home: Size) -> List<Access> {
  proved require are_all_moves(map, moves) and home < map.modes.size
  claim are_all_modes(map, home, result)

  var modes = List<Access>()
  for mode, way_in in routes_from(map, moves, home) {
    invariant modes.size == mode
      and every done, reach in modes { reach.is_true_of(map, home, done) }

    modes.push(access(map, moves, home, mode, way_in))
  }

  modes
}

fn access(map: Keymap, moves: [Move], home: Size, mode: Size, way_in: Route?) -> Access {
  proved require are_all_moves(map, moves) and is_way(map, home, mode, way_in)
  claim result.is_true_of(map, home, mode)

  route = way_in else return :unreachable
  ways_out = routes_from(map, moves, mode)
  if ways_out[home] is some(way_back) { :open(route, way_back) } else { :trap(route) }
}

// Returns the easiest way to run the command, among those with a way back if there are any.
pub fn way_to_run(
  map: Keymap,
  moves: [Move],
  home: Size,
  modes: [Access],
  command: Size,
) -> Route? {
  proved require are_all_moves(map, moves) and are_all_modes(map, home, modes)
  claim if result is some(route) { runs(map, home, route, command) }
  claim every mode: Size {
    if can_reach(map, home, mode) and has_keys_in(map, mode, command) {
      result is some(route) and if can_reach(map, mode, home) { can_reach(map, route.end, home) }
    }
  }

  last_moves = moves.filter(move => map.bindings[move.binding].action == :run(command))

  easiest(map, modes.map(mode => mode.safe_way_in()), last_moves)
    else easiest(map, modes.map(mode => mode.way_into_trap()), last_moves)
}

pub fn standing_of(map: Keymap, moves: [Move], modes: [Access], command: Size) -> Standing {
  proved require are_all_moves(map, moves) and are_all_modes(map, start, modes)
  claim result.is_true_of(map, command)

  route =
    way_to_run(map, moves, start, modes, command) else return why_lost(map, moves, modes, command)

  if modes[route.end] is :trap(_) { :trapped(route) } else { :usable(route) }
}

fn Access.way_into_trap(self) -> Route? {
  if self is :trap(way_in) { way_in } else { none }
}

fn Access.safe_way_in(self) -> Route? {
  if self is :open(way_in, _) { way_in } else { none }
}

// Whether a reachable mode has this mode's bindings. A mode that's never entered may still lie
// beneath one that is.
pub fn is_in_use(map: Keymap, modes: [Access], layer: Size) -> Bool {
  proved require are_all_modes(map, start, modes)
  claim result == is_in_reach(map, layer)

  for mode, reach in modes {
    if reach is not :unreachable and map.has_layer(mode, layer) { return true }
  }

  false
}

fn why_lost(map: Keymap, moves: [Move], modes: [Access], command: Size) -> Standing {
  proved require are_all_modes(map, start, modes) and not can_run(map, command)
  proved require are_all_moves(map, moves)
  claim result.is_true_of(map, command)

  bindings = map.bindings.filter(binding => binding.action == :run(command))
  if bindings.is_empty() { return :unbound }
  if not bindings.any(binding => is_in_use(map, modes, binding.mode)) { return :unreachable }

  has_moves = moves.any(move => map.bindings[move.binding].action == :run(command))
  if has_moves { :hidden_in_reach } else { :hidden }
}
