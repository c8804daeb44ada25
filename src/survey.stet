// Whether each mode and command can be reached from a home mode, and whether there's a way back.
// For a whole Survey, home is the mode that the keyboard starts in.
import ./chords { Presses }
import ./keymap { Keymap, start }
import ./routes { Route, can_reach, easiest, is_way, leads, routes_from, runs_nothing }
import ./winners { Move, are_all_moves, find_moves, fires }

// How a mode is joined to home. `accesses` is always a list of these, with one for each mode.
pub type Access =
  | two_way(way_in: Route, way_back: Route)
  | one_way(way_in: Route)  // If home is the first mode, this is a trap.
  | no_way_in               // If home is the first mode, this is unreachable or only inherited.

// Whether a command can be run from the first mode.
pub type Standing =
  | usable(Route)
  | trapped(Route)   // It can only be run in traps.
  | hidden           // A mode that can be entered has a binding for it, but others always win.
  | hidden_in_reach  // The same, except that it can be run in a mode that can't be entered.
  | unreachable      // Only unreachable modes have a binding for it.
  | unbound

pub data Survey { moves: List<Move>, accesses: List<Access>, commands: List<Standing> }

pub spec fn Access.is_true_of(self, map: Keymap, home: Size, mode: Size) -> Bool {
  match self {
    :two_way(way_in, way_back) =>
      is_way(map, home, mode, way_in) and is_way(map, mode, home, way_back)
    :one_way(way_in) => is_way(map, home, mode, way_in) and not can_reach(map, mode, home)
    :no_way_in => not can_reach(map, home, mode)
  }
}

pub spec fn are_all_modes(map: Keymap, home: Size, accesses: [Access]) -> Bool {
  accesses.size == map.modes.size
    and every mode, access in accesses { access.is_true_of(map, home, mode) }
}

pub spec fn Standing.is_true_of(self, map: Keymap, command: Size) -> Bool {
  match self {
    :usable(route) => runs(map, start, route, command) and can_reach(map, route.end, start)
    :trapped(route) => runs(map, start, route, command) and every mode: Size {
      if can_run_in(map, mode, command) { not can_reach(map, mode, start) }
    }
    :hidden => not has_keys(map, command) and is_bound_in_reach(map, command)
    :hidden_in_reach =>
      has_keys(map, command) and not can_run(map, command) and is_bound_in_reach(map, command)
    :unreachable =>
      not can_run(map, command) and is_bound(map, command) and not is_bound_in_reach(map, command)
    :unbound => not can_run(map, command) and not is_bound(map, command)
  }
}

pub spec fn runs(map: Keymap, home: Size, route: Route, command: Size) -> Bool {
  leads(map, route.moves, home, route.end)
    and route.moves.last() is some(last)
    and map.bindings[last.binding].action == :run(command)
    and runs_nothing(map, route.moves[..route.moves.size - 1])
}

pub spec fn can_run_in(map: Keymap, mode: Size, command: Size) -> Bool {
  can_reach(map, start, mode) and has_keys_in(map, mode, command)
}

pub spec fn has_keys_in(map: Keymap, mode: Size, command: Size) -> Bool {
  any binding: Size, presses: Presses {
    fires(map, mode, binding, presses) and map.bindings[binding].action == :run(command)
  }
}

pub spec fn can_run(map: Keymap, command: Size) -> Bool {
  any mode: Size { can_run_in(map, mode, command) }
}

// Some keys run it in some mode, whether or not you can get there.
pub spec fn has_keys(map: Keymap, command: Size) -> Bool {
  any mode: Size, binding: Size, presses: Presses {
    fires(map, mode, binding, presses) and map.bindings[binding].action == :run(command)
  }
}

pub spec fn is_bound(map: Keymap, command: Size) -> Bool {
  any binding in map.bindings { binding.action == :run(command) }
}

pub spec fn is_bound_in_reach(map: Keymap, command: Size) -> Bool {
  any binding in map.bindings {
    binding.action == :run(command) and is_in_reach(map, binding.mode)
  }
}

// You can get into this mode, or into one that lies over it.
pub spec fn is_in_reach(map: Keymap, layer: Size) -> Bool {
  any mode in 0..map.modes.size {
    can_reach(map, start, mode) and (mode == layer or map.modes[mode].beneath.has(layer))
  }
}

pub fn Survey.new(map: Keymap) -> Survey {
  claim terminates
  claim are_all_moves(map, result.moves)
  claim are_all_modes(map, start, result.accesses)
  claim result.commands.size == map.commands.size
  claim every command, found in result.commands { found.is_true_of(map, command) }

  // Whatever has been pressed, there's a way back or there's a warning.
  claim every walk: [Move], mode: Size {
    if leads(map, walk, start, mode) {
      can_reach(map, mode, start) or result.accesses[mode] is :one_way(_)
    }
  }

  moves = find_moves(map)
  accesses = access_from(map, moves, start)
  var commands = List<Standing>()
  for command in 0..map.commands.size {
    invariant commands.size == command
      and every done, found in commands { found.is_true_of(map, done) }

    commands.push(standing_of(map, moves, accesses, command))
  }

  Survey { moves, accesses, commands }
}

pub fn access_from(map: Keymap, moves: [Move], home: Size) -> List<Access> {
  proved require are_all_moves(map, moves) and home < map.modes.size
  claim are_all_modes(map, home, result)

  var accesses = List<Access>()
  for mode, way_in in routes_from(map, moves, home) {
    invariant accesses.size == mode
      and every done, access in accesses { access.is_true_of(map, home, done) }

    accesses.push(access_to(map, moves, home, mode, way_in))
  }

  accesses
}

fn access_to(map: Keymap, moves: [Move], home: Size, mode: Size, way_in: Route?) -> Access {
  proved require are_all_moves(map, moves) and is_way(map, home, mode, way_in)
  claim result.is_true_of(map, home, mode)

  route = way_in else return :no_way_in
  ways_out = routes_from(map, moves, mode)
  if ways_out[home] is some(way_back) { :two_way(route, way_back) } else { :one_way(route) }
}

// Returns the easiest way to run the command, among those with a way back if there are any.
pub fn way_to_run(
  map: Keymap,
  moves: [Move],
  home: Size,
  accesses: [Access],
  command: Size,
) -> Route? {
  proved require are_all_moves(map, moves) and are_all_modes(map, home, accesses)
  claim if result is some(route) { runs(map, home, route, command) }
  claim every mode: Size {
    if can_reach(map, home, mode) and has_keys_in(map, mode, command) {
      result is some(route) and if can_reach(map, mode, home) { can_reach(map, route.end, home) }
    }
  }

  last_moves = moves.filter(move => map.bindings[move.binding].action == :run(command))

  easiest(map, accesses.map(access => access.way_in_if_two_way()), last_moves)
    else easiest(map, accesses.map(access => access.way_in_if_one_way()), last_moves)
}

pub fn standing_of(map: Keymap, moves: [Move], accesses: [Access], command: Size) -> Standing {
  proved require are_all_moves(map, moves) and are_all_modes(map, start, accesses)
  claim result.is_true_of(map, command)

  route = way_to_run(map, moves, start, accesses, command)
    else return why_lost(map, moves, accesses, command)

  if accesses[route.end] is :one_way(_) { :trapped(route) } else { :usable(route) }
}

fn Access.way_in_if_one_way(self) -> Route? {
  if self is :one_way(way_in) { way_in } else { none }
}

fn Access.way_in_if_two_way(self) -> Route? {
  if self is :two_way(way_in, _) { way_in } else { none }
}

// Whether the mode can't be entered, and lies beneath none that can.
pub fn is_unreachable(map: Keymap, accesses: [Access], mode: Size) -> Bool {
  proved require are_all_modes(map, start, accesses)
  claim result == not is_in_reach(map, mode)

  for other, access in accesses {
    if access is not :no_way_in and map.has_layer(other, mode) { return false }
  }

  true
}

// Whether the mode can't be entered, but lies beneath one that can.
pub fn is_only_inherited(map: Keymap, accesses: [Access], mode: Size) -> Bool {
  proved require are_all_modes(map, start, accesses)

  accesses[mode] is :no_way_in and not is_unreachable(map, accesses, mode)
}

fn why_lost(map: Keymap, moves: [Move], accesses: [Access], command: Size) -> Standing {
  proved require are_all_modes(map, start, accesses) and not can_run(map, command)
  proved require are_all_moves(map, moves)
  claim result.is_true_of(map, command)

  bindings = map.bindings.filter(binding => binding.action == :run(command))
  if bindings.is_empty() { return :unbound }
  if bindings.all(binding => is_unreachable(map, accesses, binding.mode)) { return :unreachable }

  has_moves = moves.any(move => map.bindings[move.binding].action == :run(command))
  if has_moves { :hidden_in_reach } else { :hidden }
}
