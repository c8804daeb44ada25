// Which binding wins when keys match several.
import ./chords { Length, Pattern, Presses }
import ./keymap { Keymap }

// Keys that fire a binding, when they're pressed in a mode.
pub data Move { mode: Size, binding: Size, presses: Presses }

// Whether the mode has this binding, as its own or from a mode beneath it.
pub fn is_active(map: Keymap, mode: Size, binding: Size) -> Bool {
  map.has_layer(mode, map.bindings[binding].mode)
}

// The old lookup's steps come to one order: the shorter binding, then the higher mode, then the
// earlier in the file. A mode only lies over earlier ones, so the higher has the larger index.
pub fn outranks(map: Keymap, rival: Size, binding: Size) -> Bool {
  a = map.bindings[rival]
  b = map.bindings[binding]
  if a.length != b.length { return a.length < b.length }
  if a.mode != b.mode { return a.mode > b.mode }
  rival < binding
}

fn is_rival(map: Keymap, mode: Size, rival: Size, binding: Size) -> Bool {
  outranks(map, rival, binding) and is_active(map, mode, rival)
}

// The bindings that may take keys from this one in the mode.
pub fn rivals(map: Keymap, mode: Size, binding: Size) -> List<Size> {
  pattern = map.bindings[binding].pattern
  var found = List<Size>()
  for rival, other in map.bindings {
    if pattern.overlaps(other.pattern) and is_rival(map, mode, rival, binding) { found.push(rival) }
  }

  found
}

pub fn patterns(map: Keymap, bindings: [Size]) -> List<Pattern> {
  bindings.map(binding => map.bindings[binding].pattern)
}

// Returns none if no keys fire the binding in this mode.
fn find_move(map: Keymap, mode: Size, binding: Size) -> Move? {
  if not is_active(map, mode, binding) { return none }

  own = map.bindings[binding]
  presses = try own.pattern.find_presses(own.length, patterns(map, rivals(map, mode, binding)))
  Move { mode, binding, presses }
}

// Like `find_move`, given its answer for the mode beneath. A higher mode only adds rivals, so it
// seldom needs a new search.
fn inherit_move(map: Keymap, mode: Size, binding: Size, lower: Move?) -> Move? {
  presses = (try lower).presses
  for rival, other in map.bindings {
    if other.pattern.matches(presses) and is_rival(map, mode, rival, binding) {
      return find_move(map, mode, binding)
    }
  }

  Move { mode, binding, presses }
}

// Returns the binding's move in each mode.
fn moves_of(map: Keymap, binding: Size) -> List<Move?> {
  var moves = List<Move?>()
  for at, mode in map.modes {
    if mode.beneath.first() is some(lower) and is_active(map, lower, binding) {
      moves.push(inherit_move(map, at, binding, moves[lower]))
    } else {
      moves.push(find_move(map, at, binding))
    }
  }

  moves
}

// Returns a move for each binding in each mode where it can fire.
pub fn find_moves(map: Keymap) -> List<Move> {
  var moves = List<Move>()
  for binding in 0..map.bindings.size { moves += moves_of(map, binding).filter_map(move => move) }
  moves
}

// Returns the move that fires within the first `length` chords, if any does.
pub fn winner(map: Keymap, mode: Size, presses: Presses, length: Length) -> Move? {
  var best: Size? = none
  for at, binding in map.bindings {
    if binding.length > length
        or not binding.pattern.matches(presses)
        or not is_active(map, mode, at) {
      continue
    }

    if best is some(rival) and outranks(map, rival, at) { continue }
    best = at
  }

  Move { mode, binding: try best, presses }
}
