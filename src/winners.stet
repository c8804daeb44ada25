// Which binding wins when keys match several.
import ./chords { Length, Pattern, Presses, is_pressable }
import ./keymap { Keymap }

// Keys that fire a binding, when they're pressed in a mode.
pub data Move { mode: Size, binding: Size, presses: Presses }

// FORMAT.md's lookup, for claims. It's worded apart from the code below, which it checks.
pub spec fn fires(map: Keymap, mode: Size, binding: Size, presses: Presses) -> Bool {
  mode < map.modes.size
    and binding < map.bindings.size
    and is_pressable(presses, map.bindings[binding].length)
    and applies(map, mode, binding, presses)
    and every other in 0..map.bindings.size {
      if other != binding and applies(map, mode, other, presses) { beats(map, binding, other) }
    }
}

pub spec fn applies(map: Keymap, mode: Size, binding: Size, presses: Presses) -> Bool {
  own = map.bindings[binding]
  own.pattern.matches(presses) and (own.mode == mode or map.modes[mode].beneath.has(own.mode))
}

spec fn beats(map: Keymap, binding: Size, other: Size) -> Bool {
  a = map.bindings[binding]
  b = map.bindings[other]
  a.length < b.length
    or (a.length == b.length and (a.mode > b.mode or (a.mode == b.mode and binding < other)))
}

pub spec fn can_fire_in(map: Keymap, mode: Size, binding: Size) -> Bool {
  any presses: Presses { fires(map, mode, binding, presses) }
}

pub spec fn never_fires(map: Keymap, binding: Size) -> Bool {
  every mode: Size { not can_fire_in(map, mode, binding) }
}

// Every move fires, and every binding that can fire in a mode has a move there.
pub spec fn are_all_moves(map: Keymap, moves: [Move]) -> Bool {
  (every move in moves { fires(map, move.mode, move.binding, move.presses) })
    and every mode: Size, binding: Size, presses: Presses {
      if fires(map, mode, binding, presses) {
        any move in moves { move.mode == mode and move.binding == binding }
      }
    }
}

// `found` fires the binding in the mode, or else it's none and no keys do.
spec fn is_answer(map: Keymap, mode: Size, binding: Size, found: Move?) -> Bool {
  if found is some(move) {
    move.mode == mode and move.binding == binding and fires(map, mode, binding, move.presses)
  } else {
    every presses: Presses { not fires(map, mode, binding, presses) }
  }
}

// Whether the mode has this binding, as its own or from a mode beneath it.
pub fn is_active(map: Keymap, mode: Size, binding: Size) -> Bool {
  map.has_layer(mode, map.bindings[binding].mode)
}

// The old lookup's steps come to one order: the shorter binding, then the higher mode, then the
// earlier in the file. A mode only lies over earlier ones, so the higher has the larger index.
pub fn outranks(map: Keymap, rival: Size, binding: Size) -> Bool {
  a = map.bindings[rival]
  b = map.bindings[binding]
  if a.length != b.length { return a.length < b.length }
  if a.mode != b.mode { return a.mode > b.mode }
  rival < binding
}

fn is_rival(map: Keymap, mode: Size, rival: Size, binding: Size) -> Bool {
  outranks(map, rival, binding) and is_active(map, mode, rival)
}

// The bindings that may take keys from this one in the mode.
pub fn rivals(map: Keymap, mode: Size, binding: Size) -> List<Size> {
  require mode < map.modes.size and binding < map.bindings.size
  claim every rival in result {
    rival < map.bindings.size and is_rival(map, mode, rival, binding)
  }

  claim every rival, other in map.bindings {
    if map.bindings[binding].pattern.overlaps(other.pattern)
        and is_rival(map, mode, rival, binding) {
      result.has(rival)
    }
  }

  // It fires on any of its keys that none of them matches.
  claim every presses: Presses {
    if applies(map, mode, binding, presses)
        and is_pressable(presses, map.bindings[binding].length) {
      fires(map, mode, binding, presses)
        or any rival in result { map.bindings[rival].pattern.matches(presses) }
    }
  }

  pattern = map.bindings[binding].pattern
  var found = List<Size>()
  for rival, other in map.bindings {
    if pattern.overlaps(other.pattern) and is_rival(map, mode, rival, binding) { found.push(rival) }
  }

  found
}

pub fn patterns(map: Keymap, bindings: [Size]) -> List<Pattern> {
  bindings.map(binding => map.bindings[binding].pattern)
}

fn find_move(map: Keymap, mode: Size, binding: Size) -> Move? {
  require mode < map.modes.size and binding < map.bindings.size
  claim is_answer(map, mode, binding, result)

  if not is_active(map, mode, binding) { return none }

  own = map.bindings[binding]
  presses = try own.pattern.find_presses(own.length, patterns(map, rivals(map, mode, binding)))
  Move { mode, binding, presses }
}

// Like `find_move`, given its answer for the mode beneath. A higher mode only adds rivals, so it
// seldom needs a new search.
fn inherit_move(map: Keymap, mode: Size, binding: Size, lower: Move?) -> Move? {
  require mode < map.modes.size and binding < map.bindings.size
  proved require map.modes[mode].beneath.first() is some(beneath)
    and is_active(map, beneath, binding)
    and is_answer(map, beneath, binding, lower)
  claim is_answer(map, mode, binding, result)

  presses = (try lower).presses
  for rival, other in map.bindings {
    if other.pattern.matches(presses) and is_rival(map, mode, rival, binding) {
      return find_move(map, mode, binding)
    }
  }

  Move { mode, binding, presses }
}

// Returns the binding's move in each mode.
fn moves_of(map: Keymap, binding: Size) -> List<Move?> {
  require binding < map.bindings.size
  claim result.size == map.modes.size
  claim every mode, found in result { is_answer(map, mode, binding, found) }

  var moves = List<Move?>()
  for at, mode in map.modes {
    invariant moves.size == at
      and every done, found in moves { is_answer(map, done, binding, found) }

    if mode.beneath.first() is some(lower) and is_active(map, lower, binding) {
      moves.push(inherit_move(map, at, binding, moves[lower]))
    } else {
      moves.push(find_move(map, at, binding))
    }
  }

  moves
}

pub fn find_moves(map: Keymap) -> List<Move> {
  claim are_all_moves(map, result)

  var moves = List<Move>()
  for binding in 0..map.bindings.size {
    invariant every mode: Size, done: Size, presses: Presses {
      if done < binding and fires(map, mode, done, presses) {
        any move in moves { move.mode == mode and move.binding == done }
      }
    }

    moves += moves_of(map, binding).filter_map(move => move)
  }

  moves
}

// Returns the move that fires within the first `length` chords, if any does.
pub fn winner(map: Keymap, mode: Size, presses: Presses, length: Length) -> Move? {
  require mode < map.modes.size
  claim if is_pressable(presses, length) and result is some(move) {
    move.mode == mode and move.presses == presses and fires(map, mode, move.binding, presses)
  }

  claim if result is none {
    every binding, own in map.bindings {
      own.length > length or not applies(map, mode, binding, presses)
    }
  }

  var best: Size? = none
  for at, binding in map.bindings {
    invariant if best is some(leader) {
      leader < at and map.bindings[leader].length <= length and applies(map, mode, leader, presses)
    }

    invariant every other in 0..at {
      if map.bindings[other].length <= length and applies(map, mode, other, presses) {
        best is some(leader) and (leader == other or beats(map, leader, other))
      }
    }

    if binding.length > length
        or not binding.pattern.matches(presses)
        or not is_active(map, mode, at) {
      continue
    }

    if best is some(rival) and outranks(map, rival, at) { continue }
    best = at
  }

  Move { mode, binding: try best, presses }
}

pub spec fn is_harmless(
  map: Keymap,
  mode: Size,
  begun: Pattern,
  is_harmful: [Bool],
  presses: Presses,
) -> Bool {
  begun.matches(presses)
    and is_pressable(presses, 4)
    and every binding, harms in is_harmful { not (harms and fires(map, mode, binding, presses)) }
}

// Finds four chords that match `begun`, and fire none of the bindings that are marked as harmful.
pub fn find_harmless(map: Keymap, mode: Size, begun: Pattern, is_harmful: [Bool]) -> Presses? {
  require mode < map.modes.size and is_harmful.size == map.bindings.size
  claim terminates
  claim if result is some(presses) { is_harmless(map, mode, begun, is_harmful, presses) }
  claim if result is none {
    every presses: Presses { not is_harmless(map, mode, begun, is_harmful, presses) }
  }

  all = List.filled_by(map.bindings.size, binding => Size(binding))
  harmful =
    patterns(map, all.filter(binding => is_harmful[binding] and is_active(map, mode, binding)))
  if begun.find_presses(4, harmful) is some(presses) { return presses }

  // Whatever is pressed matches a harmful binding, so another has to win.
  prove every keys: Presses {
    if begun.matches(keys) and is_pressable(keys, 4) {
      any binding: Size { fires(map, mode, binding, keys) }
    }
  } by {
    some_match_fires(map, mode, keys)
  }

  for binding, harms in is_harmful {
    invariant every done in 0..binding {
      every keys: Presses {
        if begun.matches(keys) and is_pressable(keys, 4) and fires(map, mode, done, keys) {
          is_harmful[done]
        }
      }
    }

    if not harms and find_firing(map, mode, begun, binding) is some(presses) { return presses }
  }

  none
}

// Finds four chords that match `begun`, and fire the binding.
fn find_firing(map: Keymap, mode: Size, begun: Pattern, binding: Size) -> Presses? {
  require mode < map.modes.size and binding < map.bindings.size
  claim if result is some(keys) {
    begun.matches(keys) and is_pressable(keys, 4) and fires(map, mode, binding, keys)
  }

  claim if result is none {
    every keys: Presses {
      not (begun.matches(keys) and is_pressable(keys, 4) and fires(map, mode, binding, keys))
    }
  }

  own = map.bindings[binding].pattern
  if not is_active(map, mode, binding) or not own.overlaps(begun) { return none }
  own.intersection(begun).find_presses(4, patterns(map, rivals(map, mode, binding)))
}

proof fn some_match_fires(map: Keymap, mode: Size, presses: Presses) {
  require mode < map.modes.size and is_pressable(presses, 4)
  require any binding in 0..map.bindings.size { applies(map, mode, binding, presses) }
  claim any binding: Size { fires(map, mode, binding, presses) }

  prove winner(map, mode, presses, 4) is some(move) and fires(map, mode, move.binding, presses)
}
