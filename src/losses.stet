// Bindings that lose some or all of their keys to others.
import ./chords { Presses, is_pressable }
import ./keymap { Keymap }
import ./winners {
  Move, applies, are_all_moves, can_fire_in, fires, is_active, never_fires, outranks, patterns,
  rivals, winner,
}

pub type Extent =
  | hidden      // It never fires in its own mode, and so it never fires at all.
  | overridden  // It fires in the mode beneath, but never in this one.
  | partial

// `instead` is what fires on one of the sequences that the binding loses.
pub data Loss { binding: Size, extent: Extent, instead: Move }

pub spec fn Loss.is_true_of(self, map: Keymap) -> Bool {
  takes_keys(map, @instead, @binding) and match @extent {
    :hidden => never_fires(map, @binding)
    :overridden => not never_fires(map, @binding) and not can_fire_in(map, @instead.mode, @binding)
    :partial => can_fire_in(map, @instead.mode, @binding)
  }
}

// The move's keys match the binding, but they fire another.
spec fn takes_keys(map: Keymap, move: Move, binding: Size) -> Bool {
  binding < map.bindings.size
    and move.binding != binding
    and fires(map, move.mode, move.binding, move.presses)
    and applies(map, move.mode, binding, move.presses)
}

// The keys are the binding's in its own mode, or fire it in the mode beneath, but don't fire it
// here.
pub spec fn loses(map: Keymap, mode: Size, binding: Size, presses: Presses) -> Bool {
  own = map.bindings[binding]
  applies(map, mode, binding, presses)
    and is_pressable(presses, own.length)
    and not fires(map, mode, binding, presses)
    and (own.mode == mode
      or (map.modes[mode].beneath.first() is some(lower) and fires(map, lower, binding, presses)))
}

pub spec fn are_all_losses(map: Keymap, losses: [Loss]) -> Bool {
  (every loss in losses { loss.is_true_of(map) })
    and every binding in 0..map.bindings.size { has_losses_of(map, losses, binding) }
}

pub fn find_losses(map: Keymap, moves: [Move]) -> List<Loss> {
  proved require are_all_moves(map, moves)
  claim terminates
  claim are_all_losses(map, result)

  firing = Set.of(moves.map(move => (move.mode, move.binding)))
  var losses = List<Loss>()
  for binding in 0..map.bindings.size {
    invariant every done in 0..binding { has_losses_of(map, losses, done) }

    losses += losses_of(map, firing, binding)
  }

  losses
}

spec fn has_losses_of(map: Keymap, losses: [Loss], binding: Size) -> Bool {
  (if never_fires(map, binding) {
    any loss in losses { loss.binding == binding }
  })
    and every mode in 0..map.modes.size {
      if any presses: Presses { loses(map, mode, binding, presses) } {
        any loss in losses { loss.binding == binding and loss.instead.mode == mode }
      }
    }
}

// The set has each mode with each binding that can fire there.
spec fn is_all_firing(map: Keymap, firing: Set<(Size, Size)>) -> Bool {
  every mode: Size, binding: Size {
    firing.has((mode, binding)) == can_fire_in(map, mode, binding)
  }
}

fn losses_of(map: Keymap, firing: Set<(Size, Size)>, binding: Size) -> List<Loss> {
  proved require is_all_firing(map, firing) and binding < map.bindings.size
  claim every loss in result { loss.is_true_of(map) }
  claim has_losses_of(map, result, binding)

  var losses = List<Loss>()
  for mode in 0..map.modes.size {
    invariant every done in 0..mode {
      if any presses: Presses { loses(map, done, binding, presses) } {
        any loss in losses { loss.binding == binding and loss.instead.mode == done }
      }
    }

    if loss_in(map, firing, mode, binding) is some(loss) { losses.push(loss) }
  }

  // A binding has some keys to lose, such as those with every wildcard down.
  spec own = map.bindings[binding]
  prove if never_fires(map, binding) { loses(map, own.mode, binding, ~own.pattern.up) }

  losses
}

fn loss_in(map: Keymap, firing: Set<(Size, Size)>, mode: Size, binding: Size) -> Loss? {
  proved require is_all_firing(map, firing)
    and mode < map.modes.size
    and binding < map.bindings.size
  claim if result is some(loss) {
    loss.binding == binding and loss.instead.mode == mode and loss.is_true_of(map)
  }

  claim if result is none {
    every presses: Presses { not loses(map, mode, binding, presses) }
  }

  if not is_active(map, mode, binding) { return none }

  is_inherited = mode != map.bindings[binding].mode
  if is_inherited and not firing.has((map.modes[mode].beneath[0], binding)) { return none }

  instead = try lost_to(map, mode, binding)
  extent: Extent = if firing.has((mode, binding)) {
    :partial
  } else if is_inherited {
    :overridden
  } else {
    proof hidden_everywhere(map, binding)
    :hidden
  }

  Loss { binding, extent, instead }
}

// Finds keys that the binding loses in this mode, and hadn't already lost in the mode beneath.
fn lost_to(map: Keymap, mode: Size, binding: Size) -> Move? {
  proved require mode < map.modes.size
    and binding < map.bindings.size
    and is_active(map, mode, binding)
  claim if result is some(move) { move.mode == mode and takes_keys(map, move, binding) }
  claim if result is none {
    every presses: Presses { not loses(map, mode, binding, presses) }
  }

  own = map.bindings[binding]
  all = rivals(map, mode, binding)
  here = all.filter(rival => own.mode == mode or map.bindings[rival].mode == mode)
  beneath = all.filter(rival => own.mode != mode and map.bindings[rival].mode != mode)
  already_lost = patterns(map, beneath)
  prove every rival in here {
    rival < map.bindings.size and outranks(map, rival, binding) and is_active(map, mode, rival)
  }

  prove every keys: Presses {
    if loses(map, mode, binding, keys) {
      every rival in beneath { not map.bindings[rival].pattern.matches(keys) }
    }
  }

  prove every keys: Presses {
    if loses(map, mode, binding, keys) { own.pattern.is_outside(already_lost, keys) }
  }

  prove every keys: Presses {
    if loses(map, mode, binding, keys) {
      any rival in here { map.bindings[rival].pattern.matches(keys) }
    }
  }

  for at, rival in here {
    invariant every keys: Presses {
      if loses(map, mode, binding, keys) {
        every tried in here[..at] { not map.bindings[tried].pattern.matches(keys) }
      }
    }

    contested = own.pattern.intersection(map.bindings[rival].pattern)
    prove every keys: Presses {
      if loses(map, mode, binding, keys) and map.bindings[rival].pattern.matches(keys) {
        contested.is_outside(already_lost, keys) and is_pressable(keys, own.length)
      }
    }

    presses = contested.find_presses(own.length, already_lost) else continue
    prove applies(map, mode, rival, presses) and applies(map, mode, binding, presses)
    move = winner(map, mode, presses, own.length) else panic("the rival matches these keys")
    return move
  }

  none
}

// A higher mode has all the rivals that the binding has in its own.
proof fn hidden_everywhere(map: Keymap, binding: Size) {
  require binding < map.bindings.size and not can_fire_in(map, map.bindings[binding].mode, binding)
  claim never_fires(map, binding)

  home = map.bindings[binding].mode
  prove every mode: Size, presses: Presses {
    if fires(map, mode, binding, presses) { fires(map, home, binding, presses) }
  } by {
    layers_are_inherited(map, mode, home)
  }
}

proof fn layers_are_inherited(map: Keymap, mode: Size, layer: Size) {
  require mode < map.modes.size and layer < map.modes.size
  decreases mode
  claim if map.modes[mode].beneath.has(layer) {
    every lower in map.modes[layer].beneath { map.modes[mode].beneath.has(lower) }
  }

  if map.modes[mode].beneath.first() is some(nearest) { layers_are_inherited(map, nearest, layer) }
}
