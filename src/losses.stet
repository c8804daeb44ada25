// Bindings that lose some or all of their keys to others.
import ./keymap { Keymap }
import ./winners { Move, is_active, patterns, rivals, winner }

pub type Extent =
  | hidden      // It never fires in its own mode, and so it never fires at all.
  | overridden  // It fires in the mode beneath, but never in this one.
  | partial

// `instead` is what fires on one of the sequences that the binding loses.
pub data Loss { binding: Size, extent: Extent, instead: Move }

pub fn find_losses(map: Keymap, moves: [Move]) -> List<Loss> {
  firing = Set.of(moves.map(move => (move.mode, move.binding)))
  var losses = List<Loss>()
  for binding, own in map.bindings {
    for mode in 0..map.modes.size {
      if not is_active(map, mode, binding) { continue }

      is_inherited = mode != own.mode
      if is_inherited and not firing.has((map.modes[mode].beneath[0], binding)) { continue }

      instead = lost_to(map, mode, binding) else continue
      extent: Extent = if firing.has((mode, binding)) {
        :partial
      } else if is_inherited {
        :overridden
      } else {
        :hidden
      }

      losses.push(Loss { binding, extent, instead })
    }
  }

  losses
}

// Finds keys that the binding loses in this mode, and hadn't already lost in the mode beneath.
fn lost_to(map: Keymap, mode: Size, binding: Size) -> Move? {
  own = map.bindings[binding]
  var here = List<Size>(), beneath = List<Size>()
  for rival in rivals(map, mode, binding) {
    if own.mode == mode or map.bindings[rival].mode == mode {
      here.push(rival)
    } else {
      beneath.push(rival)
    }
  }

  already_lost = patterns(map, beneath)
  for taken in patterns(map, here) {
    presses = own.pattern.intersection(taken).find_presses(own.length, already_lost) else continue
    move = winner(map, mode, presses, own.length) else panic("the rival matches these keys")
    return move
  }

  none
}
