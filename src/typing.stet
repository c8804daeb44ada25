// Bindings that take over ordinary typing.
import ./chords { Chord, Presses, all_keys, space }
import ./keymap { Keymap, start }
import ./routes { can_reach }
import ./survey { Access, are_all_modes, is_in_reach, is_only_inherited }
import ./winners { applies }

// Because of the binding, none of these chords types in any of these modes. That includes a binding
// that's hidden, since removing the one that hides it wouldn't give the chords back. Spare chords,
// which the listener never types with, are left out.
pub data Takeover { binding: Size, modes: List<Size>, taken: List<Chord> }

spec fn would_type(map: Keymap, mode: Size, chord: u64) -> Bool {
  mode < map.modes.size
    and not map.modes[mode].is_silent
    and chord != 0
    and (chord == space or (chord & space) == 0)
}

pub fn types_if_unbound(map: Keymap, mode: Size, chord: Chord) -> Bool {
  claim result == would_type(map, mode, chord)

  not map.modes[mode].is_silent and chord <= space
}

// Nobody types in a mode that's only inherited. An unreachable mode counts, since it's a conflict
// of its own, and is likely to be given a way in.
spec fn typing_counts_in(map: Keymap, mode: Size) -> Bool {
  can_reach(map, start, mode) or not is_in_reach(map, mode)
}

pub spec fn takes_typing(map: Keymap, spare: [Chord], binding: Size) -> Bool {
  binding < map.bindings.size and any mode: Size, presses: Presses {
    would_type(map, mode, presses & all_keys)
      and typing_counts_in(map, mode)
      and not spare.has(presses & all_keys)
      and applies(map, mode, binding, presses)
  }
}

pub fn takeover(map: Keymap, accesses: [Access], spare: [Chord], binding: Size) -> Takeover? {
  require binding < map.bindings.size
  proved require are_all_modes(map, start, accesses)
  claim (result is not none) == takes_typing(map, spare, binding)
  claim every mode: Size, presses: Presses {
    if would_type(map, mode, presses & all_keys)
        and typing_counts_in(map, mode)
        and not spare.has(presses & all_keys)
        and applies(map, mode, binding, presses) {
      result is some(found) and found.modes.has(mode) and found.taken.has(presses & all_keys)
    }
  }

  // Whichever modes are left out, none is one that the listener can enter and type in.
  claim every mode: Size, presses: Presses {
    if can_reach(map, start, mode)
        and would_type(map, mode, presses & all_keys)
        and not spare.has(presses & all_keys)
        and applies(map, mode, binding, presses) {
      result is some(found) and found.modes.has(mode)
    }
  }

  claim if result is some(found) {
    found.binding == binding
      and found.modes.size > 0
      and found.taken.size > 0
      and (every mode in found.modes {
        mode < map.modes.size
          and typing_counts_in(map, mode)
          and map.has_layer(mode, map.bindings[binding].mode)
      })
      and every chord in found.taken {
        map.bindings[binding].pattern.begins_with(chord)
          and not spare.has(chord)
          and every mode in found.modes { would_type(map, mode, chord) }
      }
  }

  own = map.bindings[binding]
  modes = typing_modes(map, accesses, own.mode)
  taken = typing_chords().filter(chord => own.pattern.begins_with(chord) and not spare.has(chord))

  prove every chord: Chord {
    if (chord == space or (chord & space) == 0)
        and own.pattern.begins_with(chord)
        and not spare.has(chord) {
      taken.has(chord)
    }
  }

  if modes.is_empty() or taken.is_empty() { return none }

  spec example = taken[0] | (own.pattern.down & ~u64(all_keys))
  prove modes.has(modes[0]) and typing_counts_in(map, modes[0])
  prove would_type(map, modes[0], example & all_keys) and applies(map, modes[0], binding, example)
  Takeover { binding, modes, taken }
}

// The modes that have the layer's bindings, and typing for them to take over.
fn typing_modes(map: Keymap, accesses: [Access], layer: Size) -> List<Size> {
  proved require are_all_modes(map, start, accesses)
  claim every mode: Size {
    result.has(mode)
      == (mode < map.modes.size
        and not map.modes[mode].is_silent
        and (mode == layer or map.modes[mode].beneath.has(layer))
        and typing_counts_in(map, mode))
  }

  var found = List<Size>()
  for at, mode in map.modes {
    if mode.is_silent or not map.has_layer(at, layer) { continue }
    if is_only_inherited(map, accesses, at) { continue }
    found.push(at)
  }

  found
}

// Space is the highest key, so the chords before it are those of dots alone.
fn typing_chords() -> List<Chord> {
  claim every chord: Chord {
    result.has(chord) == (chord == space or (chord & space) == 0)
  }

  List.filled_by(space, at => Chord(at + 1))
}
