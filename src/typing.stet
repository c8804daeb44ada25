// Bindings that take over ordinary typing.
import ./chords { Chord, space }
import ./keymap { Keymap }

// Because of the binding, none of these chords types in any of these modes. That includes a binding
// that's hidden, since removing the one that hides it wouldn't give the chords back.
pub data Takeover { binding: Size, modes: List<Size>, taken: List<Chord> }

pub fn takeover(map: Keymap, binding: Size) -> Takeover? {
  own = map.bindings[binding]
  var modes = List<Size>(), taken = List<Chord>()
  for at, mode in map.modes {
    if not mode.is_silent and map.has_layer(at, own.mode) { modes.push(at) }
  }

  // Space is the highest key, so the chords before it are those of dots alone.
  for chord in u64(1)..=space {
    if own.pattern.begins_with(chord) { taken.push(chord) }
  }

  if modes.is_empty() or taken.is_empty() { none } else { Takeover { binding, modes, taken } }
}
