// Places that keys can leave the listener in with no way back, and the warning about them.
//
// Each caller says which modes are harmful, and they differ on purpose. An example in `conflicts`
// may start in a mode that nobody can be in, so only traps count. An answer starts in the
// listener's own mode, so a mode counts if it has no way back to that one. If the listener is in a
// trap already, a trap that leads back to it does no harm.
import ./chords { Pattern, Presses, is_pressable }
import ./keymap { Keymap }
import ./speech { mode_name }
import ./winners { find_harmless, fires }

pub type DeadEnd = mode(Size) | unfinished_sequence

pub fn warning(map: Keymap, dead_end: DeadEnd, home: Size) -> Text {
  place = match dead_end {
    :mode(mode) => mode_name(map, mode)
    :unfinished_sequence => "an unfinished sequence"
  }

  "These keys leave you in {place}, which has no way back to {mode_name(map, home)}."
}

spec fn is_way_out(
  map: Keymap,
  mode: Size,
  begun: Pattern,
  is_harmful_mode: [Bool],
  presses: Presses,
) -> Bool {
  begun.matches(presses) and is_pressable(presses, 4) and every binding, own in map.bindings {
    if fires(map, mode, binding, presses) and own.action is :enter(other) {
      not is_harmful_mode[other]
    }
  }
}

// The lookup has no timer, so a sequence that's begun has to be finished or spoiled. This finds
// keys that do either, and enter no harmful mode.
pub fn find_way_out(map: Keymap, mode: Size, begun: Pattern, is_harmful_mode: [Bool]) -> Presses? {
  require mode < map.modes.size and is_harmful_mode.size == map.modes.size
  claim if result is some(presses) { is_way_out(map, mode, begun, is_harmful_mode, presses) }
  claim if result is none {
    every presses: Presses { not is_way_out(map, mode, begun, is_harmful_mode, presses) }
  }

  is_harmful = map.bindings.map(own => own.action is :enter(other) and is_harmful_mode[other])
  find_harmless(map, mode, begun, is_harmful)
}
