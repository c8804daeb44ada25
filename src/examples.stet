// The keys that end a line about a takeover, a hidden binding or an overlap. A listener may skip to
// any line and try them, so each example has its own warning if it leads into a trap.
import ./chords { Chord, Pattern }
import ./directions { Directions }
import ./keymap { Binding, Keymap, start }
import ./legacy { OldTable }
import ./speech { mode_name, mode_words }
import ./survey { Access, are_all_modes }
import ./truth { begins_example, can_only_end_in_traps, is_trap }
import ./winners { Move, find_harmless }

pub fn move_example(map: Keymap, old_table: OldTable, accesses: [Access], move: Move) -> Text {
  require move.mode < map.modes.size and move.binding < map.bindings.size
  proved require are_all_modes(map, start, accesses)
  claim if succeeds {
    if map.bindings[move.binding].action is :enter(end) and is_trap(map, end) {
      begins_example(map, result, move.mode, warned_of: mode_words(map, end))
    } else {
      begins_example(map, result, move.mode, warned_of: [])
    }
  }

  keys = Directions.for_moves(map, old_table, [move]).example(map)
  trap = trap_entered(accesses, map.bindings[move.binding]) else return keys
  warning(map, mode_name(map, trap)) + keys
}

// For a chord that begins a sequence, and fires nothing.
pub fn first_chord_example(
  map: Keymap,
  old_table: OldTable,
  accesses: [Access],
  mode: Size,
  chord: Chord,
) -> Text {
  require mode < map.modes.size
  proved require are_all_modes(map, start, accesses)
  claim if succeeds {
    if can_only_end_in_traps(map, mode, chord) {
      begins_example(map, result, mode, warned_of: "an unfinished sequence")
    } else {
      begins_example(map, result, mode, warned_of: [])
    }
  }

  keys = Directions.for_first_chord(old_table, mode, chord).example(map)
  is_harmful = map.bindings.map(binding => trap_entered(accesses, binding) is not none)
  way_out = find_harmless(map, mode, Pattern.beginning(chord, 1), is_harmful)
  if way_out is none { warning(map, "an unfinished sequence") + keys } else { keys }
}

fn trap_entered(accesses: [Access], binding: Binding) -> Size? {
  if binding.action is :enter(mode) and accesses[mode] is :one_way(_) { mode } else { none }
}

fn warning(map: Keymap, place: Str) -> Text {
  "These keys leave you in {place}, which has no way back to {mode_name(map, start)}. "
}
