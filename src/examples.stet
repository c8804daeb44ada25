// The keys that end a line about a takeover, a hidden binding or an overlap. A listener may skip to
// any line and try them, so each example has its own warning if it leads into a trap.
import ./chords { Chord, Pattern }
import ./dead_ends { find_way_out, warning }
import ./directions { Directions }
import ./keymap { Keymap, start }
import ./legacy { OldTable }
import ./speech { mode_words }
import ./survey { Access, are_all_modes }
import ./truth { begins_example, can_only_end_in_traps, is_trap }
import ./winners { Move }

pub type Examples {
  map: read Keymap,
  old_table: read OldTable,
  accesses: [Access],

  // Thousands of sequences may begin with one chord in one mode, and its warning takes a search.
  by_first_chord: Map<(Size, Chord), Text>,
}
  claim are_all_modes(@map, start, @accesses)

pub fn Examples.new(map: Keymap, old_table: OldTable, accesses: [Access]) -> Examples {
  proved require are_all_modes(map, start, accesses)

  Examples { map, old_table, accesses, by_first_chord: Map() }
}

pub fn Examples.for_move(self, move: Move) -> Text {
  require move.mode < @map.modes.size and move.binding < @map.bindings.size
  claim if succeeds {
    if @map.bindings[move.binding].action is :enter(end) and is_trap(@map, end) {
      begins_example(@map, result, move.mode, warned_of: mode_words(@map, end))
    } else {
      begins_example(@map, result, move.mode, warned_of: [])
    }
  }

  keys = Directions.for_moves(@map, @old_table, [move]).example(@map)
  if @map.bindings[move.binding].action is :enter(end) and @accesses[end] is :one_way(_) {
    "{warning(@map, :mode(end), start)} {keys}"
  } else {
    keys
  }
}

// For a chord that begins a sequence, and fires nothing.
pub fn Examples.for_first_chord(edit self, mode: Size, chord: Chord) -> Text {
  if @by_first_chord.get((mode, chord)) is some(known) { return known }

  example = @work_out_first_chord(mode, chord)
  @by_first_chord[(mode, chord)] = example
  example
}

fn Examples.work_out_first_chord(self, mode: Size, chord: Chord) -> Text {
  require mode < @map.modes.size
  claim if succeeds {
    if can_only_end_in_traps(@map, mode, chord) {
      begins_example(@map, result, mode, warned_of: "an unfinished sequence")
    } else {
      begins_example(@map, result, mode, warned_of: [])
    }
  }

  keys = Directions.for_first_chord(@old_table, mode, chord).example(@map)
  is_harmful = @accesses.map(access => access is :one_way(_))
  way_out = find_way_out(@map, mode, Pattern.beginning(chord, 1), is_harmful)
  if way_out is none { "{warning(@map, :unfinished_sequence, start)} {keys}" } else { keys }
}
