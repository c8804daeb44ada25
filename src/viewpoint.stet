// The mode that a question is asked from, and what every answer says about getting back to it.
import ./chords { Pattern, Presses }
import ./dead_ends { find_way_out, warning }
import ./keymap { Keymap, start }
import ./legacy { OldTable }
import ./routes { Route, can_reach, is_way, routes_from }
import ./sentences { instruction }
import ./speech { Line, mode_name }
import ./survey { Access, access_from, are_all_modes }
import ./truth { finishes_safely, is_framed }
import ./winners { Move, are_all_moves, find_moves }

// `accesses` are from the first mode, as in a Survey, and not from `home`.
pub data Viewpoint { home: Size, moves: List<Move>, accesses: List<Access> }

pub spec fn Viewpoint.is_true_of(self, map: Keymap) -> Bool {
  @home < map.modes.size
    and can_reach(map, start, @home)
    and are_all_moves(map, @moves)
    and are_all_modes(map, start, @accesses)
}

// Returns none if nobody can be in that mode.
pub fn Viewpoint.in_mode(map: Keymap, home: Size) -> Viewpoint? {
  require home < map.modes.size
  claim (result is not none) == can_reach(map, start, home)
  claim if result is some(view) { view.home == home and view.is_true_of(map) }

  moves = find_moves(map)
  accesses = access_from(map, moves, start)
  if accesses[home] is :no_way_in { return none }
  Viewpoint { home, moves, accesses }
}

// Puts any warnings before an answer whose keys stop in the mode `end`, and any way back after it.
// `unfinished` is any sequence that they stop partway through.
pub fn Viewpoint.frame(
  self,
  map: Keymap,
  old_table: OldTable,
  answer: [Line],
  end: Size,
  unfinished: Pattern? = none,
) -> List<Line> {
  require end < map.modes.size
  proved require @is_true_of(map)
  claim if succeeds { is_framed(map, @home, result, answer, end, unfinished) }

  var lines = List<Line>()
  if @accesses[@home] is :one_way(_) {
    lines.push("You are in {mode_name(map, @home)}, which has no way back.")
  }

  way_back = @way_back(map, end)
  if way_back is none {
    lines.push(warning(map, :mode(end), @home))
  } else if unfinished is some(begun) and @safe_finish(map, end, begun) is none {
    lines.push(warning(map, :unfinished_sequence, @home))
  }

  lines.extend(answer)
  if end != @home and unfinished is none and way_back is some(route) {
    lines.push("That leaves you in {mode_name(map, end)}. {instruction(map, old_table, route)}")
  }

  lines
}

fn Viewpoint.way_back(self, map: Keymap, mode: Size) -> Route? {
  proved require @is_true_of(map) and mode < map.modes.size
  claim is_way(map, mode, @home, result)

  routes_from(map, @moves, mode)[@home]
}

// Finds keys that end the sequence, and enter no mode that lacks a way back to home.
fn Viewpoint.safe_finish(self, map: Keymap, mode: Size, begun: Pattern) -> Presses? {
  proved require @is_true_of(map) and mode < map.modes.size
  claim if result is some(presses) { finishes_safely(map, @home, mode, begun, presses) }
  claim if result is none {
    every presses: Presses { not finishes_safely(map, @home, mode, begun, presses) }
  }

  is_harmful = List.filled_by(map.modes.size, other => @way_back(map, other) is none)
  find_way_out(map, mode, begun, is_harmful)
}
