// Asks `how` and `what`, and has slow models of the parts that their answers share.
import ./chords { Chord }
import ./how { Advice }
import ./keymap { Action, Keymap }
import ./legacy { OldTable }
import ./listener { keys_in }
import ./sources { keymap_of, old_table_of }
import ./speech { Line }
import ./trials { too_far }
import ./viewpoint { Viewpoint }
import ./what

pub type Asker { map: Keymap, old_table: OldTable, view: Viewpoint }

// Begins a question from the mode `home`, as in `ask(source, 0).what(pressed)`.
pub fn ask(source: Str, home: Size) -> Asker {
  map = keymap_of(source)
  view = Viewpoint.in_mode(map, home) else panic("the mode can't be entered")
  Asker { map, old_table: old_table_of(source), view }
}

pub fn Asker.how(self, goal: Action) -> Advice { how.how(@map, @old_table, @view, goal) }

pub fn Asker.what(self, pressed: [Chord]) -> List<Line> {
  what.what(@map, @old_table, @view, pressed)
}

// Expects the sentence to give the fewest chords from one mode to another.
pub fn expect_way(
  old_table: OldTable,
  distances: [List<Int>],
  sentence: Str,
  from: Size,
  to: Size,
) {
  heard = keys_in(sentence)
  expect sentence == "To enter m{to} mode, press {heard.words}."
  expect heard.presses().size == distances[from][to]
  heard.follow(old_table, from)
}

// A slow model of the lines around an answer whose keys lead from `home` to `end`.
pub fn expect_frame(
  old_table: OldTable,
  distances: [List<Int>],
  home: Size,
  lines: [Line],
  answer: [Text],
  end: Size,
  is_waiting: Bool = false,
) {
  var expected = List<Text>()
  if distances[home][0] == too_far {
    expected.push("You are in m{home} mode, which has no way back.")
  }

  if distances[end][home] == too_far {
    expected.push("These keys leave you in m{end} mode, which has no way back to m{home} mode.")
  }

  expected.extend(answer)
  if 0 < distances[end][home] < too_far and not is_waiting {
    way_back = lines[lines.size - 1].cut_text(". ").1 else panic("there is no way back")
    expect_way(old_table, distances, way_back, end, home)
    expected.push("That leaves you in m{end} mode. {way_back}")
  }

  expect lines.join("\n") == expected.join("\n")
}
