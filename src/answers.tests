// Slow models of the parts that the answers of `how` and `what` share.
import ./legacy { OldTable }
import ./listener { between, follow }
import ./speech { Line }
import ./trials { too_far }

// Expects the sentence to give the fewest chords from one mode to another.
pub fn expect_way(
  old_table: OldTable,
  distances: [List<Int>],
  sentence: Str,
  from: Size,
  to: Size,
) {
  keys = between(sentence, ", press ", ".")
  expect sentence == "To enter m{to} mode, press {keys}."
  expect keys.count(", then ") + 1 == distances[from][to]
  follow(old_table, from, keys, "enter m{to} mode")
}

// A slow model of the lines around an answer whose keys lead from `home` to `end`.
pub fn expect_frame(
  old_table: OldTable,
  distances: [List<Int>],
  home: Size,
  lines: [Line],
  answer: [Text],
  end: Size,
  is_waiting: Bool = false,
) {
  var expected = List<Text>()
  if distances[home][0] == too_far {
    expected.push("You are in m{home} mode, which has no way back.")
  }

  if distances[end][home] == too_far {
    expected.push("These keys leave you in m{end} mode, which has no way back to m{home} mode.")
  }

  expected.extend(answer)
  if 0 < distances[end][home] < too_far and not is_waiting {
    way_back = lines[lines.size - 1].cut_text(". ").1 else panic("there is no way back")
    expect_way(old_table, distances, way_back, end, home)
    expected.push("That leaves you in m{end} mode. {way_back}")
  }

  expect lines.join("\n") == expected.join("\n")
}
