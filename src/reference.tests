import random
import ./listener { find_keys, number_between, sentences_of }
import ./sources { keymap_of, mode_lines, old_table_of, source_of }
import ./trials { find_distances, too_far, try_everything }
import ./worlds { random_source, wide_keymap }

fn reference_of(source: Str) -> List<Line> { reference(keymap_of(source), old_table_of(source)) }

test "a file may have nothing but a mode" {
  expect reference_of("mode a silent")[1..] == [
    "The file has 0 commands.",
    "The file has 1 mode.",
    "The a mode does not type text. You start there.",
  ]
}

test "a hidden command isn't said to have lost keys that work in a mode out of reach" {
  lines = reference_of("""
    mode a
    mode lost
    command x
    bind a s1 enter a
    bind a s1 run x
    bind lost s2 run x
    """)
  expect lines[2]
    == "The command x is hidden. "
      + "Other bindings take all of its keys, except in modes that you cannot enter."
}

test "a listener who presses what's spoken gets what's promised" (seed: u64) {
  try_sequences(random_source(seed))
}

test "the sequences work with all nine keys, and hyphens in every name" (seed: u64) {
  var rng = random.new(seed)
  try_sequences(source_of(wide_keymap(edit rng)))
}

fn try_sequences(source: Str) {
  old_table = old_table_of(source)
  for line in reference_of(source) {
    var mode = 0
    for sentence in sentences_of(line) {
      if sentence == "It has a way back" { mode = number_between(line, "The m", " mode") }
      if find_keys(sentence) is some(heard) { heard.follow(old_table, mode) }
    }
  }
}

// A line's sentences, with the number of chords in place of each sequence.
fn outline(line: Str) -> Text {
  sentences_of(line)
    .map(sentence => {
      heard = find_keys(sentence) else return "{sentence}."
      "{heard.opening}, press {heard.presses().size}."
    })
    .join(" ")
}

test "a mode's line gives its layer, its typing, and the shortest ways in and back" (seed: u64) {
  source = random_source(seed)
  declared = mode_lines(source)
  distances = find_distances(try_everything(source), declared.size)
  lines = reference_of(source)
  for mode, line in lines.last_items(declared.size) {
    var expected = "The m{mode} mode "
    if declared[mode].words().list() is [_, _, "over", lower, ..] {
      expected += "lies over {lower} mode, and "
    }

    expected += if declared[mode].ends_with("silent") {
      "does not type text. "
    } else {
      "types text. "
    }

    way_in = "To enter m{mode} mode, press {distances[0][mode]}."
    expected += if mode == 0 {
      "You start there."
    } else if distances[0][mode] == too_far {
      "You cannot enter it."
    } else if distances[mode][0] == too_far {
      "It has no way back. {way_in}"
    } else {
      "{way_in} It has a way back. To enter m0 mode, press {distances[mode][0]}."
    }

    expect outline(line) == expected
  }
}

test "a trapped command's warning names the mode that its keys end in" (seed: u64) {
  for line in reference_of(random_source(seed)).filter(line => line.contains("trapped")) {
    entered = line.split_text(" to enter ").last() else panic("a split has a part")
    expect entered.starts_with("m{number_between(line, "trapped in m", " ")} mode")
  }
}
