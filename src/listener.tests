// Turns spoken words back into chords, and presses them on the old lookup, as a listener would.
import ./chords { Chord }
import ./legacy { OldTable }

// The words after the first `before` in a line, up to the next `after`.
pub fn between(line: Str, before: Str, after: Str) -> Text {
  rest = line.cut_text(before).1 else panic("the line lacks the words that it should have")
  rest.cut_text(after).0
}

pub fn number_between(line: Str, before: Str, after: Str) -> Int {
  between(line, before, after).trim().to_int() else panic("the line lacks a number")
}

pub fn heard_chord(words: Str) -> Chord {
  var down: u64 = if words.starts_with("space") { 256 } else { 0 }
  for dot in words.words().filter_map(word => word.to_int()) { down += u64(2).pow(dot - 1) }
  down
}

// Presses the chords that a listener would hear in `keys`, and expects the old lookup to enter just
// the modes that they mention, and to reach `goal` on the last chord.
pub fn follow(old_table: OldTable, mode: Size, keys: Str, goal: Str) {
  var presses = List<Chord>(), promised = List<Text>()
  for step in "{keys} to {goal}".split_text(", then ") {
    (chord, effect) = step.cut_text(" to ")
    presses.push(heard_chord(chord))
    promised.push(effect else "start a sequence")
  }

  expect promised == old_table.replay(mode, presses).map(answer => match answer {
    :ran(firing) => "run {firing.target.replace("-", " ")}"
    :entered(firing) => "enter {firing.target.replace("-", " ")} mode"
    :waiting => "start a sequence"
    :typed | :ignored => "{answer}"
  })
}
