// Turns spoken words back into chords, and presses them on the old lookup, as a listener would.
import ./chords { Chord }
import ./legacy { OldTable }

// The words after the first `before` in a line, up to the next `after`.
pub fn between(line: Str, before: Str, after: Str) -> Text {
  rest = line.cut_text(before).1 else panic("the line lacks the words that it should have")
  rest.cut_text(after).0
}

pub fn number_between(line: Str, before: Str, after: Str) -> Int {
  between(line, before, after).trim().to_int() else panic("the line lacks a number")
}

pub fn heard_chord(words: Str) -> Chord {
  var down: u64 = if words.starts_with("space") { 256 } else { 0 }
  for dot in words.words().filter_map(word => word.to_int()) { down += u64(2).pow(dot - 1) }
  down
}

// A line's sentences, without their periods.
pub fn sentences_of(line: Str) -> List<Str> { line.trim_suffix(".").split_text(". ") }

// Keys in either form that the program speaks:
//
//     To GOAL, press WORDS.
//     In MODE, pressing WORDS will GOAL.
pub data Heard {
  opening: Text,  // All that comes before the comma, including any earlier sentences.
  mode: Size?,    // Only the second form, which is an example's, has one.
  words: Text,
  goal: Text,
}

// Finds the keys in a line or a sentence about a generated file.
pub fn find_keys(text: Str) -> Heard? {
  if text.cut_text(", pressing ") is (opening, some(rest)) {
    (words, some(goal)) = rest.cut('.').0.cut_text(" will ") else panic("an example has an outcome")
    return Heard { opening, mode: number_between(opening, "In m", " mode"), words, goal }
  }

  (opening, some(rest)) = text.cut_text(", press ") else return none
  purpose = sentences_of(opening).last() else panic("a split has a part")
  Heard { opening, mode: none, words: rest.cut('.').0, goal: purpose.trim_prefix("To ") }
}

pub fn keys_in(text: Str) -> Heard { find_keys(text) else panic("no keys are spoken") }

// A chord, and what it's said to do.
pub data Step { chord: Chord, effect: Text }

pub fn Heard.steps(self) -> List<Step> {
  "{@words} to {@goal}".split_text(", then ").map(step => {
    (chord, effect) = step.cut_text(" to ")
    Step { chord: heard_chord(chord), effect: effect else "start a sequence" }
  })
}

pub fn Heard.presses(self) -> List<Chord> { @steps().map(step => step.chord) }

// Presses the chords in `mode`, and expects the old lookup to enter just the modes that were
// mentioned, and to reach the goal on the last chord.
pub fn Heard.follow(self, old_table: OldTable, mode: Size) {
  promised = @steps().map(step => step.effect)
  expect promised == old_table.replay(mode, @presses()).map(answer => match answer {
    :ran(firing) => "run {firing.target.replace("-", " ")}"
    :entered(firing) => "enter {firing.target.replace("-", " ")} mode"
    :waiting => "start a sequence"
    :typed | :ignored => "{answer}"
  })
}
