// Key sequences in words. Only this module words a chord, and only after the old lookup has
// replayed it.
import ./chords { Chord, space, unpack }
import ./groups { Group }
import ./keymap { Keymap }
import ./legacy { Answer, Firing, OldTable }
import ./speech { mode_name, mode_words, spoken_name }
import ./winners { Move }

// Chords that are pressed in a mode, and the old lookup's answer to each.
pub type Directions { mode: Size, presses: List<Chord>, answers: List<Answer> }

// The old lookup didn't do what this program worked out, so one of them has a bug.
pub data Disagreement {}

// The old lookup has just been given these chords, and these were its answers.
spec fn Directions.was_replayed(self) -> Bool {
  last OldTable.replay(_, from, pressed) returned given
    and from == @mode
    and pressed == @presses
    and given == @answers
}

// Replays moves as one sequence, from the mode of the first.
pub fn Directions.for_moves(map: Keymap, old_table: OldTable, moves: [Move]) -> Directions {
  require moves.size > 0
  claim if succeeds { result.was_replayed() and result.mode == moves[0].mode }
  claim if succeeds {
    result.answers.last() == answer_of(map, moves[moves.size - 1].binding)
  }

  var presses = List<Chord>(), expected = List<Answer>()
  for move in moves {
    length = map.bindings[move.binding].length
    presses += unpack(move.presses, length)
    expected.grow_by(length - 1, :waiting)
    expected.push(answer_of(map, move.binding))
  }

  replayed(old_table, moves[0].mode, presses, expected)
}

// Replays a chord that begins a sequence, and fires nothing.
pub fn Directions.for_first_chord(old_table: OldTable, mode: Size, chord: Chord) -> Directions {
  claim if succeeds { result.was_replayed() }

  replayed(old_table, mode, [chord], [:waiting])
}

// Replays groups as one sequence, from the mode of the first, and returns each one's part of it.
pub fn Directions.for_groups(
  map: Keymap,
  old_table: OldTable,
  groups: [Group],
) -> List<Directions> {
  require groups.size > 0
  claim if succeeds {
    last OldTable.replay(_, from, pressed) returned given
      and from == groups[0].mode
      and pressed == result.flat_map(part => part.presses)
      and given == result.flat_map(part => part.answers)
  }

  parts = groups.map(group => Directions {
    mode: group.mode,
    presses: unpack(group.presses, group.length),
    answers: List.filled(group.length - 1, Answer.waiting) + [last_answer(map, group)],
  })

  _ = replayed(
    old_table,
    groups[0].mode,
    parts.flat_map(part => part.presses),
    parts.flat_map(part => part.answers),
  )
  parts
}

fn last_answer(map: Keymap, group: Group) -> Answer {
  match group.ending {
    :fired(binding) => answer_of(map, binding)
    :typed => :typed
    :ignored => :ignored
    :waiting => :waiting
  }
}

fn answer_of(map: Keymap, binding: Size) -> Answer {
  match map.bindings[binding].action {
    :run(command) => :ran(Firing { binding, target: map.commands[command] })
    :enter(mode) => :entered(Firing { binding, target: map.modes[mode].name })
  }
}

fn replayed(old_table: OldTable, mode: Size, presses: [Chord], expected: [Answer]) -> Directions {
  claim if succeeds {
    result.mode == mode
      and result.presses == presses
      and result.answers == expected
      and result.was_replayed()
  }

  answers = old_table.replay(mode, presses)
  if answers != expected { fail Disagreement {} }
  Directions { mode, presses, answers }
}

// For a listener who knows which mode to start in.
pub fn Directions.instruction(self) -> Text { "To {@goal()}, press {@keys()}." }

pub fn Directions.example(self, map: Keymap) -> Text {
  claim result.bytes.starts_with("In " + mode_words(map, @mode) + ", pressing ")

  @promise(map, @goal())
}

// Like an example, for chords that the listener chose, and may stop anywhere in a sequence.
pub fn Directions.account(self, map: Keymap) -> Text {
  @promise(map, if @answers.last() == :waiting { "wait for another chord" } else { @goal() })
}

fn Directions.promise(self, map: Keymap, effect: Str) -> Text {
  "In {mode_name(map, @mode)}, pressing {@keys()} will {effect}."
}

fn Directions.goal(self) -> Text { spoken_answer(@answers[@answers.size - 1]) }

fn Directions.keys(self) -> Text {
  var words = ""
  for at, chord in @presses {
    words += spoken_chord(chord)
    if at == @presses.size - 1 { break }
    if @answers[at] is not :waiting { words += " to {spoken_answer(@answers[at])}" }
    words += ", then "
  }

  words
}

fn spoken_answer(answer: Answer) -> Text {
  match answer {
    :ran(firing) => "run {spoken_name(firing.target)}"
    :entered(firing) => "enter {spoken_name(firing.target)} mode"
    :waiting => "start a sequence"
    :typed => "type text"
    :ignored => "do nothing"
  }
}

// Dots have spaces between them, or a screen reader would say "one hundred twenty-three".
fn spoken_chord(chord: Chord) -> Text {
  var dots = List<Text>()
  for dot in 1..=8 {
    if ((chord >> (dot - 1)) & 1) == 1 { dots.push("{dot}") }
  }

  if dots.is_empty() { return "space" }

  words = (if dots.size == 1 { "dot " } else { "dots " }) + dots.join(" ")
  if (chord & space) == 0 { words } else { "space with {words}" }
}
