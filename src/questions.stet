// Reads the words of a question, or the spare chords. It goes on past a word that's at fault, so as
// to name them all.
import ./chords { Chord }
import ./keymap { Action, Keymap, start }
import ./viewpoint { Viewpoint }
import ./winners { find_moves }

pub type Goal = run(command: Text) | enter(mode: Text)

pub data Refusal { faults: List<Text> }

pub fn read_how(map: Keymap, goal: Goal, from: Text?) -> (Action, Viewpoint) {
  claim if succeeds { result.1.is_true_of(map) }
  claim if fails and from is none { find_moves never called }

  var faults = List<Text>()
  found = (find_action(map, goal, edit faults), find_viewpoint(map, from, edit faults))
  (some(action), some(view)) = found else fail Refusal { faults }
  (action, view)
}

pub fn read_what(map: Keymap, words: [Text], from: Text?) -> (List<Chord>, Viewpoint) {
  claim if succeeds {
    result.0.size == words.size and words.size > 0 and result.1.is_true_of(map)
  }

  claim if fails and from is none { find_moves never called }

  var faults = List<Text>()
  if words.is_empty() { faults.push("at least one chord is needed") }
  pressed = parse_chords(words, edit faults)
  view = find_viewpoint(map, from, edit faults) else fail Refusal { faults }
  if not faults.is_empty() { fail Refusal { faults } }
  (pressed, view)
}

pub fn read_spare(words: [Text]) -> List<Chord> {
  var faults = List<Text>()
  spare = parse_chords(words, edit faults)
  if not faults.is_empty() { fail Refusal { faults } }
  Set.of(spare).keys()  // Repeats would slow the check of every binding.
}

fn parse_chords(words: [Text], edit faults: List<Text>) -> List<Chord> {
  var parsed = List<Chord>()
  for word in words {
    if parse_chord(word) is some(chord) {
      parsed.push(chord)
    } else {
      faults.push("\"{word}\" is not a chord such as 14 or s14")
    }
  }

  parsed
}

// As in the source, each key is named at most once, in any order.
fn parse_chord(word: Str) -> Chord? {
  var down: u64 = 0
  for letter in word.bytes {
    key = u64(1) << (try "12345678s".bytes.find(letter))
    if (down & key) != 0 { return none }
    down |= key
  }

  Chord.of(down)
}

fn find_action(map: Keymap, goal: Goal, edit faults: List<Text>) -> Action? {
  match goal {
    :run(word) => :run(try find_command(map, word, edit faults))
    :enter(word) => :enter(try find_mode(map, word, edit faults))
  }
}

fn find_command(map: Keymap, word: Str, edit faults: List<Text>) -> Size? {
  command = map.commands.find_where(name => name == word)
  if command is none { faults.push("the file has no command \"{word}\"") }
  command
}

fn find_mode(map: Keymap, word: Str, edit faults: List<Text>) -> Size? {
  found = map.modes.find_where(mode => mode.name == word)
  if found is none { faults.push("the file has no mode \"{word}\"") }
  found
}

fn find_viewpoint(map: Keymap, from: Text?, edit faults: List<Text>) -> Viewpoint? {
  // The search can be slow, and would find no fault with the first mode.
  if from is none and not faults.is_empty() { return none }

  word = from else map.modes[start].name
  view = Viewpoint.in_mode(map, try find_mode(map, word, edit faults))
  if view is none {
    faults.push("you cannot be in the mode \"{word}\", since no keys lead to it")
  }

  view
}
