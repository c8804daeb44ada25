// Reads the words of a question. It goes on past one that's at fault, so as to name them all.
import ./keymap { Action, Keymap, start }
import ./viewpoint { Viewpoint }

pub type Goal = run(command: Text) | enter(mode: Text)

pub data Refusal { faults: List<Text> }

pub fn read_how(map: Keymap, goal: Goal, from: Text?) -> (Action, Viewpoint) {
  claim if succeeds { result.1.is_true_of(map) }

  var faults = List<Text>()
  found = (find_action(map, goal, edit faults), find_viewpoint(map, from, edit faults))
  (some(action), some(view)) = found else fail Refusal { faults }
  (action, view)
}

fn find_action(map: Keymap, goal: Goal, edit faults: List<Text>) -> Action? {
  match goal {
    :run(word) => :run(try find_command(map, word, edit faults))
    :enter(word) => :enter(try find_mode(map, word, edit faults))
  }
}

fn find_command(map: Keymap, word: Str, edit faults: List<Text>) -> Size? {
  command = map.commands.find_where(name => name == word)
  if command is none { faults.push("the file has no command \"{word}\"") }
  command
}

fn find_mode(map: Keymap, word: Str, edit faults: List<Text>) -> Size? {
  found = map.modes.find_where(mode => mode.name == word)
  if found is none { faults.push("the file has no mode \"{word}\"") }
  found
}

fn find_viewpoint(map: Keymap, from: Text?, edit faults: List<Text>) -> Viewpoint? {
  word = from else map.modes[start].name
  view = Viewpoint.in_mode(map, try find_mode(map, word, edit faults))
  if view is none {
    faults.push("you cannot be in the mode \"{word}\", since no keys lead to it")
  }

  view
}
