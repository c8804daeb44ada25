// Text that makes sense when a screen reader speaks it.
import ./keymap { Keymap }

// Every line of a report has this type, so none can be lined up in columns, or colored.
pub type Line = Text where is_speakable(it)

fn is_speakable(text: Str) -> Bool {
  text.ends_with(".")
    and not text.starts_with(" ")
    and not text.contains("  ")
    and text.bytes.all(c => c is 'a'..='z' | 'A'..='Z' | '0'..='9' | ' ' | ',' | '.')
}

// What modes, commands and bindings are called, for claims.
pub spec fn mode_words(map: Keymap, mode: Size) -> [u8] {
  own = map.modes.get(mode) else return []
  own.name.bytes.replace("-", " ") + " mode"
}

pub spec fn command_words(map: Keymap, command: Size) -> [u8] {
  name = map.commands.get(command) else return []
  name.bytes.replace("-", " ")
}

pub spec fn binding_words(map: Keymap, binding: Size) -> [u8] {
  own = map.bindings.get(binding) else return []
  purpose = match own.action {
    :run(command) => command_words(map, command)
    :enter(mode) => "entering " + mode_words(map, mode)
  }

  "Binding "
    + signed_decimal(binding + 1)
    + ", in "
    + mode_words(map, own.mode)
    + ", for "
    + purpose
    + ","
}

pub fn spoken_name(name: Str) -> Text { name.replace("-", " ") }

pub fn mode_name(map: Keymap, mode: Size) -> Text {
  require mode < map.modes.size
  claim result == mode_words(map, mode)

  "{spoken_name(map.modes[mode].name)} mode"
}

pub fn command_name(map: Keymap, command: Size) -> Text {
  require command < map.commands.size
  claim result == command_words(map, command)

  spoken_name(map.commands[command])
}

// Names a binding as the subject of a sentence. People count bindings from 1.
pub fn binding_name(map: Keymap, index: Size) -> Text {
  require index < map.bindings.size
  claim result == binding_words(map, index)

  binding = map.bindings[index]
  purpose = match binding.action {
    :run(command) => command_name(map, command)
    :enter(mode) => "entering {mode_name(map, mode)}"
  }

  "Binding {index + 1}, in {mode_name(map, binding.mode)}, for {purpose},"
}

pub fn spoken_list(items: [Text]) -> Text {
  require items.size > 0

  last = items.size - 1
  if last == 0 { items[0] } else { items[..last].join(", ") + " and {items[last]}" }
}
