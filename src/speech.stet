// Text that makes sense when a screen reader speaks it.
import ./keymap { Keymap }

// Every line of a report has this type, so none can be lined up in columns, or colored.
pub type Line = Text where is_speakable(it)

fn is_speakable(text: Str) -> Bool {
  text.ends_with(".")
    and not text.starts_with(" ")
    and not text.contains("  ")
    and text.bytes.all(c => c is 'a'..='z' | 'A'..='Z' | '0'..='9' | ' ' | ',' | '.')
}

pub fn spoken_name(name: Str) -> Text { name.replace("-", " ") }
pub fn mode_name(map: Keymap, mode: Size) -> Text { "{spoken_name(map.modes[mode].name)} mode" }
pub fn command_name(map: Keymap, command: Size) -> Text { spoken_name(map.commands[command]) }

// Names a binding as the subject of a sentence. People count bindings from 1.
pub fn binding_name(map: Keymap, index: Size) -> Text {
  binding = map.bindings[index]
  purpose = match binding.action {
    :run(command) => command_name(map, command)
    :enter(mode) => "entering {mode_name(map, mode)}"
  }

  "Binding {index + 1}, in {mode_name(map, binding.mode)}, for {purpose},"
}

pub fn spoken_list(items: [Text]) -> Text {
  require items.size > 0

  last = items.size - 1
  if last == 0 { items[0] } else { items[..last].join(", ") + " and {items[last]}" }
}
