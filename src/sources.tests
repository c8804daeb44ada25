// Makes what the tests need from the source of a binding file, and a source from a Keymap.
import ./keymap { Keymap }
import ./legacy { Legacy, OldTable }
import ./reader

pub fn keymap_of(source: Str) -> Keymap { reader.read_keymap(Legacy.pack(source)) }

pub fn old_table_of(source: Str) -> OldTable { OldTable.load(Legacy.pack(source)) }

pub fn mode_lines(source: Str) -> List<Str> {
  source.lines().filter(line => line.starts_with("mode "))
}

pub fn mode_count(source: Str) -> Size { mode_lines(source).size }

pub fn binding_lines(source: Str) -> List<Str> {
  source.lines().filter(line => line.starts_with("bind "))
}

// The same modes and commands. Add one of the binding lines to see what it does with no rivals.
pub fn without_bindings(source: Str) -> Text {
  source.lines().filter(line => not line.starts_with("bind ")).join("\n") + "\n"
}

pub fn source_of(map: Keymap) -> Text {
  var source = ""
  for mode in map.modes {
    source += "mode {mode.name}"
    if mode.beneath.first() is some(lower) { source += " over {map.modes[lower].name}" }
    source += if mode.is_silent { " silent\n" } else { "\n" }
  }

  for name in map.commands { source += "command {name}\n" }
  for binding in map.bindings {
    source += "bind {map.modes[binding.mode].name}"
    for bit in 0..9 * binding.length {
      key = if bit % 9 == 8 { "s" } else { "{bit % 9 + 1}" }
      if bit % 9 == 0 { source += " " }
      if ((binding.pattern.up >> bit) & 1) == 1 { continue }
      source += if ((binding.pattern.down >> bit) & 1) == 1 { key } else { "{key}?" }
    }

    source += match binding.action {
      :run(command) => " run {map.commands[command]}\n"
      :enter(mode) => " enter {map.modes[mode].name}\n"
    }
  }

  source
}
