// Reads the packed file that FORMAT.md describes, in place of legacy/reader.c.
import cursor { Cursor }
import ./chords { Pattern, all_keys, is_pressable, key_count }
import ./keymap { Action, Binding, Keymap, Mode, Name }

const magic = "BKB1"
const max_modes = 32
const max_commands = 4096
const max_bindings = 4096

// Sizes in bytes.
const header_size = 9
const max_name_size = 1 + 255
const max_mode_size = 1 + max_name_size
const max_binding_size = 3 + 4 * 3

pub const max_size = header_size
  + max_modes * max_mode_size
  + max_commands * max_name_size
  + max_bindings * max_binding_size

pub table Problem | message: Str {
  wrong_kind      | "this is not a packed binding file"
  cut_short       | "the file ends too soon"
  bad_count       | "a file has 1 to 32 modes, and at most 4096 commands and 4096 bindings"
  bad_layer       | "a mode can only lie over an earlier mode"
  bad_name        | "a name is lower-case letters and digits, with single hyphens between words"
  repeated_name   | "a name is used twice"
  unknown_mode    | "a binding names a mode that does not exist"
  unknown_command | "a binding names a command that does not exist"
  bad_chord       | "a chord has no keys, an unknown key, or a key that is both needed and a wildcard"
  extra_bytes     | "there is more after the last binding"
}

// `offset` is where the damaged part starts.
pub data Damage { offset: Size, problem: Problem }

pub fn read_keymap(packed: [u8]) -> Keymap {
  claim never panics
  claim if succeeds { packed.size <= max_size }

  if not packed.starts_with(magic) { fail Damage { offset: 0, problem: :wrong_kind } }

  var input = cursor.new(packed)
  map = read_parts(edit input) catch cursor.Error(e) {
    fail Damage { offset: e.offset, problem: :cut_short }
  }

  if not input.is_at_end() {
    fail Damage { offset: input.position(), problem: :extra_bytes }
  }

  map
}

fn read_parts(edit input: Cursor) -> Keymap {
  claim if succeeds { (old input).remaining() - input.remaining() <= max_size }

  _ = input.bytes(magic.size)
  mode_count = input.u8()
  command_count = input.le16()
  binding_count = input.le16()
  if not (1 <= mode_count <= max_modes)
      or command_count > max_commands
      or binding_count > max_bindings {
    fail Damage { offset: magic.size, problem: :bad_count }
  }

  var modes = List<Mode>(), commands = List<Name>(), bindings = List<Binding>()
  for _ in 0..mode_count { modes.push(read_mode(edit input, modes)) }
  for _ in 0..command_count { commands.push(read_name(edit input, commands)) }

  spec at_bindings = input.remaining()
  for done in 0..binding_count {
    invariant at_bindings - input.remaining() <= done * max_binding_size

    bindings.push(read_binding(edit input, modes.size, commands.size))
  }

  Keymap { modes, commands, bindings }
}

fn read_name(edit input: Cursor, taken: [Name]) -> Name {
  offset = input.position()
  size = input.u8()
  name = Name.of(input.bytes(size).utf8_lossy()) else fail Damage { offset, problem: :bad_name }
  if taken.has(name) { fail Damage { offset, problem: :repeated_name } }
  name
}

fn read_mode(edit input: Cursor, earlier: [Mode]) -> Mode {
  offset = input.position()
  head = input.u8()
  var beneath = List<Size>()
  if Size.of(Int(head & 0x7f) - 1) is some(nearest) {
    lower = earlier.get(nearest) else fail Damage { offset, problem: :bad_layer }
    beneath = [nearest] + lower.beneath
  }

  name = read_name(edit input, earlier.map(mode => mode.name))
  Mode { name, beneath, is_silent: (head & 0x80) != 0 }
}

fn read_binding(edit input: Cursor, mode_count: Size, command_count: Size) -> Binding {
  claim never panics
  claim if succeeds {
    result.mode < mode_count and match result.action {
      :run(command) => command < command_count
      :enter(mode) => mode < mode_count
    }
  }

  offset = input.position()
  head = Int(input.u8())
  target = input.le16()
  mode = head & 0x1f
  length = ((head >> 5) & 3) + 1
  enters = (head & 0x80) != 0
  if mode >= mode_count or (enters and target >= mode_count) {
    fail Damage { offset, problem: :unknown_mode }
  }

  if not enters and target >= command_count { fail Damage { offset, problem: :unknown_command } }

  var down: u64 = 0, up: u64 = 0
  for step in 0..length {
    // Each chord goes in bits that are still clear, so no key ends up both down and up.
    invariant (down & up) == 0 and ((down | up) >> (step * key_count)) == 0

    chord = read_chord(edit input)
    down |= chord.down << (step * key_count)
    up |= chord.up << (step * key_count)
  }

  action: Action = if enters { :enter(target) } else { :run(target) }
  Binding { mode, length, pattern: Pattern { down, up }, action }
}

fn read_chord(edit input: Cursor) -> Pattern {
  claim if succeeds { result.down <= all_keys and result.up < all_keys }

  offset = input.position()
  bits = u64(input.le24())
  down = bits & all_keys
  wild = bits >> key_count
  if bits == 0 or wild > all_keys or (down & wild) != 0 {
    fail Damage { offset, problem: :bad_chord }
  }

  Pattern { down, up: all_keys & ~(down | wild) }
}
