import random
import ./legacy { Legacy, OldTable, Unreadable }
import ./sources { source_of }
import ./worlds { wide_keymap }

fn sample() -> List<u8> {
  Legacy.pack("""
    mode a
    mode b over a silent
    mode c over b
    command x-1
    command x-2
    bind a s14 enter c
    bind b 18? s* run x-2
    """)
}

test "what the old writer packs is read back" {
  expect read_keymap(sample()) == Keymap {
    modes: [
      Mode { name: "a", beneath: [], is_silent: false },
      Mode { name: "b", beneath: [0], is_silent: true },
      Mode { name: "c", beneath: [1, 0], is_silent: false },
    ],
    commands: ["x-1", "x-2"],
    bindings: [
      Binding { mode: 0, length: 1, pattern: Pattern { down: 0x109, up: 0xf6 }, action: :enter(2) },
      Binding {
        mode: 1,
        length: 2,
        pattern: Pattern { down: 0x20001, up: 0x17e },
        action: :run(1),
      },
    ],
  }
}

test "every key, mode and command is read back as it was written" (seed: u64) {
  var rng = random.new(seed)
  map = wide_keymap(edit rng)
  expect read_keymap(Legacy.pack(source_of(map))) == map
}

test "damage is reported with its place" {
  (at, byte, offset, problem) = each(
    (3, 0, 0, Problem.wrong_kind),
    (4, 0, 4, Problem.bad_count),
    (4, 33, 4, Problem.bad_count),
    (6, 0x10, 4, Problem.bad_count),
    (8, 0x10, 4, Problem.bad_count),
    (12, 2, 12, Problem.bad_layer),
    (14, 0x1b, 13, Problem.bad_name),
    (14, 0xff, 13, Problem.bad_name),
    (14, 0x61, 13, Problem.repeated_name),
    (25, 0x31, 22, Problem.repeated_name),
    (26, 0x83, 26, Problem.unknown_mode),
    (27, 3, 26, Problem.unknown_mode),
    (33, 2, 32, Problem.unknown_command),
    (30, 3, 29, Problem.bad_chord),
    (31, 4, 29, Problem.bad_chord),
    (7, 3, 41, Problem.cut_short),
    (7, 1, 32, Problem.extra_bytes),
  )
  var packed = sample()
  packed[at] = u8(byte)
  expect read_keymap(packed) fails Damage { offset, problem }
}

fn expect_same_verdict(packed: [u8]) {
  _ = read_keymap(packed) catch _ {
    expect OldTable.load(packed) fails Unreadable {}
    return
  }

  _ = OldTable.load(packed)
}

test "both readers agree on every change of one byte, and every cut" {
  packed = each(sample(), Legacy.pack("mode a\nbind a 1 enter a"))
  for at in 0..packed.size {
    expect_same_verdict(packed[..at])
    for byte in 0..256 {
      expect_same_verdict(packed[..at] + [u8(byte)] + packed[at + 1..])
    }
  }
}

// A whole file with these counts, which the old writer would refuse to make if they're too large.
fn file_with(modes: Size, commands: Size, bindings: Size) -> List<u8> {
  var packed = concat(["BKB1", [u8(modes)]])
  packed.put_le16(u16(commands))
  packed.put_le16(u16(bindings))
  for at in 0..modes { packed += concat([[0, 4], at.zero_pad(4)]) }
  for at in 0..commands { packed += concat([[4], at.zero_pad(4)]) }
  for _ in 0..bindings { packed += [0x80, 0, 0, 1, 0, 0] }
  packed
}

test "both readers take a file with every table full" {
  packed = file_with(32, 4096, 4096)
  expect read_keymap(packed) succeeds
  expect OldTable.load(packed) succeeds
}

test "both readers refuse a file with no mode, or with one entry too many" {
  (modes, commands, bindings) = each((0, 0, 0), (33, 0, 0), (1, 4097, 0), (1, 0, 4097))
  packed = file_with(modes, commands, bindings)
  expect read_keymap(packed) fails Damage { offset: 4, problem: :bad_count }
  expect OldTable.load(packed) fails Unreadable {}
}

test "both readers agree on every way to put hyphens in a short name" {
  var names: List<Text> = [""]
  for _ in 0..=5 {
    for name in names {
      expect_same_verdict(concat(["BKB1", [1, 0, 0, 0, 0], [0, u8(name.size)], name]))
    }

    names = names.flat_map(name => ["{name}a", "{name}-"])
  }
}
