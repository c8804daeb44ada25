import random
import ./sources { keymap_of, old_table_of, source_of }
import ./trials { try_everything }
import ./worlds { random_keys, random_source, wide_keymap }

// The bindings that can fire, each with its chords.
fn firing(bindings: [Str]) -> List<(Size, List<chords.Chord>)> {
  map = keymap_of("mode a\ncommand x\n" + bindings.map(keys => "bind a {keys} run x\n").join(""))
  find_moves(map).map(move => {
    (move.binding, chords.unpack(move.presses, map.bindings[move.binding].length))
  })
}

test "a wildcard is pressed only to get past an earlier binding" {
  expect firing(["12?"]) == [(0, [1])]
  expect firing(["1", "12?"]) == [(0, [1]), (1, [3])]
}

test "two bindings can hide a third between them" {
  expect firing(["1", "12", "12?"]) == [(0, [1]), (1, [3])]
}

test "a short binding hides a sequence that comes before it" {
  expect firing(["1 2", "1"]) == [(1, [1])]
}

test "a binding has a move exactly if the old lookup can fire it" (seed: u64) {
  source = random_source(seed)
  map = keymap_of(source)
  moves = find_moves(map)
  fired =
    try_everything(source).filter_map(trial => trial.fired().map(index => (trial.mode, index)))
  expect Set.of(moves.map(move => (move.mode, move.binding))) == Set.of(fired)

  old_table = old_table_of(source)
  for move in moves {
    length = map.bindings[move.binding].length
    answer = old_table.replay(move.mode, chords.unpack(move.presses, length))[length - 1]
    expect answer is :ran(last) | :entered(last) and last.binding == move.binding
  }
}

// Four chords that match the pattern, or now and then miss it by a key.
fn presses_near(edit rng: random.Rng, pattern: Pattern) -> Presses {
  var presses: u64 = 0
  for shift in 0..36 by 9 {
    var chord = ((pattern.down >> shift) | (random_keys(edit rng) & ~(pattern.up >> shift))) & 511
    if chord == 0 or rng.below(8) == 0 { chord ^= u64(1) << rng.below(9) }
    presses |= (if chord == 0 { random_keys(edit rng) } else { chord }) << shift
  }

  presses
}

// `winner` is proved to agree with `fires`, so this tests what all the proofs take for granted.
test "the old lookup picks the same winner with all nine keys and many layers" (seed: u64) {
  var rng = random.new(seed)
  map = wide_keymap(edit rng)
  old_table = old_table_of(source_of(map))
  for binding in map.bindings {
    presses = presses_near(edit rng, binding.pattern)
    for mode in [binding.mode, rng.below(32)] {
      fired = old_table.replay(mode, chords.unpack(presses, 4))
        .filter(answer => answer is not :waiting)[0]
      expect winner(map, mode, presses, 4).map(move => move.binding)
        == if fired is :ran(first) | :entered(first) { first.binding } else { none }
    }
  }
}

test "a hidden catch-all is found in time, behind bindings for its other chords" {
  var bindings = List<Text>()
  for chord in u64(1)..512 {
    keys = "12345678s".char_list()
      .filter_map(key => {
        bit = (key.to_digit(10) else 9) - 1
        if ((chord >> bit) & 1) == 1 { "{key}" } else { none }
      })
      .join("")
    if chord % 7 == 1 {
      bindings = ["{keys} * * *", "* {keys} * *", "* * {keys} *"] + bindings
    }

    bindings.push("* * * {keys}")
  }

  expect firing(bindings + ["* * * *"]).size == bindings.size
}
