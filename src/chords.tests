import random

const anything = Pattern { down: 0, up: 0 }

// A pattern over five keys, so that patterns often overlap and every sequence can be tried.
fn small_pattern(keys: (u8, u8)) -> Pattern {
  Pattern { down: keys.0 & ~keys.1 & 31, up: keys.1 & ~keys.0 & 31 }
}

test "the search agrees with trying everything" (own: (u8, u8), others: List<(u8, u8)>) {
  pattern = small_pattern(own)
  avoided = others.map(small_pattern).filter(other => other != anything)
  free = List.filled_by(32, n => u64(n)).filter(presses => {
    pattern.matches(presses) and not avoided.any(other => other.matches(presses))
  })

  if pattern.find_outside(avoided) is some(found) {
    // It works, and no part of it does.
    expect free.filter(presses => (presses & ~found) == 0) == [found]
  } else {
    expect free == []
  }
}

// There are too many ways past the other patterns for the test to finish if each is tried.
test "six keys that are used up are found out, whatever is avoided on the other keys" (seed: u64) {
  var rng = random.new(seed), keys = List.filled_by(36, key => u64(1) << key)
  rng.shuffle(edit keys)
  var avoided = List<Pattern>()
  for from in 0..30 by 6 {
    avoided += combinations(keys[from..from + 6])[1..].filter(_ => rng.below(2) == 0)
  }

  used_up = combinations(keys[30..])
  expect anything.find_outside(avoided + used_up) is none

  spared = used_up[rng.below(64)]
  expect anything.find_outside(avoided + used_up.filter(other => other != spared)) == spared.down
}

// Each way for these keys to be up or down, starting with all of them up.
fn combinations(keys: [Presses]) -> List<Pattern> {
  key = keys.first() else return [anything]
  combinations(keys[1..]).flat_map(rest => {
    [Pattern { ..rest, up: rest.up | key }, Pattern { ..rest, down: rest.down | key }]
  })
}

test "the one free sequence of four chords is found" {
  last = u64(1) << 35
  avoided = List.filled_by(35, key => Pattern { down: 0, up: u64(1) << key })
    + [Pattern { down: last, up: 0 }]
  expect anything.find_presses(4, avoided) == last - 1
  expect anything.find_presses(4, avoided + [Pattern { down: 0, up: last }]) is none
}

test "a chord of wildcards still needs a key" {
  expect anything.find_presses(4, []).map(presses => unpack(presses, 4)) == [1, 1, 1, 1]
  expect Pattern { down: 0, up: 0x1fe }.find_presses(1, [Pattern { down: 1, up: 0 }]) is none
}

expect anything.find_outside([anything]) is none
