// The keys of a braille keyboard.

pub const key_count = 9
pub const space = 0x100
pub const all_keys = 0x1ff

// Keys that are pressed together. Bits 0 to 7 are dots 1 to 8, and bit 8 is space.
pub type Chord = u64 where 1 <= it <= all_keys

// How many chords a binding has.
pub type Length = Int where 1 <= it <= 4

// A sequence of chords in one number. Each has nine bits, and the first is lowest.
pub type Presses = u64

// The sequences in which some keys are down and some are up. Any other key is a wildcard, and so
// are all the keys of the chords after a binding's last.
pub data Pattern { down: Presses, up: Presses } where (down & up) == 0

pub fn Pattern.matches(self, presses: Presses) -> Bool {
  // Most other claims call this, so it's checked against the rule for one key.
  claim result == every key in 0..64 {
    if ((presses >> key) & 1) == 1 { ((@up >> key) & 1) == 0 } else { ((@down >> key) & 1) == 0 }
  }

  (presses & @down) == @down and (presses & @up) == 0
}

pub fn Pattern.overlaps(self, other: Pattern) -> Bool {
  ((@down | other.down) & (@up | other.up)) == 0
}

pub fn Pattern.intersection(self, other: Pattern) -> Pattern {
  require @overlaps(other)
  claim every presses: Presses {
    result.matches(presses) == (@matches(presses) and other.matches(presses))
  }

  Pattern { down: @down | other.down, up: @up | other.up }
}

// Whether every sequence that matches this pattern matches `other`.
fn Pattern.is_within(self, other: Pattern) -> Bool {
  (other.down & ~@down) == 0 and (other.up & ~@up) == 0
}

// The keys that are wildcards here, but matter to `other`.
fn Pattern.undecided(self, other: Pattern) -> Presses { (other.down | other.up) & ~(@down | @up) }

pub spec fn Pattern.is_outside(self, avoided: [Pattern], presses: Presses) -> Bool {
  @matches(presses) and every other in avoided { not other.matches(presses) }
}

// Finds a sequence that matches this pattern and none of `avoided`, with no needless key down.
pub fn Pattern.find_outside(self, avoided: [Pattern]) -> Presses? {
  claim if result is some(found) { @is_outside(avoided, found) }
  claim if result is none {
    every presses: Presses { not @is_outside(avoided, presses) }
  }

  if @search(avoided) is :found(presses) { presses } else { none }
}

// A dead end's pattern has just the keys that are to blame. Changing any other wouldn't help.
type Outcome = found(Presses) | dead_end(Pattern)

// Several patterns may cover this one between them, and four chords are too many to try in turn. So
// this settles one key at a time, as a SAT solver does, taking it from the pattern that's closest
// to covering what's left. It only presses a key if releasing it was to blame for a dead end.
fn Pattern.search(self, avoided: [Pattern]) -> Outcome {
  decreases ~(@down | @up)
  claim if result is :found(presses) { @is_outside(avoided, presses) }
  claim if result is :dead_end(cause) {
    @is_within(cause) and every presses: Presses { not cause.is_outside(avoided, presses) }
  }

  near = avoided.filter(other => @overlaps(other))
  if not near.any(other => other.matches(@down)) { return :found(@down) }

  closest = near.min_by(other => @undecided(other).count_ones()) else panic("one of them matched")
  open = @undecided(closest)
  if open == 0 { return :dead_end(closest) }

  key = u64(1) << (63 - open.leading_zeros())
  released = Pattern { down: @down, up: @up | key }
  pressed = Pattern { down: @down | key, up: @up }

  // The patterns that aren't near match nothing here, so the search can go on without them.
  prove every presses: Presses {
    if @is_outside(near, presses) { @is_outside(avoided, presses) }
  }

  first = released.search(near)
  :dead_end(if_released) = first else return first
  if @is_within(if_released) { return first }

  second = pressed.search(near)
  :dead_end(if_pressed) = second else return second
  if @is_within(if_pressed) { return second }

  :dead_end(either_way(key, if_released, if_pressed))
}

// The sequences that match one pattern if the key is up, and the other if it's down.
fn either_way(key: Presses, if_released: Pattern, if_pressed: Pattern) -> Pattern {
  proved require key.count_ones() == 1 and ((if_released.down | if_pressed.up) & key) == 0
  claim every presses: Presses {
    if result.matches(presses) { if_released.matches(presses) or if_pressed.matches(presses) }
  }

  Pattern {
    down: (if_released.down | if_pressed.down) & ~key,
    up: (if_released.up | if_pressed.up) & ~key,
  }
}

// Nobody can press a chord that has no keys.
pub spec fn is_pressable(presses: Presses, length: Length) -> Bool {
  (presses & all_keys) != 0
    and (length < 2 or ((presses >> 9) & all_keys) != 0)
    and (length < 3 or ((presses >> 18) & all_keys) != 0)
    and (length < 4 or ((presses >> 27) & all_keys) != 0)
}

// Whether each of the first `length` chords has a key that may be down.
pub fn Pattern.can_be_pressed(self, length: Length) -> Bool {
  claim result == is_pressable(~@up, length)

  empty_chords[..length].all(empty => not empty.matches(~@up))
}

// Like `find_outside`, but each of the first `length` chords has a key down.
pub fn Pattern.find_presses(self, length: Length, avoided: [Pattern]) -> Presses? {
  claim if result is some(found) { @is_outside(avoided, found) and is_pressable(found, length) }
  claim if result is none {
    every presses: Presses {
      not (@is_outside(avoided, presses) and is_pressable(presses, length))
    }
  }

  @find_outside(empty_chords[..length] + avoided)
}

const empty_chords = [
  Pattern { down: 0, up: all_keys },
  Pattern { down: 0, up: all_keys << key_count },
  Pattern { down: 0, up: all_keys << (2 * key_count) },
  Pattern { down: 0, up: all_keys << (3 * key_count) },
]

pub fn unpack(presses: Presses, length: Length) -> List<Chord> {
  List.filled_by(length, step => Chord((presses >> (step * key_count)) & all_keys))
}

// Adds a chord to a sequence that has `length` of them.
pub fn with_chord(presses: Presses, length: Length, chord: Chord) -> Presses {
  presses | (chord << (length * key_count))
}

// The sequences that begin with these `length` chords.
pub fn Pattern.beginning(presses: Presses, length: Length) -> Pattern {
  keys = (u64(1) << (length * key_count)) - 1
  Pattern { down: presses & keys, up: ~presses & keys }
}

// Whether a sequence that matches this pattern can begin with the chord.
pub fn Pattern.begins_with(self, chord: Chord) -> Bool {
  claim every presses: Presses {
    if @matches(presses) and (presses & all_keys) == chord { result }
  }

  claim if result { @matches(chord | (@down & ~u64(all_keys))) }

  Pattern { down: @down & all_keys, up: @up & all_keys }.matches(chord)
}
