// The keys of a braille keyboard.

pub const key_count = 9
pub const space = 0x100
pub const all_keys = 0x1ff

// Keys that are pressed together. Bits 0 to 7 are dots 1 to 8, and bit 8 is space.
pub type Chord = u64 where 1 <= it <= all_keys

// How many chords a binding has.
pub type Length = Int where 1 <= it <= 4

// A sequence of chords in one number. Each has nine bits, and the first is lowest.
pub type Presses = u64

// The sequences in which some keys are down and some are up. Any other key is a wildcard, and so
// are all the keys of the chords after a binding's last.
pub data Pattern { down: Presses, up: Presses } where (down & up) == 0
