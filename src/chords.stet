// The keys of a braille keyboard.

pub const key_count = 9
pub const space = 0x100
pub const all_keys = 0x1ff

// Keys that are pressed together. Bits 0 to 7 are dots 1 to 8, and bit 8 is space.
pub type Chord = u64 where 1 <= it <= all_keys
