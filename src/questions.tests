import ./sources { keymap_of }

// The chord that the old writer makes of a word.
fn written_chord(word: Str) -> u64? {
  map = keymap_of("mode a\nbind a {word} enter a") catch _ { return none }
  map.bindings[0].pattern.down
}

test "every short word without wildcards is read as the old writer reads it" {
  var words: List<Text> = [""]
  for _ in 0..=3 {
    for word in words { expect parse_chord(word) == written_chord(word) }
    words = words.flat_map(word => "0123456789sS".char_list().map(letter => "{word}{letter}"))
  }
}

expect parse_chord("8765s4321") == 0x1ff
expect parse_chord(each("1?", "*", "s*", "1 2", "1,2", "\u{2801}")) is none
