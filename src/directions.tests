import ./listener { heard_chord }
import ./sources { keymap_of, old_table_of }

expect spoken_chord(0x100) == "space"
expect spoken_chord(0x080) == "dot 8"
expect spoken_chord(0x101) == "space with dot 1"
expect spoken_chord(0x1ff) == "space with dots 1 2 3 4 5 6 7 8"

test "every chord is heard as the keys that it has" {
  for chord in u64(1)..512 { expect heard_chord(spoken_chord(chord)) == chord }
}

const source = """
  mode a
  mode tool-box over a
  command say-time
  command quit
  bind a s1 enter tool-box
  bind a 12 3 run say-time
  """

const route = [
  Move { mode: 0, binding: 0, presses: 0x101 },
  Move { mode: 1, binding: 1, presses: 3 | (4 << 9) },
]

test "a route is spoken with the modes on its way" {
  found = Directions.for_moves(keymap_of(source), old_table_of(source), route)
  expect found.instruction()
    == "To run say time, press space with dot 1 to enter tool box mode, then dots 1 2, then dot 3."
}

test "a route is refused if the old lookup does anything else" {
  (before, after) = each(
    ("run say-time", "run quit"),
    ("enter tool-box", "run quit"),
    ("enter tool-box", "enter a"),
    ("12 3", "12"),
    ("12 3", "12 4"),
    ("12 3", "12 3 4"),
  )
  other = old_table_of(source.replace(before, after))
  expect Directions.for_moves(keymap_of(source), other, route) fails Disagreement {}
}

test "a chord isn't said to start a sequence unless the old lookup waits" {
  old_table = old_table_of(source)
  expect Directions.for_first_chord(old_table, 1, 3).example(keymap_of(source))
    == "In tool box mode, pressing dots 1 2 will start a sequence."
  expect Directions.for_first_chord(old_table, 1, each(0x001, 0x101, 0x102)) fails Disagreement {}
}

test "groups are refused if the old lookup takes any of their chords another way" {
  (before, after) = each(
    ("run say-time", "run quit"),
    ("enter tool-box", "enter a"),
    ("over a", "over a silent"),
    ("12 3", "12 34?"),
    ("run say-time", "run say-time\nbind tool-box 1 run quit"),
  )
  map = keymap_of(source)
  found = groups.find_groups(map, 0, [0x101, 1, 3, 12, 3, 4, 3])
  expect Directions.for_groups(map, old_table_of(source), found).size == 5

  other = old_table_of(source.replace(before, after))
  expect Directions.for_groups(map, other, found) fails Disagreement {}
}
