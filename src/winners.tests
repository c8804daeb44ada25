import ./legacy { Legacy, OldTable }
import ./worlds { keymap_of, random_source, try_everything }

// The bindings that can fire, each with its chords.
fn firing(bindings: [Str]) -> List<(Size, List<chords.Chord>)> {
  map = keymap_of("mode a\ncommand x\n" + bindings.map(keys => "bind a {keys} run x\n").join(""))
  find_moves(map).map(move => {
    (move.binding, chords.unpack(move.presses, map.bindings[move.binding].length))
  })
}

test "a wildcard is pressed only to get past an earlier binding" {
  expect firing(["12?"]) == [(0, [1])]
  expect firing(["1", "12?"]) == [(0, [1]), (1, [3])]
}

test "two bindings can hide a third between them" {
  expect firing(["1", "12", "12?"]) == [(0, [1]), (1, [3])]
}

test "a short binding hides a sequence that comes before it" {
  expect firing(["1 2", "1"]) == [(1, [1])]
}

test "a binding has a move exactly if the old lookup can fire it" (seed: u64) {
  source = random_source(seed)
  map = keymap_of(source)
  moves = find_moves(map)
  fired =
    try_everything(source).filter_map(trial => trial.fired().map(index => (trial.mode, index)))
  expect Set.of(moves.map(move => (move.mode, move.binding))) == Set.of(fired)

  old_table = OldTable.load(Legacy.pack(source))
  for move in moves {
    length = map.bindings[move.binding].length
    answer = old_table.replay(move.mode, chords.unpack(move.presses, length))[length - 1]
    expect answer is :ran(last) | :entered(last) and last.binding == move.binding
  }
}
