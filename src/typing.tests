import ./legacy { Legacy, OldTable }
import ./worlds { keymap_of, random_source, random_spare }

test "a binding takes just the chords that stop typing when it's added to an empty file" (
  seed: u64,
) {
  source = random_source(seed)
  map = keymap_of(source)
  names = source.cut_text("bind").0
  bare = OldTable.load(Legacy.pack(names))
  var typed = List<(Size, Chord)>()
  for mode in 0..map.modes.size {
    for chord in u64(1)..512 {
      if bare.replay(mode, [chord]) == [:typed] { typed.push((mode, chord)) }
    }
  }

  for binding, line in source.lines().filter(line => line.starts_with("bind")) {
    bound = OldTable.load(Legacy.pack(names + line))
    stopped = typed.filter(((mode, chord)) => bound.replay(mode, [chord]) != [:typed])
    for spare in [List<Chord>(), random_spare(seed)] {
      lost = stopped.filter(((_, chord)) => not spare.has(chord))
      if takeover(map, spare, binding) is some(found) {
        expect lost != []
          and lost == found.modes.flat_map(mode => found.taken.map(chord => (mode, chord)))
      } else {
        expect lost == []
      }
    }
  }
}
