import ./sources { binding_lines, keymap_of, old_table_of, without_bindings }
import ./survey { Survey }
import ./trials { find_distances, too_far, try_everything }
import ./worlds { random_source, random_spare }

test "a binding takes just the chords that stop typing when it's added to an empty file" (
  seed: u64,
) {
  source = random_source(seed)
  map = keymap_of(source)
  bare = old_table_of(without_bindings(source))
  distances = find_distances(try_everything(source), map.modes.size)
  inherited = List
    .filled_by(map.modes.size, mode => mode)
    .filter(mode => distances[0][mode] < too_far)
    .flat_map(mode => map.modes[mode].beneath)
  var typed = List<(Size, Chord)>()
  for mode in 0..map.modes.size {
    if distances[0][mode] == too_far and inherited.has(mode) { continue }
    for chord in u64(1)..512 {
      if bare.replay(mode, [chord]) == [:typed] { typed.push((mode, chord)) }
    }
  }

  for binding, line in binding_lines(source) {
    bound = old_table_of(without_bindings(source) + line)
    stopped = typed.filter(((mode, chord)) => bound.replay(mode, [chord]) != [:typed])
    for spare in [List<Chord>(), random_spare(seed)] {
      lost = stopped.filter(((_, chord)) => not spare.has(chord))
      if takeover(map, Survey(map).accesses, spare, binding) is some(found) {
        expect lost != []
          and lost == found.modes.flat_map(mode => found.taken.map(chord => (mode, chord)))
      } else {
        expect lost == []
      }
    }
  }
}
