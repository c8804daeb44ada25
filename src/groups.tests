import random
import ./chords { unpack }
import ./sources { keymap_of, old_table_of, source_of }
import ./worlds { random_presses, random_source, wide_keymap }

test "a wrong chord ends a group and isn't tried again, and only the last group can wait" {
  map = keymap_of("mode a\nmode b over a silent\nbind a 1 2 2 2 enter b")
  groups = find_groups(map, 0, [2, 1, 1, 1, 2, 2, 2, 2, 1, 2])
  expect groups.map(group => (group.mode, Int(group.length), group.ending))
    == [(0, 1, :typed), (0, 2, :ignored), (0, 4, :fired(0)), (1, 1, :ignored), (1, 2, :waiting)]
}

test "the groups have every chord, and end where and as the old lookup's do" (seed: u64) {
  var rng = random.new(seed)
  source = each(random_source(seed), source_of(wide_keymap(edit rng)))
  map = keymap_of(source)
  home = rng.below(map.modes.size)
  pressed = random_presses(edit rng, map)
  groups = find_groups(map, home, pressed)
  expect groups.flat_map(group => unpack(group.presses, group.length)) == pressed
  expect groups.flat_map(group => List.filled(group.length - 1, Ending.waiting) + [group.ending])
    == old_table_of(source).replay(home, pressed).map(answer => match answer {
      :ran(firing) | :entered(firing) => Ending.fired(firing.binding)
      :typed => Ending.typed
      :ignored => Ending.ignored
      :waiting => Ending.waiting
    })
}
