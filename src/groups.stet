// What a run of chords does, a group at a time.
import ./chords { Chord, Length, Pattern, Presses, with_chord }
import ./keymap { Keymap }
import ./typing { types_if_unbound }
import ./winners { is_active, winner }

pub type Ending = fired(binding: Size) | typed | ignored | waiting

// Chords that the lookup takes together, and the mode that they're pressed in.
pub data Group { mode: Size, presses: Presses, length: Length, ending: Ending }

pub fn Group.mode_after(self, map: Keymap) -> Size {
  if @ending is :fired(binding) { map.mode_after(@mode, binding) } else { @mode }
}

// The sequences that the group may yet become, if the lookup is waiting for more.
pub fn Group.unfinished(self) -> Pattern? {
  if @ending is :waiting { Pattern.beginning(@presses, @length) } else { none }
}

pub fn find_groups(map: Keymap, home: Size, pressed: [Chord]) -> List<Group> {
  var groups = List<Group>(), mode = home, done = 0
  while done < pressed.size {
    group = first_group(map, mode, pressed[done..])
    groups.push(group)
    mode = group.mode_after(map)
    done += group.length
  }

  groups
}

// These are the steps of FORMAT.md's lookup.
fn first_group(map: Keymap, mode: Size, pressed: [Chord]) -> Group {
  var group = Group { mode, presses: pressed[0], length: 1, ending: :waiting }
  loop {
    if winner(map, mode, group.presses, group.length) is some(move) {
      return Group { ..group, ending: :fired(move.binding) }
    }

    if group.matching_bindings(map).is_empty() {
      is_text = group.length == 1 and types_if_unbound(map, mode, pressed[0])
      return Group { ..group, ending: if is_text { :typed } else { :ignored } }
    }

    next = pressed.get(group.length) else return group
    group.presses = with_chord(group.presses, group.length, next)
    group.length += 1
  }
}

// The bindings that the mode has or inherits, and that match the whole group or begin with it.
pub fn Group.matching_bindings(self, map: Keymap) -> List<Size> {
  begun = Pattern.beginning(@presses, @length)
  var found = List<Size>()
  for at, binding in map.bindings {
    if binding.length >= @length and binding.pattern.overlaps(begun) and is_active(map, @mode, at) {
      found.push(at)
    }
  }

  found
}
