// What some chords do from the mode that the listener is in, and which bindings lose them.
import ./chords { Chord, unpack }
import ./directions { Directions }
import ./groups { Group, find_groups }
import ./keymap { Keymap }
import ./legacy { OldTable }
import ./sentences { verdict }
import ./speech { Line, binding_name, mode_name }
import ./truth { is_framed }
import ./typing { types_if_unbound }
import ./viewpoint { Viewpoint }

pub fn what(map: Keymap, old_table: OldTable, view: Viewpoint, pressed: [Chord]) -> List<Line> {
  require pressed.size > 0
  proved require view.is_true_of(map)
  claim if succeeds {
    any find_groups(_, from, given) returned found {
      from == view.home and given == pressed and found.last() is some(stop) and any inner: [Line] {
        is_framed(map, from, result, inner, stop.mode_after(map), stop.unfinished())
      }
    }
  }

  groups = find_groups(map, view.home, pressed)
  var answer = List<Line>()
  for at, replayed in Directions.for_groups(map, old_table, groups) {
    answer.push(group_line(map, groups[at], replayed))
    answer += loser_lines(map, groups[at])
  }

  last = groups[groups.size - 1]
  view.frame(map, old_table, answer, last.mode_after(map), last.unfinished())
}

fn group_line(map: Keymap, group: Group, replayed: Directions) -> Line {
  var line = replayed.account(map)
  if group.ending is :fired(binding) {
    line += " That is binding {binding + 1}, in {mode_name(map, map.bindings[binding].mode)}."
  }

  first = unpack(group.presses, 1)[0]
  if group.ending is not :typed and types_if_unbound(map, group.mode, first) {
    line += " That takes over ordinary typing."
  }

  line
}

fn loser_lines(map: Keymap, group: Group) -> List<Line> {
  :fired(winner) = group.ending else return []
  var lines = List<Line>()
  for loser in group.matching_bindings(map) {
    if loser != winner {
      lines.push("{binding_name(map, loser)} loses. {verdict(map, winner, loser)}")
    }
  }

  lines
}
