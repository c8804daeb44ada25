import ./chords { Chord }
import ./sources { binding_lines, keymap_of, without_bindings }
import ./trials { Trial, try_everything }
import ./winners { find_moves }
import ./worlds { random_source }

// The sequences that fire a binding in a mode.
fn keys_for(trials: [Trial], mode: Size, binding: Size) -> List<List<Chord>> {
  trials
    .filter(trial => trial.mode == mode and trial.fired() == binding)
    .map(trial => trial.presses)
}

test "a binding loses keys if the old lookup gives it more when alone, or in the mode beneath" (
  seed: u64,
) {
  source = random_source(seed)
  map = keymap_of(source)
  trials = try_everything(source)
  var expected = List<(Size, Size, Extent)>()
  for binding, line in binding_lines(source) {
    alone = try_everything(without_bindings(source) + line)
    for mode in 0..map.modes.size {
      if keys_for(alone, mode, 0).is_empty() { continue }

      is_own = line.starts_with("bind m{mode} ")
      before = if is_own {
        keys_for(alone, mode, 0)
      } else {
        keys_for(trials, map.modes[mode].beneath[0], binding)
      }

      now = keys_for(trials, mode, binding)
      if now.size == before.size { continue }

      extent: Extent = if now.size > 0 { :partial } else if is_own { :hidden } else { :overridden }
      expected.push((binding, mode, extent))
    }
  }

  losses = find_losses(map, find_moves(map))
  expect losses.map(loss => (loss.binding, loss.instead.mode, loss.extent)) == expected
  expect losses.all(loss => {
    loss.instead.binding != loss.binding
      and map.bindings[loss.binding].pattern.matches(loss.instead.presses)
  })
}
