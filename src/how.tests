import ./answers { ask, expect_frame, expect_way }
import ./listener { keys_in, number_between }
import ./reference
import ./sources { keymap_of, old_table_of }
import ./trials { find_distances, too_far, try_everything }
import ./worlds { random_source }

const keys: Str = embed "../examples/keys.txt"

test "in a trap, every answer begins by saying so" {
  (goal, answer) = each(
    (Action.enter(3), "You are already in tables mode."),
    (Action.enter(0), "You cannot enter typing mode from tables mode."),
    (Action.run(3), "You cannot run undo from tables mode."),
    (Action.run(4), "To run next line, press dot 4."),
  )
  expect ask(keys, 3).how(goal).lines == ["You are in tables mode, which has no way back.", answer]
}

const two_traps = """
  mode a
  mode b
  mode c
  command x
  bind a s1 enter b
  bind b s2 enter c
  bind b s3 run x
  """

test "keys that lead from one trap into another get both warnings" {
  expect ask(two_traps, 1).how(:enter(2)).lines == [
    "You are in b mode, which has no way back.",
    "These keys leave you in c mode, which has no way back to b mode.",
    "To enter c mode, press space with dot 2.",
  ]
}

test "a trapped command's line isn't added, since its keys start in the first mode" {
  expect ask(two_traps, 2).how(:run(0)).lines[1..] == ["You cannot run x from c mode."]
}

test "the ways to run a command agree with trying everything on the old lookup" (seed: u64) {
  source = random_source(seed)
  map = keymap_of(source)
  old_table = old_table_of(source)
  trials = try_everything(source)
  distances = find_distances(trials, map.modes.size)
  for command, listed in reference.reference(map, old_table)[2..2 + map.commands.size] {
    firings = trials.filter(trial => trial.ran(command))
    for home in 0..map.modes.size {
      if distances[0][home] == too_far { continue }

      advice = ask(source, home).how(:run(command))
      near = firings.filter(trial => distances[home][trial.mode] < too_far)
      expect advice.is_possible == (near != [])
      if near == [] {
        var answer: List<Text> = ["You cannot run c{command} from m{home} mode."]
        if firings.all(trial => distances[0][trial.mode] == too_far) { answer.push(listed) }
        expect_frame(old_table, distances, home, advice.lines, answer, home)
        continue
      }

      line = advice.lines.first_where(line => line.starts_with("To run")) else panic("no keys")
      heard = keys_in(line)
      expect line == "To run c{command}, press {heard.words}."
      heard.follow(old_table, home)
      entered = heard.steps().filter(step => step.effect.starts_with("enter "))
      end = entered.last().map(step => number_between(step.effect, "enter m", " ")) else home
      expect_frame(old_table, distances, home, advice.lines, [line], end)

      safe = near.filter(trial => distances[trial.mode][home] < too_far)
      expect (distances[end][home] < too_far) == (safe != [])
      expect heard.presses().size
        == (if safe == [] { near } else { safe })
          .map(trial => distances[home][trial.mode] + trial.presses.size)
          .min()
      if home == 0 { expect listed.ends_with(line) }
    }
  }
}

test "the ways to enter a mode agree with trying everything on the old lookup" (seed: u64) {
  source = random_source(seed)
  map = keymap_of(source)
  old_table = old_table_of(source)
  distances = find_distances(try_everything(source), map.modes.size)
  listed = reference.reference(map, old_table).last_items(map.modes.size)
  for home in 0..map.modes.size {
    if distances[0][home] == too_far {
      expect Viewpoint.in_mode(map, home) is none
      continue
    }

    for mode, fewest in distances[home] {
      advice = ask(source, home).how(:enter(mode))
      expect advice.is_possible == (fewest < too_far)
      if mode == home or fewest == too_far {
        answer = if mode == home {
          "You are already in m{home} mode."
        } else {
          "You cannot enter m{mode} mode from m{home} mode."
        }

        expect_frame(old_table, distances, home, advice.lines, [answer], home)
        continue
      }

      line = advice.lines.first_where(line => line.starts_with("To enter")) else panic("no keys")
      expect_way(old_table, distances, line, home, mode)
      expect_frame(old_table, distances, home, advice.lines, [line], mode)
      if home == 0 { expect listed[mode].contains(line) }
    }
  }
}
