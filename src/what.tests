import random
import ./answers { ask, expect_frame }
import ./listener { keys_in }
import ./sources { binding_lines, keymap_of, mode_count, old_table_of, without_bindings }
import ./trials { Trial, endings, find_distances, too_far, try_everything }
import ./worlds { mode_number, random_presses, random_source, with_dead_end }

test "a sequence takes over typing even if it's dropped or unfinished" {
  expect ask("mode a\nbind a 1 2 enter a", 0).what([1, 1, 256, 1]) == [
    "In a mode, pressing dot 1, then dot 1 will do nothing. That takes over ordinary typing.",
    "In a mode, pressing space will type text.",
    "In a mode, pressing dot 1 will wait for another chord. That takes over ordinary typing.",
  ]
}

test "keys that stop in a trap get the warning even if the keyboard is waiting" {
  lines = ask("mode a\nmode b over a\nbind a s1 enter b\nbind b s2 1 enter b", 0).what([257, 258])
  expect lines[0] == "These keys leave you in b mode, which has no way back to a mode."
}

fn cornered_line(home: Str) -> Text {
  "These keys leave you in an unfinished sequence, which has no way back to {home} mode."
}

test "a sequence that can only end in a trap gets a warning, unless any keys get out of it" {
  (way_out, is_warned) = each(
    ("", true),
    ("bind b s1 1 2 3 run x", true),
    ("bind b s1 1 enter trap", true),
    ("bind b s1 1 2 run x", false),
    ("bind b s1 8 enter a", false),
  )
  source = """
    mode a
    mode b
    mode trap
    command x
    bind a s2 enter b
    bind b s2 enter a
    {way_out}
    bind b s1 * * enter trap
    """
  expect (ask(source, 0).what([258, 257])[0] == cornered_line("a")) == is_warned
  expect (ask(source, 1).what([257])[0] == cornered_line("b")) == is_warned
}

// Whether every trial that goes on from these chords enters a mode with no way back.
fn is_cornered(
  trials: [Trial],
  distances: [List<Int>],
  home: Size,
  mode: Size,
  begun: [Chord],
) -> Bool {
  endings(trials, mode, begun).all(answer => {
    answer is :entered(firing) and distances[mode_number(firing.target)][home] == too_far
  })
}

test "before a catch-all for a trap, the warning comes just if the old lookup has no way out" (
  seed: u64,
) {
  source = with_dead_end(random_source(seed), 0, each("s1 *", "s1 * *", "s1 * s*"))
  trials = try_everything(source)
  distances = find_distances(trials, mode_count(source))
  for trial in trials {
    if trial.mode == 0
        and trial.presses[0] == 257
        and trial.presses.size <= 2
        and trial.answer is :waiting {
      expect (ask(source, 0).what(trial.presses)[0] == cornered_line("m0"))
        == is_cornered(trials, distances, 0, 0, trial.presses)
    }
  }
}

// A binding loses the keys if the old lookup, given it alone, would fire it or wait for more.
fn expected_losers(source: Str, mode: Size, group: [Chord], fired: Size) -> List<Text> {
  map = keymap_of(source)
  var lines = List<Text>()
  for at, line in binding_lines(source) {
    alone = old_table_of(without_bindings(source) + line).replay(mode, group)
    if at == fired or alone.has(:typed) or alone.has(:ignored) { continue }

    reason = if alone.last() == :waiting {
      "it is shorter"
    } else if line.starts_with("bind m{map.bindings[fired].mode} ") {
      "it comes first"
    } else {
      "its mode lies above"
    }

    lines.push("{binding_name(map, at)} loses. Binding {fired + 1} wins because {reason}.")
  }

  lines
}

test "the whole answer is what the old lookup shows" (seed: u64) {
  var rng = random.new(seed)
  source = random_source(seed)
  map = keymap_of(source)
  old_table = old_table_of(source)
  unbound = old_table_of(without_bindings(source))
  trials = try_everything(source)
  distances = find_distances(trials, map.modes.size)
  for home in 0..map.modes.size {
    if distances[0][home] == too_far { continue }

    pressed = random_presses(edit rng, map)
    lines = ask(source, home).what(pressed)
    answers = old_table.replay(home, pressed)
    var accounts = lines.filter(line => line.starts_with("In ")), expected = List<Text>()
    var mode = home, from = 0
    for at, answer in answers {
      if answer is :waiting and at + 1 < pressed.size { continue }

      group = pressed[from..at + 1]
      from = at + 1
      heard = keys_in(accounts.remove(0))
      expect heard.presses() == group
      var line = "In m{mode} mode, pressing {heard.words} will " + match answer {
        :ran(firing) => "run {firing.target}."
        :entered(firing) => "enter {firing.target} mode."
        :typed => "type text."
        :ignored => "do nothing."
        :waiting => "wait for another chord."
      }

      var losers = List<Text>()
      if answer is :ran(firing) | :entered(firing) {
        line += " That is binding {firing.binding + 1}, in m{map.bindings[firing.binding].mode} mode."
        losers = expected_losers(source, mode, group, firing.binding)
      }

      if unbound.replay(mode, group)[0] is :typed
          and old_table.replay(mode, group)[0] is not :typed {
        line += " That takes over ordinary typing."
      }

      expected += [line] + losers
      if answer is :waiting
          and distances[mode][home] < too_far
          and is_cornered(trials, distances, home, mode, group) {
        expected.insert(0, cornered_line("m{home}"))
      }

      if answer is :entered(firing) { mode = mode_number(firing.target) }
    }

    expect_frame(old_table, distances, home, lines, expected, mode, answers.last() == :waiting)
  }
}
