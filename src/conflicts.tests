import random
import ./listener { between, find_keys, heard_chord, keys_in, number_between, sentences_of }
import ./sources { keymap_of, mode_count, old_table_of, source_of }
import ./trials { Trial, endings, find_distances, too_far, try_everything }
import ./worlds { mode_number, random_source, random_spare, wide_keymap, with_dead_end }

fn report_of(source: Str, spare: [Chord] = []) -> Report {
  Report(keymap_of(source), old_table_of(source), spare)
}

fn takeovers_of(source: Str, spare: [Chord] = []) -> List<Text> {
  report_of(source, spare).conflicts
    .filter_map(line => line.cut_text("takes over ordinary typing. ").1.map(rest => "{rest}"))
}

// ---- Traps and unreachable modes ----

test "every mode of a closed circle is a trap, but one that nobody can enter isn't" {
  report = report_of("""
    mode a
    mode b
    mode c
    mode d
    bind a s1 enter b
    bind b s2 enter c
    bind c s3 enter b
    """)
  expect report.conflicts == [
    "The b mode has no way back to a mode. To enter b mode, press space with dot 1.",
    "The c mode has no way back to a mode. "
      + "To enter c mode, press space with dot 1 to enter b mode, then space with dot 2.",
    "The d mode is unreachable.",
  ]
}

test "a mode that only lies beneath others is no conflict" {
  report = report_of("""
    mode a
    mode common
    mode b over common
    bind a s1 enter b
    bind common s1 enter a
    """)
  expect report.lines() == ["The file has 0 conflicts."]
}

test "a mode isn't unreachable, however far it lies beneath one that can be entered" {
  source = "mode a\nmode b\nmode c over b\nmode d over c\nbind a s1 enter d\nbind b s1 enter a"
  expect report_of(source).conflicts == []
}

// ---- Takeovers ----

test "typing is taken over by a chord, a wildcard or the start of a sequence" {
  (keys, expected) = each(
    ("7", "It takes 1 chord in a mode. In a mode, pressing dot 7 will run x."),
    ("s1?", "It takes 1 chord in a mode. In a mode, pressing space will run x."),
    ("s?12", "It takes 1 chord in a mode. In a mode, pressing dots 1 2 will run x."),
    ("*", "It takes 256 chords in a mode. In a mode, pressing dot 1 will run x."),
    ("8 *", "It takes 1 chord in a mode. In a mode, pressing dot 8 will start a sequence."),
  )
  expect takeovers_of("mode a\ncommand x\nbind a {keys} run x") == [expected]
}

test "dots are free after the first chord, and in a silent mode until one that types inherits it" {
  source = "mode a\nmode b silent\ncommand x\nbind a s1 2 run x\nbind b 1 run x\n"
  expect takeovers_of(source) == []
  expect takeovers_of(source + "mode c over b\nmode d over c")
    == ["It takes 1 chord in c mode and d mode. In c mode, pressing dot 1 will run x."]
}

test "a mode that's only inherited has no typing to take over, but an unreachable one has" {
  source = """
    mode typing
    mode keys
    mode review over keys silent
    command next-line
    bind typing s1 enter review
    bind review s2 enter typing
    bind keys 4 run next-line
    """
  expect report_of(source).conflicts == []
  expect takeovers_of(source.replace(" silent", "") + "\nmode math over keys") == [
    "It takes 1 chord in review mode and math mode. "
      + "In review mode, pressing dot 4 will run next line.",
  ]
}

test "a binding that enters a mode can take over typing, and a silent upper mode can be a trap" {
  expect report_of("mode a\nmode b over a silent\nbind a 1 enter b").conflicts == [
    "The b mode has no way back to a mode. To enter b mode, press dot 1.",
    "Binding 1, in a mode, for entering b mode, takes over ordinary typing. "
      + "It takes 1 chord in a mode. These keys leave you in b mode, which has no way back to a mode. "
      + "In a mode, pressing dot 1 will enter b mode.",
  ]
}

test "two bindings that take the same chord are both reported" {
  expect takeovers_of("mode a\ncommand x\nbind a 1 2 run x\nbind a 1 run x") == [
    "It takes 1 chord in a mode. Binding 2 takes the following chord too. "
      + "In a mode, pressing dot 1 will run x.",
    "It takes 1 chord in a mode. In a mode, pressing dot 1 will run x.",
  ]
}

test "a takeover's example names an earlier binding that wins it" {
  expect takeovers_of("mode a\ncommand x\nbind a 1 run x\nbind a 12? enter a")[1]
    == "It takes 2 chords in a mode. Binding 1 takes the following chord too. "
      + "In a mode, pressing dot 1 will run x."
}

// ---- Spare chords ----

test "a spare chord may run a command, enter a mode or begin a sequence, in any mode" {
  binding = each("a 7 run x", "a 7 enter b", "a 7 1 run x", "b 7 run x", "c 7 run x", "a s?7 run x")
  source = "mode a\nmode b over a\nmode c\ncommand x\nbind {binding}"
  expect takeovers_of(source).size == 1
  expect takeovers_of(source, [heard_chord("dot 7")]) == []
}

test "a spare chord excuses neither a chord that contains it nor a sequence that ends with it" {
  source = "mode a\ncommand x\nbind a {each("78", "17", "1 7")} run x"
  expect takeovers_of(source).size == 1
  expect takeovers_of(source, ["dot 7", "dot 8"].map(heard_chord)) == takeovers_of(source)
}

test "a wildcard that matches a spare chord is still listed for the others that it takes" {
  (keys, expected) = each(
    ("7?8?", "It takes 1 chord in a mode. In a mode, pressing dots 7 8 will run x."),
    ("78? 1", "It takes 1 chord in a mode. In a mode, pressing dots 7 8 will start a sequence."),
    ("*", "It takes 254 chords in a mode. In a mode, pressing dot 1 will run x."),
  )
  spare = ["dot 7", "dot 8"].map(heard_chord)
  expect takeovers_of("mode a\ncommand x\nbind a {keys} run x", spare) == [expected]
}

test "a wildcard isn't listed once every typing chord that it takes is spare" {
  source = "mode a\ncommand x\nbind a 7?8? run x"
  expect takeovers_of(source, ["dots 7 8", "dot 8", "dot 7"].map(heard_chord)) == []
}

test "spare chords change nothing but the takeovers" (seed: u64) {
  source = random_source(seed)
  (plain, spared) = (report_of(source), report_of(source, random_spare(seed)))
  expect spared.overlaps == plain.overlaps
  expect spared.conflicts.filter(line => not line.contains("takes over"))
    == plain.conflicts.filter(line => not line.contains("takes over"))
}

// ---- Hidden bindings and overlaps ----

test "a sequence is hidden by a shorter binding from the mode beneath" {
  report = report_of("mode a\nmode b over a\nbind a s1 enter b\nbind b s1 2 enter a")
  expect report.conflicts == [
    "The b mode has no way back to a mode. To enter b mode, press space with dot 1.",
    "Binding 2, in b mode, for entering a mode, is hidden, and never fires. Binding 1 wins "
      + "because it is shorter. These keys leave you in b mode, which has no way back to a mode. "
      + "In b mode, pressing space with dot 1 will enter b mode.",
  ]
}

test "a hidden binding or an overlap names the binding that wins its example, and why" (seed: u64) {
  source = random_source(seed)
  map = keymap_of(source)
  old_table = old_table_of(source)
  report = report_of(source)
  lines = report.conflicts.filter(line => line.contains("never fires")) + report.overlaps
  expect lines.size == find_losses(map, winners.find_moves(map)).size
  for line in lines {
    heard = keys_in(line)
    mode = heard.mode else panic("the keys aren't an example")
    presses = heard.presses()
    answer = old_table.replay(mode, presses)[presses.size - 1]
    :ran(firing) | :entered(firing) = answer else panic("the example fires nothing")
    index = number_between(line, "Binding ", ",") - 1
    (loser, rival) = (map.bindings[index], map.bindings[firing.binding])
    expect number_between(line, ". Binding ", " wins") == firing.binding + 1
    expect match between(line, " wins because ", ".") {
      "it is shorter" => rival.length < loser.length
      "its mode lies above" =>
        rival.length == loser.length and map.modes[rival.mode].beneath.has(loser.mode)
      "it comes first" =>
        rival.length == loser.length and rival.mode == loser.mode and firing.binding < index
      else => false
    }
  }
}

// ---- Examples and their warnings ----

fn try_examples(source: Str, spare: [Chord] = []) {
  old_table = old_table_of(source)
  for line in report_of(source, spare).lines() {
    for sentence in sentences_of(line) {
      if find_keys(sentence) is some(heard) {
        heard.follow(old_table, heard.mode else 0)
      } else {
        expect not sentence.contains("dot") and not sentence.contains("space")
      }
    }
  }
}

// Tries the keys of every line on the old lookup, to see which warning has to come before them.
fn expect_warnings(source: Str, spare: [Chord]) {
  trials = try_everything(source)
  distances = find_distances(trials, mode_count(source))
  is_trap =
    List.filled_by(distances.size, at => distances[0][at] < too_far and distances[at][0] == too_far)
  old_table = old_table_of(source)
  for line in report_of(source, spare).lines() {
    heard = find_keys(line) else continue
    presses = heard.presses()
    if heard.mode is some(mode) {
      answers = endings(trials, mode, presses)
      warning = if not answers.all(
        answer => answer is :entered(firing) and is_trap[mode_number(firing.target)]
      ) {
        ""
      } else if old_table.replay(mode, presses).last() is some(:entered(firing)) {
        "These keys leave you in {firing.target} mode, which has no way back to m0 mode. "
      } else {
        "These keys leave you in an unfinished sequence, which has no way back to m0 mode. "
      }

      expect heard.opening.ends_with(". {warning}In m{mode} mode")
      expect line.count("no way back") == warning.count("no way back")
    } else {
      var end = "m0"
      for answer in old_table.replay(0, presses) {
        if answer is :entered(firing) { end = firing.target }
      }

      expect is_trap[mode_number(end)]
        == heard.opening.replace(", which", "").contains("{end} mode has no way back")
    }
  }
}

test "a listener who tries each example gets what's promised" (seed: u64) {
  try_examples(random_source(seed))
  try_examples(random_source(seed), random_spare(seed))
}

test "the examples work with all nine keys, and hyphens in every name" (seed: u64) {
  var rng = random.new(seed)
  try_examples(source_of(wide_keymap(edit rng)))
}

test "an example that enters a trap has a warning just before its keys" {
  expect takeovers_of("mode typing\nmode tables silent\nbind typing 78 enter tables") == [
    "It takes 1 chord in typing mode. "
      + "These keys leave you in tables mode, which has no way back to typing mode. "
      + "In typing mode, pressing dots 7 8 will enter tables mode.",
  ]
}

test "an example that starts a sequence has a warning if every way to go on enters a trap" {
  (bindings, is_warned) = each(
    ("bind a 7 * enter trap", true),
    ("bind a 7 s* enter trap\nbind a 7 * * enter trap", true),
    ("bind a 7 * enter trap\nbind a 7 1 enter a", true),
    ("bind a 7 1 enter a\nbind a 7 * enter trap", false),
    ("bind a 7 s* enter trap", false),
  )
  warning = "These keys leave you in an unfinished sequence, which has no way back to a mode. "
  expect takeovers_of("mode a\nmode trap\n{bindings}")[0]
    == "It takes 1 chord in a mode. "
      + (if is_warned { warning } else { "" })
      + "In a mode, pressing dot 7 will start a sequence."
}

test "the warning depends on the mode that's entered, and not on where the example starts" {
  (binding, is_warned) = each(
    ("lost 1 enter trap", true),
    ("lost 1 * enter trap", true),
    ("trap 1 enter trap", true),
    ("lost 1 enter lost", false),
    ("lost 1 * enter lost", false),
    ("trap 1 run x", false),
    ("trap 1 2 enter trap", false),
  )
  source = "mode a\nmode trap\nmode lost\ncommand x\nbind a s1 enter trap\nbind {binding}"
  expect takeovers_of(source)[0].contains("which has no way back to a mode. In ") == is_warned
}

test "keys have a warning earlier on their line just if they lead into a trap" (seed: u64) {
  expect_warnings(random_source(seed), random_spare(seed))
}

test "with a catch-all for a dead end in any mode, just the keys into a trap have a warning" (
  seed: u64,
) {
  source = random_source(seed)
  mode = Size(seed % u64(mode_count(source)))
  expect_warnings(with_dead_end(source, mode, each("* *", "1 * *", "1 s*")), [])
}

// ---- The whole list, against a slow model ----

// A slow model of how each conflict's line begins, from trying everything on the old lookup.
fn expected_openings(map: Keymap, spare: [Chord], trials: [Trial]) -> List<Text> {
  distances = find_distances(trials, map.modes.size)
  modes = List.filled_by(map.modes.size, mode => Size(mode))
  reached = modes.filter(mode => distances[0][mode] < too_far)
  traps = reached.filter(mode => distances[mode][0] == too_far)
  in_use = reached.flat_map(mode => [mode] + map.modes[mode].beneath)
  only_inherited = in_use.filter(mode => not reached.has(mode))

  var openings =
    traps.map(mode => "The m{mode} mode has no way back to m0 mode. To enter m{mode} mode, press ")
  for at, binding in map.bindings {
    if expected_takeover(map, spare, only_inherited, binding) is some(extent) {
      openings.push(
        "{expected_subject(at, binding)} takes over ordinary typing. It takes {extent}. "
      )
    }
  }

  for command in 0..map.commands.size {
    runs = trials.filter(trial => trial.ran(command))
    places = runs.map(trial => trial.mode).filter(mode => reached.has(mode))
    if places.any(mode => not traps.has(mode)) { continue }

    owners = Set.of(map.bindings.filter(own => own.action == :run(command)).map(own => own.mode))
    openings.push(
      "The command c{command} is "
        + if places.size > 0 {
          "trapped in "
        } else if owners.is_empty() {
          "unreachable. It has no binding."
        } else if owners.any(mode => in_use.has(mode)) {
          "hidden. Other bindings take all of its keys"
            + if runs.is_empty() { "." } else { ", except in modes that you cannot enter." }
        } else {
          names = spoken_list(owners.map(mode => "m{mode} mode"))
          "unreachable. It is only bound in {names}, which you cannot enter."
        }
    )
  }

  for mode in modes {
    if not in_use.has(mode) { openings.push("The m{mode} mode is unreachable.") }
  }

  for at, binding in map.bindings {
    if trials.all(trial => trial.fired() != at) {
      openings.push("{expected_subject(at, binding)} is hidden, and never fires. ")
    }
  }

  openings
}

fn expected_subject(at: Size, binding: keymap.Binding) -> Text {
  "Binding {at + 1}, in m{binding.mode} mode, for " + match binding.action {
    :run(command) => "c{command},"
    :enter(mode) => "entering m{mode} mode,"
  }
}

fn expected_takeover(
  map: Keymap,
  spare: [Chord],
  only_inherited: [Size],
  binding: keymap.Binding,
) -> Text? {
  down = binding.pattern.down & 511
  count = List
    .filled_by(256, at => u64(at + 1))
    .count(chord => (chord & (down | binding.pattern.up)) == down and not spare.has(chord))
  var names = List<Text>()
  for at, mode in map.modes {
    if only_inherited.has(at) { continue }
    if not mode.is_silent and (at == binding.mode or mode.beneath.has(binding.mode)) {
      names.push("m{at} mode")
    }
  }

  if count == 0 or names.is_empty() { return none }
  "{count.with_noun("chord")} in {spoken_list(names)}"
}

test "the conflicts are those that the old lookup shows, each once and in order" (seed: u64) {
  source = random_source(seed)
  trials = try_everything(source)
  for spare in [List<Chord>(), random_spare(seed)] {
    openings = expected_openings(keymap_of(source), spare, trials)
    lines = report_of(source, spare).conflicts
    expect lines.size == openings.size
    for at, opening in openings { expect lines[at].first_bytes(opening.size) == opening }
  }
}
