import ./legacy { Legacy }
import ./worlds { follow, keymap_of, random_source }

fn report_of(source: Str) -> Report {
  Report(keymap_of(source), OldTable.load(Legacy.pack(source)))
}

test "every mode of a closed circle is a trap, but one that nobody can enter isn't" {
  report = report_of("""
    mode a
    mode b
    mode c
    mode d
    bind a s1 enter b
    bind b s2 enter c
    bind c s3 enter b
    """)
  expect report.conflicts == [
    "The b mode has no way back to a mode. To enter b mode, press space with dot 1.",
    "The c mode has no way back to a mode. "
      + "To enter c mode, press space with dot 1 to enter b mode, then space with dot 2.",
    "The d mode is unreachable.",
  ]
}

test "a mode that only lies beneath others is no conflict" {
  report = report_of("""
    mode a
    mode common
    mode b over common
    bind a s1 enter b
    bind common s1 enter a
    """)
  expect report.lines() == ["The file has 0 conflicts."]
}

fn takeovers_of(source: Str) -> List<Text> {
  report_of(source).conflicts
    .filter_map(line => line.cut_text("takes over ordinary typing. ").1.map(rest => "{rest}"))
}

test "typing is taken over by a chord, a wildcard or the start of a sequence" {
  (keys, expected) = each(
    ("7", "It takes 1 chord in a mode. In a mode, pressing dot 7 will run x."),
    ("s1?", "It takes 1 chord in a mode. In a mode, pressing space will run x."),
    ("s?12", "It takes 1 chord in a mode. In a mode, pressing dots 1 2 will run x."),
    ("*", "It takes 256 chords in a mode. In a mode, pressing dot 1 will run x."),
    ("8 *", "It takes 1 chord in a mode. In a mode, pressing dot 8 will start a sequence."),
  )
  expect takeovers_of("mode a\ncommand x\nbind a {keys} run x") == [expected]
}

test "dots are free after the first chord, and in a silent mode until one that types inherits it" {
  source = "mode a\nmode b silent\ncommand x\nbind a s1 2 run x\nbind b 1 run x\n"
  expect takeovers_of(source) == []
  expect takeovers_of(source + "mode c over b\nmode d over c")
    == ["It takes 1 chord in c mode and d mode. In c mode, pressing dot 1 will run x."]
}

test "two bindings that take the same chord are both reported" {
  expect takeovers_of("mode a\ncommand x\nbind a 1 2 run x\nbind a 1 run x") == [
    "It takes 1 chord in a mode. Binding 2 takes the following chord too. "
      + "In a mode, pressing dot 1 will run x.",
    "It takes 1 chord in a mode. In a mode, pressing dot 1 will run x.",
  ]
}

test "a sequence is hidden by a shorter binding from the mode beneath" {
  report = report_of("mode a\nmode b over a\nbind a s1 enter b\nbind b s1 2 enter a")
  expect report.conflicts == [
    "The b mode has no way back to a mode. To enter b mode, press space with dot 1.",
    "Binding 2, in b mode, for entering a mode, is hidden, and never fires. Binding 1 wins "
      + "because it is shorter. In b mode, pressing space with dot 1 will enter b mode.",
  ]
}

test "a listener who tries each example gets what's promised" (seed: u64) {
  source = random_source(seed)
  old_table = OldTable.load(Legacy.pack(source))
  for line in report_of(source).lines() {
    for sentence in line.trim_suffix(".").split_text(". ") {
      if sentence.cut_text(", press ") is (goal, some(keys)) {
        follow(old_table, 0, keys, goal.trim_prefix("To "))
      } else if sentence.cut_text(", pressing ") is (place, some(rest)) {
        (keys, some(goal)) = rest.cut_text(" will ") else panic("an example has an outcome")
        follow(old_table, Int(place["In m".size] - '0'), keys, goal)
      } else {
        expect not sentence.contains("dot") and not sentence.contains("space")
      }
    }
  }
}
