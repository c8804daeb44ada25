import ./legacy { Legacy }
import ./worlds { keymap_of }

fn report_of(source: Str) -> Report {
  Report(keymap_of(source), OldTable.load(Legacy.pack(source)))
}

test "every mode of a closed circle is a trap, but one that nobody can enter isn't" {
  report = report_of("""
    mode a
    mode b
    mode c
    mode d
    bind a s1 enter b
    bind b s2 enter c
    bind c s3 enter b
    """)
  expect report.conflicts == [
    "The b mode has no way back to a mode. To enter b mode, press space with dot 1.",
    "The c mode has no way back to a mode. "
      + "To enter c mode, press space with dot 1 to enter b mode, then space with dot 2.",
    "The d mode is unreachable.",
  ]
}

test "a mode that only lies beneath others is no conflict" {
  report = report_of("""
    mode a
    mode common
    mode b over common
    bind a s1 enter b
    bind common s1 enter a
    """)
  expect report.lines() == ["The file has 0 conflicts."]
}
