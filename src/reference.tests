import ./legacy { Legacy }
import ./worlds { follow, keymap_of, random_source }

fn reference_of(source: Str) -> List<Line> {
  reference(keymap_of(source), OldTable.load(Legacy.pack(source)))
}

test "a file may have nothing but a mode" {
  expect reference_of("mode a silent")[1..] == [
    "The file has 0 commands.",
    "The file has 1 mode.",
    "The a mode does not type text. You start there.",
  ]
}

test "a listener who presses what's spoken gets what's promised" (seed: u64) {
  source = random_source(seed)
  old_table = OldTable.load(Legacy.pack(source))
  for line in reference_of(source) {
    var mode = 0
    for sentence in line.trim_suffix(".").split_text(". ") {
      if sentence == "It has a way back" { mode = Int(line["The m".size] - '0') }
      (goal, some(keys)) = sentence.cut_text(", press ") else continue
      follow(old_table, mode, keys, goal.trim_prefix("To "))
    }
  }
}
