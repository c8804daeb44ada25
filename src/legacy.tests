// These tests call the real C code.
import ./sources { old_table_of }

test "the writer lays out a file as FORMAT.md says" {
  source = """
    mode a  # The start.

    mode b-2 over a silent\r
    command go
    bind a s14 enter b-2
    bind b-2 18? s* run go
    """
  expect Legacy.pack(source) == concat([
    "BKB1",
    [2, 1, 0, 2, 0],
    [0, 1],
    "a",
    [0x81, 3],
    "b-2",
    [2],
    "go",
    [0x80, 1, 0, 0x09, 0x01, 0x00],
    [0x21, 0, 0, 0x01, 0x00, 0x01, 0x00, 0xff, 0x01],
  ])
}

test "the writer names the line that's wrong" {
  (line, complaint) = each(
    ("press 1", "starts with"),
    ("mode", "takes a name"),
    ("mode b over", "takes a name"),
    ("mode b over b", "mode has not been"),
    ("mode a", "already"),
    ("mode B", "lower-case"),
    ("command", "one name"),
    ("command go", "already"),
    ("command a--b", "hyphens"),
    ("command -a", "hyphens"),
    ("command a-", "hyphens"),
    ("command a\0b", "zero byte"),
    ("bind a run go", "1 to 4"),
    ("bind a 1 2 3 4 5 run go", "1 to 4"),
    ("bind a 1 2 3 4 run go and more", "1 to 4"),
    ("bind a 1 start go", "run or enter"),
    ("bind b 1 run go", "mode has not been"),
    ("bind a 1 run stop", "command has not been"),
    ("bind a 1 enter go", "mode has not been"),
    ("bind a 9 run go", "each key"),
    ("bind a 11? run go", "each key"),
    ("bind a *1 run go", "each key"),
    ("bind a ? run go", "each key"),
  )
  _ = Legacy.pack("mode a\ncommand go\n{line}\n") catch e {
    expect e.line_number == 3 and e.message.contains(complaint)
    return
  }

  panic("the line was accepted")
}

test "the writer needs a mode" {
  expect Legacy.pack(each("", "command go\n")) fails SourceError { line_number: 1, .. }
}

test "the writer stops where the old tables are full" {
  modes = List.filled_by(33, i => "mode m{i}\n").join("")
  commands = List.filled_by(4097, i => "command c{i}\n").join("")
  bindings = "bind a 1 enter a\n".repeat(4097)
  name = "a".repeat(255)
  expect Legacy.pack(modes) fails SourceError { line_number: 33, .. }
  expect Legacy.pack("mode a\n{commands}") fails SourceError { line_number: 4098, .. }
  expect Legacy.pack("mode a\n{bindings}") fails SourceError { line_number: 4098, .. }
  expect Legacy.pack("mode {name}\nmode {name}a") fails SourceError { line_number: 2, .. }
}

const layered = """
  mode base
  mode top over base silent
  command a
  command b
  bind base s1 enter top
  bind base s27? run a
  bind base s27 run b
  bind base s3 1 run a
  bind top s2 run b
  bind top s1 1 run b
  """

fn replay(presses: [Chord]) -> List<Answer> { old_table_of(layered).replay(0, presses) }

fn ran(binding: Size, target: Str) -> Answer { :ran(Firing { binding, target }) }

const entered_top = Answer.entered(Firing { binding: 0, target: "top" })

test "an unbound chord types, unless it mixes space with dots or the mode is silent" {
  expect replay([0x001, 0x0ff, 0x100, 0x108]) == [:typed, :typed, :typed, :ignored]
  expect replay([0x101, 0x001]) == [entered_top, :ignored]
}

test "a wildcard may be up or down, and the earlier binding wins" {
  expect replay([0x102, 0x142, 0x182]) == [ran(1, "a"), ran(1, "a"), :ignored]
}

test "a sequence waits, and a wrong chord drops all of it" {
  expect replay([0x104, 0x001]) == [:waiting, ran(3, "a")]
  expect replay([0x104, 0x002, 0x001]) == [:waiting, :ignored, :typed]
}

test "a higher mode wins, unless its binding is longer" {
  expect replay([0x101, 0x102, 0x142]) == [entered_top, ran(4, "b"), ran(1, "a")]
  expect replay([0x101, 0x101, 0x001]) == [entered_top, entered_top, :ignored]
}

test "the old reader refuses a file that's cut short or too long" {
  packed = Legacy.pack(layered)
  for size in 0..packed.size { expect OldTable.load(packed[..size]) fails Unreadable {} }
  expect OldTable.load(packed + [0]) fails Unreadable {}
}
