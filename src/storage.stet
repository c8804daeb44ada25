// Loads a packed file from the disk, or makes one there.
import io
import ./failures { Failure }
import ./keymap { Keymap }
import ./legacy { Legacy, OldTable }
import ./reader

// One byte more than a file can hold is enough for the reader to find the first damage.
fn read_packed(path: Path) -> List<u8> {
  var input = io.reader(path)
  _ = input.fill(reader.max_size + 1)
  input.buffered().first_items(reader.max_size + 1)
}

// Both readers get the same bytes, so that the old lookup can replay what this program finds.
pub fn load(path: Path) -> (Keymap, OldTable) {
  packed = read_packed(path) catch e { fail Failure.bad_input("{e}") }
  map = reader.read_keymap(packed) catch e {
    fail Failure.bad_input("at byte {e.offset}, {e.problem.message}")
  }

  old_table = OldTable.load(packed) catch legacy.Unreadable(_) { fail Failure.disagreement }
  (map, old_table)
}

pub fn pack(source: Path, out: Path) {
  // The input is blamed only if it can't be read, can't be packed or would be lost.
  claim if fails :bad_input(_) {
    io.read failed _ or Legacy.pack failed _ or io.is_same_file returned true
  }

  text = io.read(source) catch e { fail Failure.bad_input("{e}") }
  is_source = io.is_same_file(source, out) catch e { fail Failure.lost_output("{e}") }
  if is_source {
    fail Failure.bad_input("the packed file would replace its source")
  }

  packed = Legacy.pack(text) catch e {
    fail Failure.bad_input("on line {e.line_number}, {e.message}")
  }

  io.save(out, packed) catch e { fail Failure.lost_output("{e}") }
}
