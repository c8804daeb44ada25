// The old C module in legacy/, which legacy.c connects to this port.
import ./chords { Chord }

pub data SourceError { line_number: Size, message: Text }
pub data Unreadable {}

// A packed file, as the old reader loaded it.
pub foreign type OldTable

// A binding's index in the file, and the name of the command that it ran or the mode that it
// entered.
pub data Firing { binding: Size, target: Text }

// What the old lookup did with one chord.
pub type Answer = ran(Firing) | entered(Firing) | waiting | typed | ignored

pub port Legacy {
  // Packs the source text that FORMAT.md describes.
  pack(source: [u8]) readonly -> List<u8> fails SourceError

  OldTable.load(packed: [u8]) readonly -> OldTable fails Unreadable

  // Presses each chord in turn, starting in `mode`, which has to be one of the file's.
  OldTable.replay(self, mode: Size, presses: [Chord]) readonly -> List<Answer>
}
