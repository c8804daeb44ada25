// The help, in sentences, since the help that std/cli writes has columns.
import ./speech { Line }

pub const help: List<Line> = [
  "Chordbook explains a packed file of braille keyboard bindings.",
  "For the keys of every command and mode, run chordbook reference, followed by the file.",
  "For what is wrong with the bindings, run chordbook conflicts, followed by the file.",
  "To tell conflicts that you never type with a chord, add dash dash spare, and that chord, written as in the source. Do that for each such chord.",
  "For the keys of one command, run chordbook how, the file, the word run, and the command.",
  "For the keys of one mode, run chordbook how, the file, the word enter, and the mode.",
  "For what some keys do, run chordbook what, the file, and their chords, written as in the source.",
  "To ask how or what from a mode other than the first, add dash dash from, and that mode.",
  "To make a packed file, run chordbook pack, the source, dash dash out, and the new file.",
]
