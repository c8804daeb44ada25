# Reviews

## 2027-01-08, at 3952c2e, after `--spare`

No bug was found.

### What was tried

- 6,730 random files, with up to 6 modes and 18 bindings, against a separate model that presses
  keys on the old lookup. It compared `reference`, `conflicts` with and without spare chords, `how`
  and `what`, including their order, warnings, fewest chords and exit codes. All agreed, and so did
  both readers on four damaged copies of each file.
- Modes, commands and files named `help`, `run` or `7`, options in odd places, and bad chords,
  including color codes, bytes that aren't UTF-8, and 1,100 at once.
- Packing onto the source through links and `..`, reading from links and slow pipes, empty and
  endless input, CR LF, a byte-order mark, a full output, and a missing main.foreign.
- Five files of 4,096 bindings. Four had 32 layers, one of them with about 125,000 lines of
  `conflicts`, and the fifth was nearly all wildcards. The slowest run took 20 seconds. The files
  that README.md says take minutes weren't reproduced.

### For the owner to decide

1. **A wildcard binding on a spare chord is still listed, against the ticket's words.** This is the
   open question in NOTES.md. Pack this, and run `conflicts FILE --spare 7`:

       mode typing
       command backspace
       bind typing 78? run backspace

   The ticket says that a binding whose first chord matches a spare chord is no longer listed, which
   means 0 conflicts and exit 0. The program lists it for taking dots 7 8, and exits with 1, until
   `--spare 78` is added. README.md and rule 4 of NOTES.md side with the program. Following the
   ticket would let a `*` binding, which takes all typing, pass with `--spare 7`.
2. **A bad chord that looks like an option isn't named, and nor is any other.**
   `conflicts FILE --spare 99 --spare -s1` says that `--spare` needs a value, and `what FILE 99 -s1`
   says "unknown option -s". NOTES.md says that the error names every bad chord, but it's fair to
   read `-s1` as an option. Both exit with 2 and print no output. `--spare -7` is named rightly.
