# Reviews

## 2027-01-08, at 3952c2e, after `--spare`

No bug was found.

### What was tried

- 6,730 random files, with up to 6 modes and 18 bindings, against a separate model that presses
  keys on the old lookup. It compared `reference`, `conflicts` with and without spare chords, `how`
  and `what`, including their order, warnings, fewest chords and exit codes. All agreed, and so did
  both readers on four damaged copies of each file.
- Modes, commands and files named `help`, `run` or `7`, options in odd places, and bad chords,
  including color codes, bytes that aren't UTF-8, and 1,100 at once.
- Packing onto the source through links and `..`, reading from links and slow pipes, empty and
  endless input, CR LF, a byte-order mark, a full output, and a missing main.foreign.
- Five files of 4,096 bindings. Four had 32 layers, one of them with about 125,000 lines of
  `conflicts`, and the fifth was nearly all wildcards. The slowest run took 20 seconds. The files
  that README.md says take minutes weren't reproduced.

### For the owner to decide

1. **A wildcard binding on a spare chord is still listed, against the ticket's words.** This is the
   open question in NOTES.md. Pack this, and run `conflicts FILE --spare 7`:

       mode typing
       command backspace
       bind typing 78? run backspace

   The ticket says that a binding whose first chord matches a spare chord is no longer listed, which
   means 0 conflicts and exit 0. The program lists it for taking dots 7 8, and exits with 1, until
   `--spare 78` is added. README.md and rule 4 of NOTES.md side with the program. Following the
   ticket would let a `*` binding, which takes all typing, pass with `--spare 7`.
2. **A bad chord that looks like an option isn't named, and nor is any other.**
   `conflicts FILE --spare 99 --spare -s1` says that `--spare` needs a value, and `what FILE 99 -s1`
   says "unknown option -s". NOTES.md says that the error names every bad chord, but it's fair to
   read `-s1` as an option. Both exit with 2 and print no output. `--spare -7` is named rightly.

## 2027-01-08, at f022bbe, where the last review didn't look

No bug was found. The last review's two points are still open, and its random comparison wasn't
repeated.

### What was tried

- Packing onto a private file, a link, a dangling link, a hard link to the source, a folder and a
  named pipe, and piping `pack` into `conflicts`. Two `pack`s at once on one output, and 200 with a
  kill timed for 10 to 99 ms, always left a whole file. A 300 MB source was packed rightly, and a
  wrong one of 2.2 GB was refused, in twice its size of memory.
- Emptying the file during a report, suspending a run for 45 seconds, a reader that waits 70 seconds,
  closed standard streams, an empty environment, odd file names, and running it by a link or the PATH.
- Small files read by hand: a silent first mode, a typing mode over a silent one, modes that are only
  inherited, repeated bindings, no commands, and names that sound like the program's own words.
- Seven structured files of about 4,096 bindings, such as one layer copied 32 times, broad wildcards
  under repeated layers, and nothing but mode changes. The slowest run took 13 seconds, and `what`
  took 14 on 120,000 chords.

### For the owner to decide

README.md or NOTES.md allows each of these.

1. **An example in `conflicts` can lead into a trap, with no warning on its line.** Pack this:

       mode typing
       mode tables silent
       bind typing 78 enter tables

   Conflict 1 names the trap. Conflict 2 ends "In typing mode, pressing dots 7 8 will enter tables
   mode." Someone who skips to that line and tries the keys is stuck. `reference`, `how` and `what`
   warn just before such keys.
2. **A mode that's only inherited can fail the check for typing that nobody can do.** Pack this:

       mode typing
       mode keys
       mode review over keys silent
       command next-line
       bind typing s1 enter review
       bind review s2 enter typing
       bind keys 4 run next-line

   Dot 4 types in typing mode, and review mode is silent. But `conflicts` exits with 1, for taking
   dot 4 in keys mode, and doesn't say that you can't enter that mode. The cure is to declare it
   `silent`. Reaching for `--spare 4` would hide a real takeover of that chord too.
3. **The slow files are real, and even a mistyped name waits for them.** Take 4,096 four-chord
   bindings in which all but a few of the 36 keys, drawn at random, are wildcards. With 8 fixed keys
   and 32 layers, `conflicts` was silent for 110 seconds. With 7 and one mode, `what FILE 1` took 49
   seconds, and `how FILE run nosuch` took 30 to say that there's no such command. The machine was
   busy for the first two. Nobody is likely to write such a file, and similar ones of up to 2,000
   bindings took about a second.
