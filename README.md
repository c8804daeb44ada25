# chordbook

Reads a packed file of braille keyboard bindings, and explains it in text that can be spoken. It
says how to run each command, and which commands are hidden, unreachable or trapped in a mode.

It replaces the reader of the old C module in legacy/. That module still writes the files, and its
lookup, in a sandbox, replays every key sequence before it is listed. FORMAT.md describes the files,
and which binding wins.

## Running it

Build it with `stet build`, which needs a C compiler. Keep tmp/main.foreign beside the program.

    tmp/main pack examples/desk.txt --out tmp/desk.bkb
    tmp/main reference tmp/desk.bkb
    tmp/main conflicts tmp/desk.bkb

`pack` runs the old writer on a text file. `reference` has a line for each command and mode, such as:

    To run next line, press space with dots 1 2 3 5 to enter review mode, then dot 4.

`conflicts` lists modes with no way back, bindings that take over typing, commands that can't be
used, modes that can't be reached and hidden bindings, in that order. Then it lists overlaps, where a
binding loses keys but isn't hidden. examples/ has the whole output of both.

It exits with 1 if `conflicts` found any, 2 for a bad command line or input file, 3 if the output
couldn't be written, and 4 if the old module disagrees with it.

## What's proved

These hold of the findings for any file, given FORMAT.md's rule for which binding wins, as `fires`
in src/winners.stet states it.

- If any keys run a command from the start, keys that run it are found. They end in a mode with no
  way back only if the command can't be run in a reachable mode that has one.
- A mode is found to be a trap exactly when you can get into it and no keys lead back. Every way in
  and way back that is found works.
- A binding is found to take over typing exactly when its first chord matches one that would
  otherwise type, in a mode that has the binding.

Reading the file, and putting the findings into sentences, are only tested.

## What's checked on every run

- The old lookup replays each listed sequence, and has to give the expected answer to every chord.
  If it doesn't, nothing is listed.
- Each line of a report has only letters, digits, commas, periods and single spaces.

## What's only tested

- That the old lookup follows that rule. Small generated files are tried on it with every
  combination of the keys that they name, and compared with the findings.
- That a sequence has the fewest chords, the reason given for a command that can't be run, and the
  list of hidden bindings and overlaps.
- That the spoken words name the keys that were replayed. Tests turn them back into chords.
- That the new reader and the old one take the same files.

A file with 32 modes and 4,096 bindings usually takes 1 to 25 seconds, and much of that is in the
old lookup. One that was made to be hard, nearly all wildcards, took about a minute.
