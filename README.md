# chordbook

Reads a packed file of braille keyboard bindings, and explains it in text that can be spoken. It
says how to run each command, and which commands are hidden, unreachable or trapped in a mode. It
also answers one question at a time, from the mode that you're in.

It replaces the reader of the old C module in legacy/. That module still writes the files, and its
lookup, in a sandbox, replays every key sequence before it is listed. FORMAT.md describes the files,
and which binding wins.

## Running it

Build it with `stet build`, which needs a C compiler. Keep tmp/main.foreign beside the program.

    tmp/main pack examples/desk.txt --out tmp/desk.bkb
    tmp/main reference tmp/desk.bkb
    tmp/main conflicts tmp/desk.bkb

`pack` runs the old writer on a text file. `reference` has a line for each command and mode, such as:

    To run next line, press space with dots 1 2 3 5 to enter review mode, then dot 4.

`conflicts` lists modes with no way back, bindings that take over typing, commands that can't be
used, modes that can't be reached and hidden bindings, in that order. Then it lists overlaps, where a
binding loses keys but isn't hidden. If a line's keys lead into a trap, it warns you before them.
examples/ has the whole output of both.

If you never type with a chord, such as dot 7 for backspace, tell `conflicts` that it's spare:

    tmp/main pack examples/usual.txt --out tmp/usual.bkb
    tmp/main conflicts tmp/usual.bkb --spare 7 --spare 8

Each `--spare` names one whole chord, so those two don't spare `78`. A binding that takes only spare
chords isn't listed as taking over typing. If its wildcards take other typing too, it's still listed
for that.

`how` gives the keys for one command or mode. `what` says what some chords do, which binding does
it, and which others lose. Write names and chords as in the source, without wildcards. Both start in
the mode after `--from`, or else in the first. A name has hyphens where you hear spaces.

    tmp/main pack examples/keys.txt --out tmp/keys.bkb
    tmp/main how tmp/keys.bkb run next-line --from editor
    tmp/main how tmp/keys.bkb enter tables
    tmp/main what tmp/keys.bkb 78 s23457 s1235 --from editor

An answer first warns you if your mode is a trap, or if its keys leave you with no way back to your
mode. If they end in another mode that has a way back, it gives that last, unless the keyboard is
still waiting for a chord.

It exits with 1 if `conflicts` found any or `how` found no keys, 2 for a bad command line or input
file, 3 if the output couldn't be written, and 4 if the old module disagrees with it. It also exits
with 2 if main.foreign is missing.

## What's proved

These rules hold for any bindings that have been read, whenever the program gives an answer. They
take as given FORMAT.md's rules for which binding wins and which chords type. A trap is a mode that
you can enter, from which no keys lead back to the first mode.

- `conflicts` has a line for each of the following, calls nothing else a conflict, and exits with 1
  exactly if there is one. Spare chords matter only to the second.
  - A trap.
  - A binding that takes over typing: it can begin with a chord that isn't spare, and that would
    otherwise type in a mode that has the binding. Every mode that you can enter counts, and so does
    an unreachable one. A mode that you can't enter, but that lies beneath one that you can, doesn't.
  - A command that can't be run, or only in a trap. The line gives the right reason: it's trapped,
    hidden, bound only in unreachable modes, or not bound. A hidden command's line says whether it
    still has keys in a mode that you can't enter.
  - An unreachable mode, which you can't enter and which lies beneath none that you can.
  - A hidden binding, which no keys fire in any mode.
- A binding that isn't hidden is listed as an overlap if it loses keys in its own mode. It's also
  listed for each higher mode where it loses more. That holds even if those keys are spare.
- `reference` has a line for every command. It says "To run" if any keys run it from the first mode,
  and gives the same reasons as `conflicts`. Every mode's line says truly whether you can enter it
  and, if so, whether it has a way back.
- `how` says "You cannot", and exits with 1, exactly if no keys do it from your mode. It adds the
  reference's reason exactly if the command can't be run from the first mode either.
- `how` gives two warnings before its answer, each exactly when it's true. One is that your mode is
  a trap. The other is that every way to do what you asked leaves you with no way back to your mode.
- `what` warns you first if your mode is a trap, or if its chords stop where there's no way back to
  your mode, even partway through a sequence. Finding where they stop is only replayed and tested.
  That it gives no false warning, and prints the answer that it worked out, is only tested.
- Without `--from`, `how` and `what` don't search the bindings before they refuse a name or a chord.

The next rules are proved of the keys that the program finds. Putting those keys into words, on the
right line, is only tested.

- The keys for a command, a way in or a way back work, and run no other command on their way.
- A command's keys leave you with no way back only if every way to run it does. For `how`, that
  means from your mode, and back to it.
- The example for a hidden binding or an overlap matches that binding, and fires another.
- An example in `conflicts` is given a warning exactly if it enters a trap, or starts a sequence
  that can only end by entering one. The warning names that trap or the sequence, and the first mode.

Decoding a packed file never crashes, whatever its bytes are. That the rest of the program doesn't
crash, and answers every good file and question, is only tested. The searches for keys, routes and
overlaps always come to an end, but no limit on their time is proved. Nothing is proved of the C code.

`fires` in src/winners.stet states which binding wins, and src/truth.stet has the words of each line
that the proofs cover.

## What's checked on every run

- The old lookup replays each listed sequence, and has to give the expected answer to every chord.
  If it doesn't, nothing is listed.
- Each line of a report or an answer has only letters, digits, commas, periods and single spaces.
  The compiler checks that the program's own code has no other way to standard output.

## What's only tested

- That the old lookup follows FORMAT.md. Small generated files are tried on it with every
  combination of the keys that they name, and compared with the reports. Larger ones, with all nine
  keys and 32 modes, are tried with a sample of keys.
- That the new reader gives the bindings that were written, and takes the same files as the old one.
- That the spoken words name the keys that were replayed, and that a line has the sequence that
  belongs there, such as the way back and not the way in. Tests turn the words back into chords.
- That each line of `conflicts` has the warning that belongs to its keys, before them. Tests press
  those keys on the old lookup, with every way to go on.
- That a sequence has the fewest chords, that conflicts come once each and in order, and that no
  overlap is made up.
- The rest of each line, such as which binding wins and why, how many chords a binding takes from
  typing, and the modes that are named in a reason.
- That a question's names and chords are read rightly, and that `what` follows every chord, lists
  the bindings that lose, and says which groups take over typing.
- That spare chords are read rightly, and change neither the words nor the order of the overlaps and
  the other kinds of conflict.
- That a packed file that's too large is refused without being read to its end.
- The command line, error messages, the other exit codes, and that `pack` is all or nothing.

A file with 32 modes and 4,096 bindings usually takes 1 to 25 seconds, and much of that is in the
old lookup. Thousands of four-chord bindings that are nearly all wildcards can take far longer, and
nothing is printed meanwhile. `conflicts` took two minutes on a random file of those, and hadn't
finished after seven on one that was made to be hard. Its warnings add to that if a catch-all for a
trap hides thousands of sequences. They took 12 seconds on such a file.

`how` and `what` usually take about a second on a file of that size. They search all of its bindings
as `reference` does, so they took 20 seconds on a random one that was nearly all wildcards. A typo is
refused at once, unless you give `--from`. An answer is held whole before it's printed, in about
three times its size of memory.
