# chordbook

Chordbook explains the bindings of a braille keyboard in sentences that a screen reader can speak.
It tells you which keys run each command, and what is wrong with your bindings, such as a command
that no keys can run.

It replaces the reader of the old C module in legacy/. That module still writes the files, and its
lookup, in a sandbox, replays every key sequence before you are told of it.

## A first example

The keyboard has nine keys, which are dots 1 to 8 and space. A chord is one or more keys pressed
together. It's written with digits for the dots and `s` for space, so `s14` is space with dots 1
and 4.

The keyboard is always in one mode, which decides what each chord does. It starts in the first mode
of your file. A silent mode doesn't type text. A binding makes a chord, or a sequence of up to four,
run a command or enter a mode.

You write these in a text file, called the source. This one is examples/first.txt:

    mode typing
    mode review silent
    mode tables silent
    command backspace
    command next-line
    bind typing 7 run backspace
    bind typing s1235 enter review
    bind review 4 run next-line
    bind review s1356 enter typing
    bind review 2345 enter tables

Build the program with `stet build`, which needs a C compiler. That writes tmp/main, and also
tmp/main.foreign, which has to stay beside it. Then pack the source into the kind of file that the
keyboard uses. This prints nothing, and you can skip it for a file that's packed already.

    tmp/main pack examples/first.txt --out tmp/first.bkb

Ask for the reference, which has a line for each command and each mode:

    tmp/main reference tmp/first.bkb

It prints:

    The keyboard starts in typing mode. Each sequence starts there too, unless it is a way back.
    The file has 2 commands.
    To run backspace, press dot 7.
    To run next line, press space with dots 1 2 3 5 to enter review mode, then dot 4.
    The file has 3 modes.
    The typing mode types text. You start there.
    The review mode does not type text. To enter review mode, press space with dots 1 2 3 5. It has a way back. To enter typing mode, press space with dots 1 3 5 6.
    The tables mode does not type text. It has no way back. To enter tables mode, press space with dots 1 2 3 5 to enter review mode, then dots 2 3 4 5.

Then ask what is wrong:

    tmp/main conflicts tmp/first.bkb

It prints:

    The file has 2 conflicts.
    Conflict 1. The tables mode has no way back to typing mode. To enter tables mode, press space with dots 1 2 3 5 to enter review mode, then dots 2 3 4 5.
    Conflict 2. Binding 1, in typing mode, for backspace, takes over ordinary typing. It takes 1 chord in typing mode. In typing mode, pressing dot 7 will run backspace.

The tables mode is a trap, which means that you can enter it, but no keys lead back to the first
mode. Binding 1 takes over typing, because dot 7 would otherwise type text.

## Asking one question

`how` and `what` answer from your mode, which is the one after `--from`, or else the first. Write
names and chords as in the source, so a name has hyphens where you hear spaces.

`how` gives the keys to `run` one command, or to `enter` one mode:

    tmp/main how tmp/first.bkb run next-line

It prints:

    To run next line, press space with dots 1 2 3 5 to enter review mode, then dot 4.
    That leaves you in review mode. To enter typing mode, press space with dots 1 3 5 6.

`what` says what some chords do, which binding does it, and which other bindings lose to that one:

    tmp/main what tmp/first.bkb 4 2345 --from review

It prints:

    These keys leave you in tables mode, which has no way back to review mode.
    In review mode, pressing dot 4 will run next line. That is binding 3, in review mode.
    In review mode, pressing dots 2 3 4 5 will enter tables mode. That is binding 5, in review mode.

An answer first warns you if your mode is a trap, and then if its keys leave you with no way back to
your mode. If they end in another mode that has a way back, it gives that last, unless the keyboard
is still waiting for a chord.

## Spare chords

If you never type with a chord, tell `conflicts` that it's spare:

    tmp/main conflicts tmp/first.bkb --spare 7

It prints:

    The file has 1 conflict.
    Conflict 1. The tables mode has no way back to typing mode. To enter tables mode, press space with dots 1 2 3 5 to enter review mode, then dots 2 3 4 5.

A binding that takes only spare chords isn't listed as taking over typing. Give `--spare` once for
each whole chord, since sparing `7` and `8` doesn't spare `78`.

## Wildcards, layers and the other conflicts

A binding may have wildcards, which are keys that can be up or down. So `78?` matches both `7` and
`78`, and it takes over typing unless both are spare. The chords that you give to `what` and
`--spare` can't have wildcards.

A mode may lie over another, and then it inherits the bindings of the mode beneath. A mode that you
can't enter is called only inherited if it lies beneath one that you can. Otherwise it's unreachable.

When the same keys match several bindings, just one of them wins, and is said to fire. A binding is
hidden if no keys fire it in any mode. If it loses keys but isn't hidden, that's an overlap, which
doesn't count as a conflict. FORMAT.md says which binding wins, and describes both kinds of file.

`conflicts` lists traps, bindings that take over typing, commands that can't be used, unreachable
modes and hidden bindings, in that order. Then it lists overlaps. Many lines end with keys for you
to try, as an example. If those lead into a trap, a warning comes before them. examples/ has larger
sources, and some of their reports.

## Exit codes

- 0 means that all went well.
- 1 means that `conflicts` found a conflict, or that `how` found no keys.
- 2 means that the command line or the input file is wrong, or that main.foreign is missing.
- 3 means that the output couldn't be written.
- 4 means that the old module disagrees with this program, so nothing was listed.

## What's proved

These rules hold for any bindings that have been read, whenever the program gives an answer. They
take as given FORMAT.md's rules for which binding wins and which chords type. `fires` in
src/winners.stet states which binding wins, and src/truth.stet has the words of each line that the
proofs cover.

### The conflicts

There are five kinds of conflict. `conflicts` has a line for every conflict, calls nothing else a
conflict, and exits with 1 exactly if there is one.

1. The first kind is a trap.
2. The second is a binding that takes over typing. It can begin with a chord that isn't spare, and
   that would otherwise type in a mode that has the binding. Every mode counts, unless it's only
   inherited. Spare chords matter to no other kind.
3. The third is a command that can't be run, or can only be run in a trap. Its line rightly says
   whether it's trapped, hidden, bound only in unreachable modes, or not bound. For a hidden command,
   it also says whether it still has keys in a mode that you can't enter.
4. The fourth is an unreachable mode.
5. The fifth is a hidden binding.

A binding that isn't hidden is listed as an overlap if it loses keys in its own mode. It's also
listed for each higher mode where it loses more. That holds even if those keys are spare.

### The reference

- Every command has a line. It says "To run" if any keys run the command from the first mode, and it
  gives the same reasons as `conflicts`.
- Every mode has a line. It says truly whether you can enter the mode and, if so, whether it has a
  way back.

### The answers

- `how` says "You cannot", and exits with 1, exactly if no keys do it from your mode. It adds the
  reference's reason exactly if the command can't be run from the first mode either.
- `how` has two warnings, and gives each before its answer exactly when it's true. One is that your
  mode is a trap. The other is that every way to do what you asked leaves you with no way back to
  your mode.
- `what` warns you first if your mode is a trap. It also warns you first if its chords stop where
  there's no way back to your mode, even partway through a sequence. Finding where they stop is only
  replayed and tested. It's only tested that `what` gives no false warning, and that it prints the
  answer that it worked out.
- Without `--from`, `how` and `what` don't search the bindings before they refuse a name or a chord.

### The keys

These rules are proved of the keys that the program finds. Putting those keys into words, on the
right line, is only tested.

- The keys for a command, a way in or a way back work, and run no other command on their way.
- A command's keys leave you with no way back only if every way to run it does. For `how`, that
  means from your mode, and back to it.
- The example for a hidden binding or an overlap matches that binding, and fires another.
- An example in `conflicts` is given a warning exactly if it enters a trap, or starts a sequence
  that can only end by entering one. The warning names that trap or the sequence, and the first mode.
  Reusing an example on a later line is only tested.

### Crashes and time

Decoding a packed file never crashes, whatever its bytes are. The searches for keys, routes and
overlaps always come to an end, but no limit on their time is proved. Nothing is proved of the C code.

## What's checked on every run

- The old lookup replays each listed sequence, and has to give the expected answer to every chord.
  If it doesn't, nothing is listed.
- Each line of a report or an answer has only letters, digits, commas, periods and single spaces.
  The compiler checks that the program's own code has no other way to standard output.

## What's only tested

Each of the following has tests, but no proof.

- The rest of the program doesn't crash, and answers every good file and question.
- The old lookup follows FORMAT.md. Small generated files are tried on it with every combination of
  the keys that they name, and compared with the reports. Larger ones, with all nine keys and 32
  modes, are tried with a sample of keys.
- The new reader gives the bindings that were written, and takes the same files as the old one.
- The spoken words name the keys that were replayed, and a line has the sequence that belongs there,
  such as the way back and not the way in. Tests turn the words back into chords.
- Each line of `conflicts` has the warning that belongs to its keys, before them. Tests press those
  keys on the old lookup, with every way to go on.
- A sequence has the fewest chords, conflicts come once each and in order, and no overlap is made up.
- The rest of each line is right, such as which binding wins and why, how many chords a binding takes
  from typing, and the modes that are named in a reason.
- A question's names and chords are read rightly. `what` follows every chord, lists the bindings that
  lose, and says which chords are taken from typing.
- Spare chords are read rightly. They change neither the words nor the order of the overlaps and the
  other kinds of conflict.
- A packed file that's too large is refused without being read to its end.
- The command line is read rightly, the error messages and the other exit codes are right, and `pack`
  replaces its output whole or not at all.

## How long it takes

A report on a file with 32 modes and 4,096 bindings usually takes 1 to 25 seconds, and much of that
is in the old lookup. Thousands of four-chord bindings that are nearly all wildcards can take far
longer. The program then goes on in silence, so that its answer is always exact. `conflicts` took
two minutes on a random file of those, and hadn't finished after seven on one that was made to be
hard. Its warnings add to that if one binding into a trap hides thousands of sequences. They took 12
seconds on such a file.

`how` and `what` usually take about a second on a file of that size. They search all of its bindings
as `reference` does, so they took 20 seconds on a random one that was nearly all wildcards. A typo is
refused at once, unless you give `--from`. An answer is held whole before it's printed, in about
three times its size of memory.
