# Binding files

The keyboard has nine keys: dots 1 to 8, and space. A chord is one or more keys pressed together.
A binding belongs to a mode, is a sequence of one to four chords, and either runs a command or
enters a mode.

## The source

The old writer packs a text file. Each line declares one thing, and a number sign starts a comment.
A name has to be declared before it is used.

- `mode NAME` declares a mode. The keyboard starts in the first one. Add `over OTHER` to inherit
  another mode's bindings, and then `silent` if the mode doesn't type.
- `command NAME` declares a command.
- `bind MODE CHORDS run COMMAND` and `bind MODE CHORDS enter MODE` declare bindings, with spaces
  between the chords.

A chord lists its keys, as digits and `s` for space, so `s14` is space with dots 1 and 4. A question
mark makes the key before it a wildcard, which may be up or down, as in `s147?`. A star at the end
makes all the other keys wildcards, as in `s*`.

A name is words of lower-case ASCII letters and digits, joined by single hyphens, in at most 255
bytes. No two modes have the same name, and no two commands do.

## The packed file

Numbers have their lowest byte first, and bit 0 is the lowest. Bits that aren't mentioned are zero.
Modes and commands are numbered from 0. The file has these parts, and nothing after them.

1. The four bytes `BKB1`.
2. The number of modes, from 1 to 32, in one byte. Then the number of commands and the number of
   bindings, each at most 4096, in two bytes each. Those are the sizes of the old module's tables.
3. Each mode, as a byte and a name. Bit 7 is set if the mode is silent. Bits 0 to 6 are zero, or one
   more than the number of the earlier mode that it lies over. A name is a byte for its size, and
   then its text.
4. Each command, as a name.
5. Each binding. In its first byte, bits 0 to 4 are its mode, bits 5 and 6 are one less than its
   number of chords, and bit 7 is set if it enters a mode. Two bytes give the command that it runs
   or the mode that it enters. Then each chord has three bytes. Bits 0 to 8 are the keys that have
   to be down, dots 1 to 8 and then space, and bits 9 to 17 are the wildcards. No key is both, and
   at least one is either.

## The lookup

A mode has its own bindings, and those of every mode beneath it. After each chord, the old lookup
compares them with the chords pressed so far.

1. If a binding is complete, it fires. If several are, the one in the highest mode wins, and then
   the earliest in the file. There is no timer, so a short binding beats a longer one in any mode.
2. Otherwise, if a binding has begun, the lookup waits for another chord.
3. Otherwise, a single chord is typed if the current mode isn't silent, and the chord is space alone
   or dots without space.
4. Otherwise, all the chords so far are ignored.
