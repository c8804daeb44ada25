# Notes

## Open questions

None.

## Rules that must always hold

1. If I press a sequence that is listed, the old module does exactly what the list says, and runs
   nothing else on the way.
2. If any keys can run a command, I am given some. Nothing that works is called hidden or
   unreachable.
3. If I can get into a mode and can't get back, I am told.
4. If a binding takes a chord that I would type with, in a mode that I can enter, I am told.
5. Everything makes sense read aloud, with no columns and no color.
6. The new reader takes the files that the old one takes, and refuses the rest.
7. From my mode, every key sequence in an answer of `how` or `what` does in the old module exactly
   what the answer says, and nothing else.
8. `how` says that I cannot only if no keys do it from my mode.
9. If an answer's keys leave me unable to return to my mode, I hear so before I hear any keys.
10. If keys listed in `conflicts` would lead me into a trap, I hear so earlier on that line.

## Other rules

- The files, and the rule for which binding wins, are those of FORMAT.md.
- A mode may lie over an earlier one, whose bindings it inherits. There is no stack of modes.
- "A way back" leads to the first mode, unless another is named, through any number of other modes.
  A trap is a mode that can be entered and has no way back to the first.
- "Ordinary typing" is space alone, or any of the eight dots without space, in a mode that types. A
  silent mode has no typing to take over.
- A command's sequence in `reference` starts in the first mode. It stays out of traps if it can, and
  then has the fewest chords. A tie goes to the one with fewer keys, among those that were found.
- A wildcard key is listed only if the binding wouldn't win without it.
- A trap's warning is spoken before the keys that lead into it.
- If the example of a takeover, a hidden binding or an overlap enters a trap, "These keys leave you
  in tables mode, which has no way back to typing mode." comes just before it, on the same line. The
  mode named last is always the first, whatever mode the example starts in. If it starts a sequence,
  and every way to go on enters a trap, the warning names "an unfinished sequence" instead.
- No other example gets a warning. So there's none for one that only runs a command inside a trap,
  or that leads to a mode that can't be entered from the first.
- A command with no binding is called unreachable.
- A command that can't be run is called hidden if a reachable mode has or inherits any of its
  bindings, even if its others are in modes that can't be reached.
- A mode that can't be entered is no conflict if it lies beneath one that can, and has no typing to
  take over. It's left out of a takeover's modes, the example starts in the first that's left, and
  the takeover is dropped if none is.
- A binding that takes over typing is reported even if it's hidden, or only takes typing in a mode
  that `conflicts` calls unreachable.
- A hidden binding or an overlap comes with one example, and the binding that wins there. Other
  bindings may take its other keys.
- A binding that a higher mode overrides is an overlap, even if every mode that can be entered
  overrides it. A command or a way back that's lost by it is still a conflict. Overlaps don't change
  the exit code.
- On a file that takes minutes, the program goes on in silence, so that its answer is always exact.
- Bindings are numbered from 1 in the file's order, and a hyphen in a name is spoken as a space.
- A damaged file is refused whole, with the place of the first damage, counting bytes from 0.
- `pack` replaces its output all at once, and refuses to replace its source. It holds the whole
  source in memory, with no limit on its size.

### Spare chords

- Each `--spare` of `conflicts` names one whole chord that I never type with, in any mode. It's
  written, and a bad one is refused, as for `what`. It may be repeated, or used by no binding.
- If `--spare` is followed by `-h` or a word with two dashes, it's refused for lacking a value.
- A binding isn't listed as taking over typing if every typing chord that its first chord matches is
  spare. If only some are, its line counts just the others, and its example is one of those.
- So one spare chord doesn't excuse a wildcard. With `--spare 7`, the binding `78?` is still listed
  for dots 7 8, and `*` for all other typing.
- Spare chords change no overlap, and no other kind of conflict except in its number. The count, the
  numbers and the exit code follow the conflicts that are left.

### `how` and `what`

- My mode is the one after `--from`, or else the first. Names and chords are written as in the
  source, without wildcards.
- An unknown name, a `--from` mode that can't be entered from the first, a bad chord or no chords is
  refused with exit code 2 and no output. The error names every such word. Without `--from`, it
  comes at once, however long the file would take to search.
- Where a chord belongs, a word that begins with one dash is a bad chord, even `-from`, except
  `-h`, which asks for help. A word with two dashes is an option, and a mistyped one is refused.
- If `run` or `enter` is missing or mistyped, or isn't followed by exactly one name, `how` exits with
  2 and no output. The error is "after the file, how needs the word run and one command, or the word
  enter and one mode, with hyphens for any spaces in the name". That includes `-run` and `--run`.
- An answer first says if my mode is a trap, and then if its keys leave me with no way back to my
  mode. If they end in another mode that has one, its last line gives the fewest chords from there
  to mine, unless the keyboard is still waiting for a chord.
- If `what` stops partway through a sequence, in my mode or one with a way back to it, and every way
  to go on enters a mode with none, its warning is "These keys leave you in an unfinished sequence,
  which has no way back to editor mode.", with the name of my mode.
- `how` prefers keys that end in my mode or where I can return to it, and then the fewest chords,
  not counting the return. Ties and wildcards are as in `reference`.
- If no keys do it, `how` says so and exits with 1. It adds the reference's line for a command that
  can't be run from the first mode either. Asked for my own mode, it says that I'm already there.
- `what` has a line for each group of chords, which ends when a binding fires, it is typed or
  ignored, or the chords run out. The line names any binding that fired.
- A group takes over ordinary typing if its first chord would have typed but for a binding, even if
  the group fires nothing.
- After a binding fires, each other binding of that mode, or one beneath it, that matches the whole
  group or begins with it is said to lose, in the file's order.
