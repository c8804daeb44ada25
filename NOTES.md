# Notes

## Rules that must always hold

1. If I press keys from a report or an answer, in the mode that they start from, the old module does
   exactly what I was told, and nothing else.
2. If any keys can run a command, or do what I ask of `how` from my mode, I am given some. Nothing
   that works is called hidden, unreachable or impossible.
3. If I can get into a mode and can't get back, I am told.
4. A warning comes before the keys. If a report's keys lead into a trap, I hear so earlier on their
   line. If an answer's keys leave me unable to return to my mode, I hear so before any keys.
5. If a binding takes a chord that I would type with, in a mode that I can enter, I am told.
6. Everything makes sense read aloud, with no columns and no color.
7. The new reader takes the files that the old one takes, and refuses the rest.

## Other rules

These are the ones that SPEC.md, README.md and FORMAT.md don't give.

### Keys and words

- There is no stack of modes. A way back may pass through any number of modes, and leads to the
  first unless another is named.
- Keys that leave me a way back are preferred, and then the fewest chords, not counting the return.
  A tie goes to the sequence with fewer keys, among those that were found.
- A wildcard key is listed only if the binding wouldn't win without it.
- Bindings are numbered from 1 in the file's order.
- "Ordinary typing" is space alone, or any of the eight dots without space, in a mode that types.
- A command that can't be run is called hidden if a mode that I can enter has or inherits any of its
  bindings. Otherwise it's called unreachable, even if it has no binding.

### `conflicts`

- A binding that takes over typing is listed even if it's hidden. Its line leaves out any mode
  that's only inherited, and its example starts in the first mode that's left.
- A hidden binding or an overlap comes with one example, and the binding that wins there. Other
  bindings may take its other keys.
- A binding that a higher mode overrides is an overlap, even if every mode that I can enter
  overrides it. A command or a way back that's lost by it is still a conflict.
- An example's warning comes just before it, and is about the way back to the first mode, whatever
  mode the example starts in. Running a command inside a trap gets no warning, and nor does entering
  a mode that can't be entered from the first.
- A spare chord is spare in every mode. It may be repeated, or used by no binding.
- If only some of the chords that a binding takes are spare, its line counts just the others, and
  its example is one of those. The count and the numbers of the conflicts follow those that are left.

### `how` and `what`

- The way back at the end of an answer has the fewest chords.
- Asked for my own mode, `how` says that I'm already there.
- `what` has a line for each group of chords, which ends when a binding fires, it is typed or
  ignored, or the chords run out.
- A group takes over ordinary typing if its first chord would have typed but for a binding, even if
  the group fires nothing.
- After a binding fires, each other binding of that mode, or one beneath it, that matches the whole
  group or begins with it is said to lose, in the file's order.
- If `what` stops partway through a sequence, in my mode or one with a way back to it, and every way
  to go on enters a mode with none, its warning names "an unfinished sequence" in place of a mode.

### The command line

- An unknown name, a `--from` mode that can't be entered from the first, a bad chord or no chords is
  refused with no output, and so is a bad spare chord. The error names every such word.
- Where a chord belongs, a word that begins with one dash is a bad chord, even `-from`, except
  `-h`, which asks for help. A word with two dashes is an option, and a mistyped one is refused.
  If `-h` or an option follows `--spare`, that's refused for lacking a value.
- If `run` or `enter` is missing or mistyped, even as `-run` or `--run`, or isn't followed by exactly
  one name, `how` is refused with no output. The error is "after the file, how needs the word run
  and one command, or the word enter and one mode, with hyphens for any spaces in the name".

### Files

- A damaged file is refused whole, with the place of the first damage, counting bytes from 0.
- `pack` replaces its output all at once, and refuses to replace its source. It holds the whole
  source in memory, with no limit on its size.
