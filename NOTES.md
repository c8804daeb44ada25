# Notes

## Open questions

- SPEC.md gives no file format and no old source, so both were made up here. A real file would
  need its own reader, and its own rule for which binding wins.
- "Layered modes" is taken to mean that a mode may lie over an earlier one, whose bindings it
  inherits. There is no stack of modes to push and pop.
- "A way back" is taken to mean a way to the first mode, where the keyboard starts, through any
  number of other modes.
- "Ordinary typing" is taken to mean space alone, or any of the eight dots without space, in a
  mode that types. A silent mode has no typing to take over.
- Should a binding be a conflict if every mode that you can enter overrides it? It's taken to be an
  overlap, since it would fire in its own mode. A command or a way back that's lost by it is still
  a conflict.
- Should an example in `conflicts` repeat the warning when its keys lead into a trap? It doesn't,
  since traps are at the top of that list, but someone who skips ahead won't hear it.
- Should a report give up, or say that it's still working, on a file that takes minutes? It goes on
  in silence, so that its answer is always exact. README.md has the times.

## Rules that must always hold

1. If I press a sequence that is listed, the old module does exactly what the list says, and runs
   nothing else on the way.
2. If any keys can run a command, I am given some. Nothing that works is called hidden or
   unreachable.
3. If I can get into a mode and can't get back, I am told.
4. If a binding takes a chord that I would type with, I am told.
5. Everything makes sense read aloud, with no columns and no color.
6. The new reader takes the files that the old one takes, and refuses the rest.

## Other rules

- A command's sequence starts in the first mode. It stays out of traps if it can, and then has the
  fewest chords. A tie goes to the one with fewer keys, among those that were found.
- A wildcard key is listed only if the binding wouldn't win without it.
- A trap's warning is spoken before the keys that lead into it.
- A command with no binding is called unreachable.
- A command that can't be run is called hidden if a reachable mode has or inherits any of its
  bindings, even if its others are in modes that can't be reached.
- A mode that can't be entered is no conflict if it lies beneath one that can.
- A binding that takes over typing is reported even if it's hidden, or its mode can't be reached.
- A hidden binding or an overlap comes with one example, and the binding that wins there. Other
  bindings may take its other keys.
- A binding that a higher mode overrides is an overlap. Overlaps don't change the exit code.
- Bindings are numbered from 1 in the file's order, and a hyphen in a name is spoken as a space.
- A damaged file is refused whole, with the place of the first damage, counting bytes from 0.
- `pack` replaces its output all at once, and refuses to replace its source. It holds the whole
  source in memory, with no limit on its size.
