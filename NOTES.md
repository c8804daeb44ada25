# Notes

## Open questions

- SPEC.md gives no file format and no old source, so both were made up here. A real file would
  need its own reader, and its own rule for which binding wins.
- "Layered modes" is taken to mean that a mode may lie over an earlier one, whose bindings it
  inherits. There is no stack of modes to push and pop.
- "A way back" is taken to mean a way to the first mode, where the keyboard starts, through any
  number of other modes.
- "Ordinary typing" is taken to mean space alone, or any of the eight dots without space, in a
  mode that types. A silent mode has no typing to take over.

## Rules that must always hold

1. If I press a sequence that is listed, the old module does exactly what the list says, and runs
   nothing else on the way.
2. If any keys can run a command, I am given some. Nothing that works is called hidden or
   unreachable.
3. If I can get into a mode and can't get back, I am told.
4. If a binding takes a chord that I would type with, I am told.
5. Everything makes sense read aloud, with no columns and no color.
6. The new reader takes the files that the old one takes, and refuses the rest.
