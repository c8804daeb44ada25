# chordbook

Reads a packed file of braille keyboard bindings, and explains it in text that can be spoken.
