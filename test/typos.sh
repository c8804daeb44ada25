#!/bin/sh
# Runs the built program, $PROGRAM, with typos, on a file that takes 20 seconds or more to search.
# Its 4,096 bindings each have four chords, with seven keys fixed at random and the rest wildcards.
set -eu

awk '
BEGIN {
  srand(1)
  print "mode a\ncommand x"
  for (i = 0; i < 4096; i++) {
    split("", is_down)
    for (count = 0; count < 7; count++) {
      do bit = int(rand() * 36); while (bit in is_down)
      is_down[bit] = rand() < 0.5
    }

    chords = ""
    for (bit = 0; bit < 36; bit++) {
      key = substr("12345678s", bit % 9 + 1, 1)
      if (bit % 9 == 0) chords = chords " "
      if (!(bit in is_down)) chords = chords key "?"
      else if (is_down[bit]) chords = chords key
    }
    print "bind a" chords, "run x"
  }
}' > slow.txt
"$PROGRAM" pack slow.txt --out slow.bkb

refuses() {
  message=$1
  shift
  code=0
  timeout 10 "$PROGRAM" "$@" > out 2> error || code=$?
  test "$code" = 2
  test ! -s out
  test "$(cat error)" = "chordbook: $message."
}

refuses 'the file has no command "nosuch"' how slow.bkb run nosuch
refuses 'the file has no mode "nosuch"' how slow.bkb enter nosuch
refuses '"99" is not a chord such as 14 or s14' what slow.bkb 99
refuses 'at least one chord is needed' what slow.bkb
