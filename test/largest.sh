#!/bin/sh
# Runs the built program, $PROGRAM, on a file with every table full. Its 32 modes lie over one
# another, and each leads only to the next, so all but the first are traps. Every binding has four
# chords, and every name has 255 bytes.
set -eu

awk '
function name(prefix, number) { return sprintf("%s%0254d", prefix, number) }
function dots(number,  dot, text) {
  for (dot = 1; number > 0; dot++) {
    if (number % 2) text = text dot
    number = int(number / 2)
  }
  return text
}
BEGIN {
  print "mode", name("m", 0)
  for (i = 1; i < 32; i++) print "mode", name("m", i), "over", name("m", i - 1)
  for (i = 0; i < 4096; i++) print "command", name("c", i)
  for (i = 0; i < 31; i++) print "bind", name("m", i), "s8 1 2 3 enter", name("m", i + 1)
  for (i = 0; i < 4065; i++) {
    print "bind", name("m", i % 32), "s18?", dots(1 + i % 64), dots(1 + int(i / 64)), "*",
      "run", name("c", i)
  }
}' > largest.txt

"$PROGRAM" pack largest.txt --out largest.bkb
"$PROGRAM" reference largest.bkb > reference
test "$(grep -c 'To run c' reference)" = 4065
test "$(grep -c 'It has no binding' reference)" = 31

code=0
"$PROGRAM" conflicts largest.bkb > conflicts || code=$?
test "$code" = 1
test "$(grep -c 'mode has no way back to' conflicts)" = 31
test "$(grep -c '^Overlap .* These keys leave you in' conflicts)" = 30
test "$(grep -c 'has no way back to' conflicts)" = $((31 + 30))
test "$(grep -c 'is trapped in' conflicts)" = $((4065 - 128))
test "$(head -n 1 conflicts)" = 'The file has 3,999 conflicts.'

# Every binding begins with one of these, but none takes over typing, so nothing changes.
code=0
"$PROGRAM" conflicts largest.bkb --spare s8 --spare s1 --spare s18 > spared || code=$?
test "$code" = 1
cmp conflicts spared

# The last mode is 120 chords from the second.
second=$(printf 'm%0254d' 1)
"$PROGRAM" how largest.bkb run "$(printf 'c%0254d' 31)" --from "$second" > how
test "$(grep -c 'which has no way back' how)" = 2
test "$(grep -o ', then ' how | grep -c then)" = 123

"$PROGRAM" what largest.bkb $(yes 's8 1 2 3' | head -n 500) --from "$second" > what
test "$(grep -c 'which has no way back' what)" = 2
test "$(grep -c 'will enter m' what)" = 500
test "$(grep -c 'its mode lies above' what)" = $((30 * 31 / 2 + 470 * 30))

# No file can be larger than that one, so one that goes on and on is refused before its end.
code=0
{ cat largest.bkb; head -c 100000000 /dev/zero && touch read-to-the-end; } |
  "$PROGRAM" reference /dev/stdin 2> message || code=$?
test "$code" = 2
test "$(cat message)" = 'chordbook: at byte 1118249, there is more after the last binding.'
test ! -e read-to-the-end
