#!/bin/sh
# Runs the built program, $PROGRAM, on the examples.
set -eu
examples=$(dirname "$0")/../examples

"$PROGRAM" pack "$examples/desk.txt" --out desk.bkb
"$PROGRAM" reference desk.bkb > out
diff "$examples/desk.reference" out

code=0
"$PROGRAM" conflicts desk.bkb > out || code=$?
test "$code" = 1
diff "$examples/desk.conflicts" out

# The limits let it read its file even when options come first.
"$PROGRAM" pack "$examples/usual.txt" --out usual.bkb
"$PROGRAM" conflicts --spare 7 usual.bkb --spare 8 > out
test "$(cat out)" = 'The file has 0 conflicts.'
