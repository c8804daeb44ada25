#!/bin/sh
# Runs the built program, $PROGRAM, on the example.
set -eu
examples=$(dirname "$0")/../examples

"$PROGRAM" pack "$examples/desk.txt" --out desk.bkb
"$PROGRAM" reference desk.bkb > out
diff "$examples/desk.reference" out

code=0
"$PROGRAM" conflicts desk.bkb > out || code=$?
test "$code" = 1
diff "$examples/desk.conflicts" out
