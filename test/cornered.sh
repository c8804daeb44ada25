#!/bin/sh
# Runs the built program, $PROGRAM, on a file in which one catch-all for a trap hides 4,095 other
# bindings, so that every example in `conflicts` needs a warning.
set -eu

{
  printf 'mode a\nmode trap\nbind a * * enter trap\n'
  yes 'bind a 1 2 3 enter a' | head -n 4095
} > cornered.txt
"$PROGRAM" pack cornered.txt --out cornered.bkb
code=0
"$PROGRAM" conflicts cornered.bkb > cornered || code=$?
test "$code" = 1
test "$(grep -c 'leave you in an unfinished sequence' cornered)" = 4096
test "$(grep -c 'leave you in trap mode' cornered)" = 4095
