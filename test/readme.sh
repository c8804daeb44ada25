#!/bin/sh
# Runs the commands in README.md on the built program, $PROGRAM. That page's indented lines have to
# be the source, and then each command followed by its whole output.
set -eu
project=$(dirname "$0")/..

mkdir examples tmp
cp "$project/examples/first.txt" examples
sed -n 's/^    //p' "$project/README.md" > shown

cp examples/first.txt actual
sed -n 's|^tmp/main ||p' shown | while read -r words; do
  echo "tmp/main $words"
  "$PROGRAM" $words 2>&1 || test "$? ${words%% *}" = '1 conflicts'
done >> actual
diff shown actual
