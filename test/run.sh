#!/bin/sh
# Runs the built program, $PROGRAM, on the sample meet. It starts in an empty folder.
set -eu
sample="$(dirname "$0")/../sample"

"$PROGRAM" "$sample/entries.csv" "$sample/finish.txt" --tie-break next-runner > out
diff "$sample/results.txt" out

echo 999 > unknown
code=0
"$PROGRAM" "$sample/entries.csv" unknown > out 2> err || code=$?
test "$code" = 1
test ! -s out
grep -qF "unknown:1: bib 999 isn't entered" err
