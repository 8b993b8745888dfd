#!/bin/sh
# Runs the built program, $PROGRAM, in an empty folder.
set -eu

printf 'stack s 2\n0 s cut rgb8.png\n5 end\n' > show.txt
"$PROGRAM" show.txt "$(dirname "$0")/png" out | grep -q '1 cue in 0:05.00'
grep -q rgb8.png out/loading.txt
test -s out/frames/00000500.png
"$PROGRAM" --help | grep -q usage
