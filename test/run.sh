#!/bin/sh
# Runs the built program, $PROGRAM, in an empty folder.
set -eu

printf 'stack s 2\n0 s cut a.png\n5 end\n' > show.txt
"$PROGRAM" show.txt out | grep -q '1 cue in 0:05.00'
grep -q a.png out/loading.txt
"$PROGRAM" --help | grep -q usage
