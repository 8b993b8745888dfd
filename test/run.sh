#!/bin/sh
# Runs the built program, $PROGRAM, on the demo, in an empty folder.
set -eu
demo=$(dirname "$0")/../demo

"$PROGRAM" "$demo/mill-valley.txt" "$demo/pictures" out > printed
diff - printed <<END
48 cues in 0:38.00, with 13 slides in 9 trays
cue track: 150 bytes, 3.9 a second
preview: 381 frames
END
grep -q '2  windows.png' out/loading.txt
test "$(ls out/frames | wc -l)" -eq 381

# With one projector fewer, the sails can't turn.
sed 's/^stack sails  3/stack sails  2/' "$demo/mill-valley.txt" > short.txt
code=0
"$PROGRAM" short.txt "$demo/pictures" other 2> message || code=$?
test "$code" -eq 1
grep -q "^slideshow: line 25: the cue at 0:16.90 doesn't fit on sails" message
test ! -e other

# The summary goes to a full disk.
code=0
"$PROGRAM" "$demo/mill-valley.txt" "$demo/pictures" out --no-frames > /dev/full 2> message || code=$?
test "$code" -eq 3

"$PROGRAM" --help | grep -q usage
