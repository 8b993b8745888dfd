#!/bin/sh
# Runs the built program, $PROGRAM, on the demo, in an empty folder.
set -eu
demo=$(dirname "$0")/../demo

"$PROGRAM" "$demo/mill-valley.txt" "$demo/pictures" out > printed
diff - printed <<END
48 cues in 0:38.00, with 13 slides in 9 trays
cue track: 150 bytes, 3.9 a second
preview: 381 frames
END
grep -q '2  windows.png' out/loading.txt
test "$(ls out/frames | wc -l)" -eq 381

# A close look is added to a coarse preview.
"$PROGRAM" "$demo/mill-valley.txt" "$demo/pictures" pieces --every 1 > printed
test "$(tail -n 1 printed)" = 'preview: 39 frames'
"$PROGRAM" "$demo/mill-valley.txt" "$demo/pictures" pieces \
  --keep-frames --from 17.7 --to 18.3 --every 0.01 > printed
test "$(tail -n 1 printed)" = 'preview: 61 frames, and 38 kept'
test "$(ls -A pieces/frames | wc -l)" -eq 99
for file in cues.bin loading.txt frames/00001700.png frames/00001810.png; do
  cmp "out/$file" "pieces/$file"
done

# With one projector fewer, the sails can't turn.
sed 's/^stack sails  3/stack sails  2/' "$demo/mill-valley.txt" > short.txt
code=0
"$PROGRAM" short.txt "$demo/pictures" other 2> message || code=$?
test "$code" -eq 1
grep -q "^slideshow: line 25: the cue at 0:16.90 doesn't fit on sails" message
test ! -e other

# The demo can loop, but not as soon as it ends.
sed 's/^0:38 *end/0:38 loop/' "$demo/mill-valley.txt" > hasty.txt
code=0
"$PROGRAM" hasty.txt "$demo/pictures" other 2> message || code=$?
test "$code" -eq 1
diff - message <<END
slideshow: line 38: the loop at 0:38.00 doesn't fit on east: projector 5 can't start again until 0:38.75
END
test ! -e other

sed 's/^0:38 *end/0:45 loop/' "$demo/mill-valley.txt" > loop.txt
"$PROGRAM" loop.txt "$demo/pictures" looped --no-frames > printed
test "$(tail -n 1 printed)" = 'loop: every 0:45.00, and no sooner than 0:38.75'
test "$(sed -n 2p looped/loading.txt)" = 'The show repeats every 0:45.00. Use trays of exactly 80 slots.'
sed 2d looped/loading.txt | cmp - out/loading.txt

# The summary goes to a full disk.
code=0
"$PROGRAM" "$demo/mill-valley.txt" "$demo/pictures" out --no-frames > /dev/full 2> message || code=$?
test "$code" -eq 3

"$PROGRAM" --help | grep -q usage
"$PROGRAM" --help | grep -q -e --keep-frames
