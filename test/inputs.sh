#!/bin/sh
# Gives the built program, $PROGRAM, a storyboard by each way that a shell can, and OUT in many
# spellings, in an empty folder.
set -eu
demo=$(dirname "$0")/../demo

schedule() { "$PROGRAM" "$1" "$demo/pictures" out --no-frames; }

by_name() { schedule "$1"; }
by_link() { ln -sf "$1" link && schedule link; }
by_stdin() { schedule /dev/stdin < "$1"; }
by_descriptor() { schedule /dev/fd/3 3< "$1"; }
by_pipe() { cat "$1" | schedule /dev/stdin; }
by_substitution() { cat "$1" | schedule /dev/fd/3 3<&0; }  # as in `slideshow <(make-cues) art out`

by_named_pipe() {
  mkfifo fifo
  timeout 60 cp "$1" fifo &
  schedule fifo
}

# Each way gives the same show.
by_name "$demo/mill-valley.txt" > expected
mv out first
for way in link stdin descriptor pipe substitution named_pipe; do
  "by_$way" "$demo/mill-valley.txt" > printed
  cmp expected printed
  diff -r first out
  rm -r out
done

# No way to the file itself lets a run write over it.
mkdir -p out/frames
for file in out/cues.bin out/loading.txt out/frames/00000000.png; do
  cp "$demo/mill-valley.txt" "$file"
  for way in name link stdin descriptor; do
    code=0
    "by_$way" "$file" > printed 2> message || code=$?
    test "$code" -eq 2 || { echo "$file by $way: exit $code" && exit 1; }
    grep -q 'is where the output goes' message
    cmp "$demo/mill-valley.txt" "$file"
  done
done

# However OUT is spelled, it's made, added to, and kept from writing over the storyboard.
for out in new/ new/. new/./ new/./. new//. ./new/. "$PWD/new/."; do
  "$PROGRAM" "$demo/mill-valley.txt" "$demo/pictures" "$out" --no-frames > printed
  diff -r first new
  "$PROGRAM" "$demo/mill-valley.txt" "$demo/pictures" "$out" --to 0 > printed
  "$PROGRAM" "$demo/mill-valley.txt" "$demo/pictures" "$out" --keep-frames --from 38 > printed
  test "$(tail -n 1 printed)" = 'preview: 1 frame, and 1 kept'

  for file in new/loading.txt new/frames/00000000.png; do
    cp "$demo/mill-valley.txt" "$file"
    "$PROGRAM" "$file" "$demo/pictures" "$out" 2>&1 | grep -q 'is where the output goes'
  done
  rm -r new
done

# A link in OUT may lead elsewhere inside it, but not out of it.
mkdir -p linked/kept/preview
ln -s "$PWD/linked/kept/preview" linked/frames
ln -s kept/lists.txt linked/loading.txt
"$PROGRAM" "$demo/mill-valley.txt" "$demo/pictures" linked --to 0 > printed
test -f linked/kept/preview/00000000.png
cmp first/loading.txt linked/kept/lists.txt

ln -sf ../lists.txt linked/loading.txt
code=0
"$PROGRAM" "$demo/mill-valley.txt" "$demo/pictures" linked --to 0 2> message || code=$?
test "$code" -eq 3
test ! -e lists.txt
