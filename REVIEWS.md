# Reviews

The five bugs below have since been fixed, and the owner has settled the questions as the program stood.

## 2027-01-07, of e8b7c11

### Bugs, worst first

**1. `--keep-frames` deletes all of the show's frames if two cues at the same time swap lines.** The
demo has two cues at 0:08, on different stacks:

    tmp/main demo/mill-valley.txt demo/pictures tmp/show --every 1
    sed '17{h;d};18G' demo/mill-valley.txt > tmp/swapped.txt
    tmp/main tmp/swapped.txt demo/pictures tmp/show --keep-frames --from 17.7 --to 18.3 --every 0.01

- Right answer: `61 frames, and 38 kept`, leaving 99. NOTES.md says that it's the same show while the
  track, the slides in each slot, their pixels and the equipment are the same. Run into new folders, the
  two storyboards give the same cues.bin, loading.txt and 39 frames, byte for byte.
- What it did: it printed `61 frames, and 0 kept`, exited with 0, and deleted the other 38.
- A new name can do it too, though NOTES.md says that names don't count. Show title.png on two stacks,
  and then have one of them show title2.png, an exact copy. The next run kept 0 of 51 frames.

**2. One animation with more than 85 steps in a round takes 40 bytes of track a second.** This is minor,
since the show still plays. Here one lamp pulses, and nothing else runs:

    printf 'stack s 1\n0 s animate 0.1 x100 %s\n' "$(seq -s ' ' -f 'windows.png@%g%%' 86)" > tmp/pulse.txt
    tmp/main tmp/pulse.txt demo/pictures tmp/pulse --no-frames

- Right answer: about what 85 steps take, which is 353 bytes, or 0.4 a second. SPEC.md asks for a few
  bytes a second, and README.md and NOTES.md only make an exception of animations that run at once.
- What it did: `cue track: 34309 bytes, 39.9 a second`.

### For the owner to decide

README.md or NOTES.md names each of these gaps. Each was tried, and could hurt a user.

- **Should a damaged frame be kept?** A frame that was cut to 100 bytes, as a power cut might leave it,
  stayed and counted as kept, with no warning. So did one that was replaced by another picture. Rule 6
  says that kept frames show what the track does.
- **Should a picture that's named for a date be taken as a frame?** OUT/frames/20270107.png, which no run
  drew, was deleted even with `--keep-frames`. In a loop it stayed, and was counted as a frame.
- **Should a small edit cost every frame?** Moving the demo's `end` from 0:38 to 0:39 deleted all 39,
  though it changes none of them. This is the open question in NOTES.md.
- **Should a run that stops early take the cue track with it?** After Ctrl-C during `--keep-frames` on an
  unchanged show, OUT had no cues.bin until the next run. The frames were safe.
- **Is a refusal for full trays good enough where another loading fits?** The example in NOTES.md is
  refused, as it says.
- **Are the limits on size acceptable?** Two animations of three pictures each, with steps of 0.2 and
  0.17, took 31 bytes a second, where NOTES.md gives 20 for those steps. A 48 KB PNG took 1.2 GB.

### What was tried, and was right

- 2,500 random shows against a separate model, with ties, small trays, animations and loops: the cue or
  loop that's reported, the loading lists, the counts over three runs of `--keep-frames`, and the light
  in 19,000 frames, including later showings.
- 600 random PNG files of every kind, depth and filter, and 300 scalings against a plain average.
- Odd names and text, a picture cut short, the summary piped in as a storyboard, OUT inside another OUT
  or the same as PICTURES, and links to the inputs and to OUT. An output that's a link out of OUT is
  refused with 3.
- With `--keep-frames`: six runs at once, runs that are killed or can't write, refused runs, no stamp,
  and other files, pipes and links among the frames.
- The limits: 100 hours on 99 projectors (18 seconds), a frame 19,998 pixels wide (3 seconds), 288,000
  steps of an animation, and a loop with two full trays of 999.

## 2027-01-07, a second review, of 28336b2

The code hasn't changed since the review above, so its bugs and questions still stand.

### Bugs, worst first

**1. A paused run whose OUT is replaced mixes its frames into the new show's, and `--keep-frames` keeps
them.** Pause a long run, as Ctrl-Z does, and move its folder aside. Run the show again with one picture
retouched, and then let the first run go on:

    mkdir tmp/art; cp demo/pictures/*.png tmp/art; cp tmp/art/day-west.png tmp/art/night-west.png
    tmp/main demo/mill-valley.txt demo/pictures tmp/show --every 0.01 &
    sleep 0.3; kill -STOP $!; mv tmp/show tmp/old
    tmp/main demo/mill-valley.txt tmp/art tmp/show --every 1
    kill -CONT $!; wait
    tmp/main demo/mill-valley.txt tmp/art tmp/show --keep-frames --no-frames

- Right answer: the last run keeps no frame of the old picture, by rule 6. The first run either fails, or
  leaves all the frames that it counts in one folder, by rule 9.
- What it did: all three runs exited with 0. The first said `3,801 frames`, but left only 2,505 in
  tmp/show, and the rest in tmp/old. The last said `2,505 kept`, and 1,191 of those differ from the frames
  that the same show gets in a new folder. The split depends on timing, but it went wrong 3 times in 3.
- It's rare, since it needs the pause. A run that was drawing as its folder moved stopped with 3.

**2. An OUT that ends in `/.` is refused.** This is minor, since another spelling works. A script gets
there by `"$PWD/$1"`, when it's given `.`.

    tmp/main demo/mill-valley.txt demo/pictures tmp/new/. --every 1

- Right answer: 39 frames in tmp/new, as for `tmp/new`, `tmp/new/` and `tmp/new/./`. A plain `.` works
  too, and so does a PICTURES that ends in `/.`.
- What it did: it exited with 3, whether or not the folder was there. It left an empty tmp/new/frames,
  though rule 10 says that a refused run leaves OUT as it was. The message doesn't name the path:
  `"(an invalid path, such as one with a name that's empty, . or .., or contains a slash)": the path or
  the operation is invalid`.

**3. A cue that cuts into an animation is given a time at which it still cuts in.** This is minor, since
the right cue is named, and the message says "at least". This animation runs until 0:30:

    printf 'stack s 3\n0 s animate 0.2 x50 sails-1.png sails-2.png sails-3.png\n10.1 s cut black\n' > tmp/early.txt
    tmp/main tmp/early.txt demo/pictures tmp/early --no-frames

- Right answer: 0:30.00, the first time that's accepted. README.md says that a cue that's moved to the
  time in its report is rid of that trouble.
- What it did: `it's busy with line 2 until at least 0:10.20`. Moved to 10.2, the cue gets the same report
  with 0:10.40. A user who follows the reports gains 0.2 seconds a run, and has 20 seconds to go.

### For the owner to decide

- **Should a damaged cues.bin cost every frame?** With the demo's cues.bin cut to 100 bytes,
  `--keep-frames` deleted all 39 frames and said `0 kept`, though the show and its stamp were unchanged.
  With cues.bin removed, it kept them all. A stamp whose line end had become CR LF also cost them all.
  NOTES.md gives neither as a change of show.
- **Should a PNG's orientation tag count?** A picture whose eXIf chunk says to turn it by 180 degrees is
  shown unturned, with no warning. NOTES.md only says that color profiles are ignored.

### What was tried, and was right

- The ticket's third rule, against a build of 89b598a, on 776 random shows with timings down to one tick:
  the summaries, lists, tracks and frames are byte for byte the same. `--keep-frames` kept every frame in
  the old build's folders.
- The panel in 7,500 frames of those shows, against a separate player of cues.bin: the clock, the slot
  numbers, the lamps and the moving trays. Half were loops, at their soonest time and into later showings.
- 200 PNG files with every zlib strategy, flushes, and chunks down to one byte. An animated PNG, a PNG
  inside another's chunk, bytes after the end, and pictures 2,000,000 pixels long. A file with an extra
  row, or a bad checksum on its text, is refused as damaged.
- One retouched picture among 3,000 is noticed, whether it's first, last or in the middle.
- Options before and among the folders, some twenty other spellings of OUT, names that aren't UTF-8, one
  show's frames as another's pictures, and a limit of 20 open files.
- Eight hours on 112 projectors with 80,640 cues (4 seconds), 99 slides lit at once for an hour
  (14 seconds), the longest fades and timings, and a loop of one tick.
