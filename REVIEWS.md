# Reviews

## 2027-01-07, of e8b7c11

### Bugs, worst first

**1. `--keep-frames` deletes all of the show's frames if two cues at the same time swap lines.** The
demo has two cues at 0:08, on different stacks:

    tmp/main demo/mill-valley.txt demo/pictures tmp/show --every 1
    sed '17{h;d};18G' demo/mill-valley.txt > tmp/swapped.txt
    tmp/main tmp/swapped.txt demo/pictures tmp/show --keep-frames --from 17.7 --to 18.3 --every 0.01

- Right answer: `61 frames, and 38 kept`, leaving 99. NOTES.md says that it's the same show while the
  track, the slides in each slot, their pixels and the equipment are the same. Run into new folders, the
  two storyboards give the same cues.bin, loading.txt and 39 frames, byte for byte.
- What it did: it printed `61 frames, and 0 kept`, exited with 0, and deleted the other 38.
- A new name can do it too, though NOTES.md says that names don't count. Show title.png on two stacks,
  and then have one of them show title2.png, an exact copy. The next run kept 0 of 51 frames.

**2. One animation with more than 85 steps in a round takes 40 bytes of track a second.** This is minor,
since the show still plays. Here one lamp pulses, and nothing else runs:

    printf 'stack s 1\n0 s animate 0.1 x100 %s\n' "$(seq -s ' ' -f 'windows.png@%g%%' 86)" > tmp/pulse.txt
    tmp/main tmp/pulse.txt demo/pictures tmp/pulse --no-frames

- Right answer: about what 85 steps take, which is 353 bytes, or 0.4 a second. SPEC.md asks for a few
  bytes a second, and README.md and NOTES.md only make an exception of animations that run at once.
- What it did: `cue track: 34309 bytes, 39.9 a second`.

### For the owner to decide

README.md or NOTES.md names each of these gaps. Each was tried, and could hurt a user.

- **Should a damaged frame be kept?** A frame that was cut to 100 bytes, as a power cut might leave it,
  stayed and counted as kept, with no warning. So did one that was replaced by another picture. Rule 6
  says that kept frames show what the track does.
- **Should a picture that's named for a date be taken as a frame?** OUT/frames/20270107.png, which no run
  drew, was deleted even with `--keep-frames`. In a loop it stayed, and was counted as a frame.
- **Should a small edit cost every frame?** Moving the demo's `end` from 0:38 to 0:39 deleted all 39,
  though it changes none of them. This is the open question in NOTES.md.
- **Should a run that stops early take the cue track with it?** After Ctrl-C during `--keep-frames` on an
  unchanged show, OUT had no cues.bin until the next run. The frames were safe.
- **Is a refusal for full trays good enough where another loading fits?** The example in NOTES.md is
  refused, as it says.
- **Are the limits on size acceptable?** Two animations of three pictures each, with steps of 0.2 and
  0.17, took 31 bytes a second, where NOTES.md gives 20 for those steps. A 48 KB PNG took 1.2 GB.

### What was tried, and was right

- 2,500 random shows against a separate model, with ties, small trays, animations and loops: the cue or
  loop that's reported, the loading lists, the counts over three runs of `--keep-frames`, and the light
  in 19,000 frames, including later showings.
- 600 random PNG files of every kind, depth and filter, and 300 scalings against a plain average.
- Odd names and text, a picture cut short, the summary piped in as a storyboard, OUT inside another OUT
  or the same as PICTURES, and links to the inputs and to OUT. An output that's a link out of OUT is
  refused with 3.
- With `--keep-frames`: six runs at once, runs that are killed or can't write, refused runs, no stamp,
  and other files, pipes and links among the frames.
- The limits: 100 hours on 99 projectors (18 seconds), a frame 19,998 pixels wide (3 seconds), 288,000
  steps of an animation, and a loop with two full trays of 999.
