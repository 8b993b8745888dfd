# Notes

## Rules that must always hold
1. A tray never moves while its lamp is visibly glowing, in either direction, or across a restart.
2. Every cue shows the slides that I asked for, as bright as I asked, at the time that I wrote. No cue
   or loop is moved to make it fit.
3. If my show doesn't fit, I'm told the first cue that's in trouble. If it cuts into a dissolve or an
   animation on its stack, then moving it to the time in the report clears all of that line.
4. Unless I'm told that trays are full, no other loading would have played the cue that's reported,
   even with larger trays. Full trays are only about the planner's own loading, and another may still
   play my show. In that loading a picture stays in its gate, and a new one goes to the emptiest tray
   that's ready, or the first of those. When no tray can take a slide, I'm told that trays are full if
   a projector is ready but full, or if some are idle and all of those are full. An idle projector has
   no slide of this scene or the one before.
5. The loading lists fit my trays, and belong to the cue track that's beside them.
6. The preview shows what the cue track really does, with the lamps' light added together. That goes
   for the frames that a run draws and those that it keeps, which add up to the frames in the folder.
7. However long a loop runs, every showing puts the same light on the screen at the same times as the
   first, and as the show would with `end`.
8. A run that's refused leaves OUT as it was.
9. Whenever it's paused, a run puts no frame, list or track among another show's. It begins in OUT once
   it has read its inputs. It finishes in that folder, even if the folder is moved, or else exits with
   3, as it does if just the frames are moved.

## Other rules

### The storyboard
- Times are in whole hundredths of a second. A finer one is refused, and never rounded.
- Lines end with LF or CR LF. A CR in the middle of a line is a mistake.
- A cue's time is the start of its dissolve. A cut is fully up at its time, and a dissolve is fully up
  when its length has passed.
- A cue can't start until the dissolve or animation before it on its stack has finished.
- With no `end`, a show runs until its last fade and afterglow are over. An `end` or a `loop` before a
  cue has finished is a mistake in the storyboard.
- A troubled cue is reported ahead of the loop, and both ahead of a bad picture. If several pictures are
  bad, any one of them may be reported.

### Trays and lamps
- The track starts one warmup before 0:00, with each tray's first slide already in the gate.
- A tray may move once its fade out is over and the whole afterglow has passed since that fade began,
  even if the lamp wasn't at full. It moves as soon as it may, and its lamp warms as late as it may.
- A lamp stays warm, and unseen, until its tray next moves, even from one showing into the next.
- A tray only goes backward, or passes empty slots, on its way home. A picture that comes back after
  its tray has moved on needs a second copy, which the loading list shows.

### Pictures and light
- A lamp's light follows an S-curve of its dimmer, so 50% gives about half and 25% about a sixth. It
  reddens as it dims. After a cut it glows at a quarter of its level. That fades over the afterglow
  from full, and sooner from a lower level.
- Light that adds up to more than white is shown as white.
- A picture may be any kind of PNG file. Color profiles are ignored, and every picture is taken as sRGB.
- A picture keeps its shape, and is centered on black. What's transparent is black. A half-transparent
  pixel has its bytes halved, as in a browser, so white gives about a fifth of its light.
- A picture's name is a path inside PICTURES, and can't have a space, `+`, `#` or a `..` step, or go
  through a link that leads out. Two names are two pictures to the planner, even if they lead to one
  file.

### The output folder
- Every run removes any hidden file in OUT/frames that an interrupted run was saving.
- A run is refused if an input is one of its outputs, or is in OUT/frames.
- An output may be a link to elsewhere inside OUT. One that leads out of OUT, or to OUT itself, is
  refused with 3.
- If the summary can't be printed, the run exits with 3, though the show has been written.

### Loops
- Whether a stack ends in `black` goes by the lines as they're written. Of the stacks that don't, the
  first that was declared is named. A stack with no cues is passed over.
- Trays are loaded as with `end`. Each sets off for home as soon as it may move after its last fade out,
  and goes backward in a tie. Each slot takes one travel, with no pause between. A tray with one slide
  or none stays put.
- A projector is at rest when it's at slot 1 and free to move, as one with no slides always is. If a
  loop is too soon, the last to come to rest is reported, the lowest in a tie, with the soonest time
  that would fit. That's only about the planner's own loading.
- The summary's soonest time is the first at which `loop` would be accepted, so it also waits for every
  cue to finish, even one that only holds black.
- The frame at the loop's time is the next showing's first. `--from` may only pass that time if `--to`
  does.

### Keeping frames
- It's the same show while the track, the slides in each slot, their pixels, the stacks' sizes and
  places, the travel, warmup and afterglow, and a loop's tray size are the same. Comments and names
  don't count, and nor does the order of the lines. A changed show starts afresh, even in frames that
  the change didn't touch.
- A frame that's drawn again doesn't count as kept. A loop's frames from later showings are kept, and
  so are those that an interrupted run had finished. A frame from after the show's `end` isn't, and nor
  is an empty file.
- A folder from before `--keep-frames` has no stamp. There, if the track is the same, each earlier frame
  is compared with the show, and stays if it's right.
- The first form of stamp, a bare hash, also went by the order in which pictures were named. If it doesn't
  match but the track does, the frames are compared. All of them stay if one is right and none is
  another picture of the same size. Otherwise they all go.
- Comparing frames takes about as long as drawing them, and is only done once for a folder.

### The track
- For an animation that runs alone, the rounds after the second add a few bytes in all, however many
  steps a round has. The exception is under Limits.
- A track only has far repeats, which earlier players can't read, if they make it shorter. They're only
  looked for in an animation whose round is a multiple of those that run beside it. So writing a long
  animation out as cuts changes the track, and with it the show.

### Limits
- The clock and the preview's panel set these: times up to 99:59:59.99, 99 projectors in a stack, 999
  slots in a tray, and sizes and places up to 9999 pixels. A dissolve or an animation has to finish by
  that time, though an afterglow may run past it.
- The planner doesn't look ahead to save slots (rule 4). With `tray 2` and `stack s 3`, it refuses
  `0 s animate 5 x1 a b c d a e f` at f, though the trays a f, b d and c e would play it.
- An animation that changes slides as it runs may take more than two rounds to settle, and each adds to
  the track. The track has to name the projectors that the planner chose, and the loading lists don't
  change to shorten it. One slide at a time, each new, settles by the second round, or the third if a
  round has under two slides for each projector. With several at a time, or ones that come back within
  a round, it can take a dozen or more.
- The track is more than a few bytes a second if animations run at once and seldom fall into step. Take
  stacks of three projectors, which each animate three pictures from 0:00. Two with steps of 0.2 and
  0.17 take 31 bytes a second while both run, and a third at 0.13 makes it 52. With `x1000` each, one of
  the two ends sooner, and the whole show comes to 26.
- In a folder with the first form of stamp, a change that alters none of the frames there can't be told
  from a reworded storyboard. So frames that are just what the changed show draws may stay.
- No run is refused for the memory that it needs. A 48 KB PNG of 20,000 by 20,000 pixels takes 1.2 GB,
  and so does one line that animates 3.6 million steps.
- Frames aren't synced to disk. A power cut may leave a good track with missing or stale frames, even
  if the run had finished, so run again after one, without `--keep-frames`.
