# Notes

## Open questions
- In a folder with the first form of stamp (see Keeping frames), a change that alters none of the frames
  that are there can't be told from a reworded storyboard. So those frames stay, where a changed show
  would otherwise start afresh. They're just what the new show draws. Is that acceptable?
- The rounds after an animation's second can add more than a few bytes if it changes slides as it runs.
  The track has to name the projectors that the planner chose, and that choice can take more rounds to
  settle. One slide at a time, each new, settles by the second round, or the third if a round has under
  two slides for each projector. With several at a time, or ones that come back within a round, it can
  take a dozen or more. Meeting the rule there would mean changing the loading lists. Should it?

## Rules that must always hold
1. A tray never moves while its lamp is visibly glowing, in either direction, or across a restart.
2. Every cue shows the slides that I asked for, as bright as I asked, at the time that I wrote.
3. If my show doesn't fit, I'm told the first cue that's in trouble. No cue is moved to make it fit.
4. Unless I'm told that trays are full, no other loading would have played the cue that's reported,
   even with larger trays. Full trays are only about the planner's own loading, and another may still
   play my show. In that loading a picture stays in its gate, and a new one goes to the emptiest tray
   that's ready, or the first of those. When no tray can take a slide, I'm told that trays are full if
   a projector is ready but full, or if some are idle and all of those are full. An idle projector has
   no slide of this scene or the one before.
5. The loading lists fit my trays, and belong to the cue track that's beside them.
6. The preview shows what the cue track really does, with the lamps' light added together. That goes
   for the frames that are kept from earlier runs too.
7. However long a loop runs, every showing puts the same light on the screen at the same times as the
   first, and as the show would with `end`.
8. A loop is never put off to make it fit. A show without one gets nothing of a loop's: no moves home,
   no extra lines, and a track that plays once.
9. The frames that a run draws and those that it keeps add up to the frames in the folder.
10. A run that's refused leaves OUT as it was.
11. Whenever it's paused, a run puts no frame, list or track among another show's. It finishes in the
    folder where it began, or exits with 3.
12. A cue that's moved to the time in its report no longer cuts into the line that the report named.

## Other rules
- Times are in whole hundredths of a second. A finer one is refused, and never rounded.
- A storyboard's lines end with LF or CR LF. A CR in the middle of a line is a mistake.
- A cue's time is the start of its dissolve. A cut is fully up at its time, and a dissolve is fully up
  when its length has passed.
- The track starts one warmup before 0:00, with each tray's first slide already in the gate.
- A tray may move once its fade out is over and the whole afterglow has passed since that fade began,
  even if the lamp wasn't at full. It moves as soon as it may, and its lamp warms as late as it may.
- A lamp can't warm while its tray moves, so changing a slide costs the afterglow, the travel and the
  warmup, one after the other.
- A lamp stays warm, and unseen, until its tray next moves, even from one showing into the next.
- A tray only goes backward, or passes empty slots, on its way home. A picture that comes back after
  its tray has moved on needs a second copy, which the loading list shows.
- The planner doesn't look ahead to save slots (rule 4). With `tray 2` and `stack s 3`, it refuses
  `0 s animate 5 x1 a b c d a e f` at f, though the trays a f, b d and c e would play it.
- A cue can't start until the dissolve or animation before it on its stack has finished, and its report
  gives that time.
- With no `end`, a show runs until its last fade and afterglow are over. An `end` before a cue has
  finished is a mistake in the storyboard.
- A lamp's light follows an S-curve of its dimmer, so 50% gives about half and 25% about a sixth. It
  reddens as it dims. After a cut it glows at a quarter of its level. That fades over the afterglow
  from full, and sooner from a lower level.
- Light that adds up to more than white is shown as white.
- Pictures are PNG files, of any kind. Color profiles are ignored, and every picture is taken as sRGB.
- A picture keeps its shape, and is centered on black. What's transparent is black. A half-transparent
  pixel has its bytes halved, as in a browser, so white gives about a fifth of its light.
- A picture's name is a path inside PICTURES, and can't have a space, `+`, `#` or a `..` step, or go
  through a link that leads out. Two names are two pictures to the planner, even if they lead to one
  file.
- Without `--keep-frames`, a run removes the earlier frames in OUT/frames, which are the files named
  with eight digits and .png. With or without it, it removes any hidden file that an interrupted run
  was saving.
- A run is refused if an input is one of its outputs, or is in OUT/frames.
- A run begins in OUT once it has read its inputs, and follows that folder if it's moved. If just the
  frames are moved, it exits with 3.
- An output may be a link to elsewhere inside OUT. One that leads out of OUT, or to OUT itself, is
  refused with 3.
- If several pictures are bad, any one of them may be reported.
- If the summary can't be printed, the run exits with 3, though the show has been written.

### Loops
- `TIME loop` follows the rules of `TIME end`, and TIME is the next showing's 0:00. Each stack's last
  scene, as the lines are written, must be `black`. If not, the first such stack declared is named.
- Trays are loaded as with `end`. Each then takes the shorter way round to slot 1, backward in a tie,
  as soon as it may move after its last fade out. Each slot takes one travel, with no pause between.
  A tray with one slide or none stays put.
- The track starts again one warmup before TIME, and by then every projector must be at slot 1 and
  free to move. One with no slides always is. Otherwise the last to come to rest is reported, the
  lowest in a tie, with the soonest time that would fit. That's only about the planner's own loading.
- A troubled cue is reported ahead of the loop, and both ahead of a bad picture.
- The summary's soonest time is the first at which `loop` would be accepted, so it also waits for every
  cue to finish, even one that only holds black.
- The frame at TIME is the next showing's first. `--from` may only pass TIME if `--to` does.

### Keeping frames
- With `--keep-frames`, a run draws all the frames that it would without, even at a time that has one.
  The show's other frames stay, and only those count as kept. So do a loop's from later showings, and
  those that an interrupted run had finished.
- Every run notes which show its frames are of, in the hidden file OUT/.preview-stamp. It's the same
  show while the track, the slides in each slot, their pixels, the stacks' sizes and places, the travel,
  warmup and afterglow, and a loop's tray size are the same. Comments and names don't count, and nor
  does the order of the lines. A changed show starts afresh, even in frames that the change didn't touch.
- A frame from after the show's `end` isn't kept, and nor is an empty file.
- A folder from before the option has no stamp. There, if the track is the same, each earlier frame is
  compared with the show, and stays if it's right. That takes about as long as drawing it, once.
- The first form of stamp, a bare hash, also went by the order in which pictures were named. If it doesn't
  match but the track does, the frames are compared, once. All of them stay if one is right and none is
  another picture of the same size. Otherwise they all go.

### The track
- For an animation that runs alone, the rounds after the second add a few bytes in all, however many
  steps a round has (but see the open question).
- A track only has far repeats, which earlier players can't read, if they make it shorter. They're only
  looked for in an animation whose round is a multiple of those that run beside it. So writing a long
  animation out as cuts changes the track, and with it the show.

### Limits
- The clock and the preview's panel set these: times up to 99:59:59.99, 99 projectors in a stack, 999
  slots in a tray, and sizes and places up to 9999 pixels. A dissolve or an animation has to finish by
  that time, though an afterglow may run past it.
- The track is more than a few bytes a second if animations run at once and seldom fall into step. Two
  with steps of 0.2 and 0.17 take 20 bytes a second, and a third at 0.13 makes it 52.
- No run is refused for the memory that it needs. A 48 KB PNG of 20,000 by 20,000 pixels takes 1.2 GB,
  and so does one line that animates 3.6 million steps.
- Frames aren't synced to disk. A power cut may leave a good track with missing or stale frames, even
  if the run had finished, so run again after one, without `--keep-frames`.
