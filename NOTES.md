# Notes

## Open questions
SPEC.md is a short brief, so these were decided here.
- **Must every track be "a few bytes per second"?** It isn't if animations run at once and seldom
  fall into step. Two with steps of 0.2 and 0.17 take 20 bytes a second, and a third at 0.13 makes it
  52. Loops for each stack would mend that, but they'd change the format of cues.bin.
- **Should a run be refused for needing too much memory?** It isn't, as the brief gives no limit. A
  48 KB PNG of 20,000 by 20,000 pixels takes 1.2 GB, and so does one line that animates 3.6 million
  steps. A limit on pixels and on steps would refuse those with a message, and some real shows too.
- **Should frames outlast a power cut?** They don't, even if the run had finished, so a good track
  may be left with missing or stale frames. Syncing them added up to 0.2 seconds to the demo, but it
  waits for the whole disk, which may be busy.
- **How much light does a half-transparent pixel throw?** Its bytes are halved, as a browser does on
  black, so white gives about a fifth of its light. Halving the light would match the lamps and scaling.
- **Is a cue's time the start of its dissolve, or the end?** The start. A cut is fully up at its time,
  and a dissolve is fully up when its length has passed.
- **May a lamp warm up while its tray moves?** No. The motor takes the lamp's supply, so changing a
  slide costs the afterglow, the travel and the warmup, one after the other.
- **May a tray go backward?** No. A picture that comes back after its tray has moved on needs a second
  copy, which the loading list shows.
- **How hard should the planner try to save slots?** It gives a new slide to the emptiest tray that's
  free, and doesn't look ahead. So it may report full trays where a cleverer loading would just fit.
  With `tray 2` and `stack s 3`, it refuses `0 s animate 5 x1 a b c d a e f` at f, though the trays
  a f, b d and c e would play it.
- **Which pictures?** PNG files only, of any kind.

## Rules that must always hold
1. A tray never moves while its lamp is visibly glowing.
2. Every cue shows the slides that I asked for, as bright as I asked, at the time that I wrote.
3. If my show doesn't fit, I'm told the first cue that's in trouble. No cue is moved to make it fit.
4. Unless I'm told that trays are full, no other loading would have played the cue that's reported,
   even with larger trays. Full trays are only about the planner's own loading, and another may still
   play my show. In that loading a picture stays in its gate, and a new one goes to the emptiest tray
   that's ready, or the first of those. When no tray can take a slide, I'm told that trays are full if
   a projector is ready but full, or if some are idle and all of those are full. An idle projector has
   no slide of this scene or the one before.
5. The loading lists fit my trays, and belong to the cue track that's beside them.
6. The preview shows what the cue track really does, with the lamps' light added together.

## Other rules
- Times are in whole hundredths of a second. A finer one is refused, and never rounded.
- A storyboard's lines end with LF or CR LF. A CR in the middle of a line is a mistake.
- The track starts one warmup before 0:00, with each tray's first slide already in the gate.
- A tray may move once its fade out is over and the whole afterglow has passed since that fade began,
  even if the lamp wasn't at full. It moves as soon as it may, and its lamp warms as late as it may.
- A lamp stays warm, and unseen, until its tray next moves.
- A cue can't start until the dissolve or animation before it on its stack has finished.
- With no `end`, a show runs until its last fade and afterglow are over. An `end` before a cue has
  finished is a mistake in the storyboard.
- A lamp's light follows an S-curve of its dimmer, so 50% gives about half and 25% about a sixth. It
  reddens as it dims. After a cut it glows at a quarter of its level. That fades over the afterglow
  from full, and sooner from a lower level.
- Light that adds up to more than white is shown as white.
- A picture keeps its shape, and is centered on black. What's transparent is black. Color profiles are
  ignored, and every picture is taken as sRGB.
- A picture's name is a path inside PICTURES, and can't have a space, `+`, `#` or a `..` step, or go
  through a link that leads out. Two names are two pictures to the planner, even if they lead to one
  file.
- A show that doesn't fit, or a bad input, leaves OUT as it was. Any other run removes the earlier
  frames in OUT/frames, which are the files named with eight digits and .png, and any hidden file
  that an interrupted run was saving.
- A run is refused if an input is one of its outputs, or is in OUT/frames.
- If several pictures are bad, any one of them may be reported.
- If the summary can't be printed, the run exits with 3, though the show has been written.
- Frames aren't synced to disk, so run again after a power cut.
- The clock and the preview's panel set these limits: times up to 99:59:59.99, 99 projectors in a
  stack, 999 slots in a tray, and sizes and places up to 9999 pixels.
