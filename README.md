# Many Projector Slide Show

Schedules a show for a bank of slide projectors. From pictures and a timed storyboard, it decides which
slide goes in which tray, and when each motor and lamp has to start. It then plays the cue track on
simulated projectors, and draws what the audience would see.

    stet build -o tmp/slideshow
    tmp/slideshow demo/mill-valley.txt demo/pictures tmp/show

That prints

    48 cues in 0:38.00, with 13 slides in 9 trays
    cue track: 150 bytes, 3.9 a second
    preview: 381 frames

and writes these in tmp/show:

- **loading.txt** lists each projector's slides, slot by slot.
- **cues.bin** is the cue track. TRACK-FORMAT.md has its format.
- **frames/** has a PNG for every tenth of a second, so 00001810.png is 0:18.10. Below the screen is
  each projector, with its slot's number. A lamp is dull red while it's on but unseen, and brighter
  if it glows at all. A tray is blue while it moves.
- **.preview-stamp** says which show the frames are of.

`--every`, `--from` and `--to` choose the frames, and `--no-frames` leaves them out. To see every tick
of the windmill's first quick turn:

    tmp/slideshow demo/mill-valley.txt demo/pictures tmp/show --from 17.7 --to 18.3 --every 0.01

It exits with 1 if the show doesn't fit, 2 for a bad storyboard, picture or option, and 3 if it can't
write. With only two projectors for its sails, the demo gets

    slideshow: line 25: the cue at 0:16.90 doesn't fit on sails: no projector can have sails-3.png ready until 0:18.25

## Building up a preview

Each run starts the preview afresh, unless it has `--keep-frames`. Then it draws its own frames as
usual, and the show's other frames stay, whether or not their runs had the option.

    tmp/slideshow demo/mill-valley.txt demo/pictures tmp/show --every 1
    tmp/slideshow demo/mill-valley.txt demo/pictures tmp/show --keep-frames --from 17.7 --to 18.3 --every 0.01

The first run draws 39 frames. The second draws 0:18.00 again, so it leaves 99, and prints

    preview: 61 frames, and 38 kept

If the cues, the equipment or a picture have changed since, the earlier frames are of another show.
They're removed, and it says `0 kept`. NOTES.md says just what counts as a change. A damaged cues.bin or
stamp may cost the frames too.

Any file in frames/ that's named like a frame, with eight digits and .png, is taken for one. So it may
be counted as kept, or removed.

## The storyboard

    # The equipment. These five lines are the defaults, and can be left out.
    slide 480x320    # pixels in the preview. Pictures are scaled to fit
    travel 1.2       # seconds for a tray to move by one slot
    warmup 0.3       # for a lamp that was off to be ready
    afterglow 0.4    # for a lamp to stop glowing
    tray 80          # slots

    # A stack is some projectors that are aimed at the same place. Where stacks overlap, light adds up.
    stack left 2
    stack right 4 at 480,0

    # The cues, in order of time. Each says all that its stack is to show.
    0:00    left   cut         day-west.png
    0:01    right  dissolve 2  day-mill.png
    0:04.5  right  animate 0.2 x5  day-mill.png+sails-1.png day-mill.png+sails-2.png day-mill.png+sails-3.png
    0:10    right  dissolve 1  day-mill.png+1887.png@60%
    0:12    left   dissolve 2  black
    0:15    end

A scene is `black`, or PNG files joined by `+`, each with its dimmer at 100% unless `@` gives less.
`animate 0.2 x5` cuts to the next scene every 0.2 seconds, five times through, and stays on the last.
A projector needs afterglow + travel + warmup to change its slide, but can show the same one again at
once. So a quick animation needs a projector for each of its pictures.

A picture's orientation tag is ignored, so save it the way up that it should be shown.

## Running all day

With `loop` in place of `end`, the trays go home and the show starts again by itself. The loop's time
is the next showing's 0:00, and each stack's last scene has to be `black`. With `0:45 loop`, the demo's
summary gains

    loop: every 0:45.00, and no sooner than 0:38.75

Once its last slide has faded out, each tray takes the shorter way round to slot 1. That depends on
its size, so use trays of exactly the size in loading.txt. All have to be at rest one warmup before the
loop's time, and the loop is never put off for them. With `0:38 loop`, it exits with 1:

    slideshow: line 38: the loop at 0:38.00 doesn't fit on east: projector 5 can't start again until 0:38.75

cues.bin then holds one showing with its moves home, and begins with LOOP in place of CUE1. The preview
stops at the loop's time, unless `--to` reaches further. `--from 0:35 --to 0:50` shows the restart.

## How far to trust it

The rules are in NOTES.md. The proofs are of the simulated projector in src/projector.stet, and not of
a real one.

**Proved,** for every storyboard once it has been read:
- No dissolve or step of an animation runs past 99:59:59.99. For those that take a single hundredth of a
  second, that's only tested.
- Whatever commands a projector gets, its tray never moves while its lamp glows. It refuses them.
  It only goes backward, or to an empty slot, on a command to go home.
- It never has to refuse the planner's orders, which always wait for the afterglow, the travel and the
  warmup. No tray gets more slides than it holds.
- Every fade starts at exactly the time of a cue for its stack, and has that cue's length.
- As the planner books each cue, its slides are in the gates at its levels, and the stack's other lamps
  are sent to black.
- No show with an *impossible* cue is accepted. That's one that cuts into the cue before it on its
  stack, or needs more projectors than the stack has. It needs one for each picture in its scene, and one
  for each that went out too recently for a change of slide.
- The first impossible cue is the one that's reported, unless trays are full before it.
- Full trays are reported only if no projector can take the slide, and one whose lamp is out or fading
  out has no slot left. That's in the planner's own loading, and another may still fit (rule 4).
- In a loop, each projector gets the orders that it would with `end`, and then takes the shorter way
  home, with no pause once it may move. It's at rest when the track starts again.
- A loop is refused as too soon just when a projector wouldn't be at rest by then. The planner picks the
  last to come to rest, the lowest in a tie, and the time that it needs. A loop is never put off.
- Each new frame is drawn from the projectors as the track leaves them at that frame's time. The
  drawing itself is only tested, and so are the choice of times, the frames' names and which are kept.

The proofs about the planner stop at its plan. That the plan is rightly turned into loaded trays and a
track is checked on every run or tested, as below.

**Proved,** for any file: the readers of storyboards and PNG files never panic, and always finish.
That leaves out running out of memory, and a small file can ask for gigabytes.

**Checked on every run,** before anything is written: every cue shows its slides on time. The track's
bytes are decoded and played on the loaded trays, and the program stops if they're wrong. It's proved
that this rehearsal overlooks nothing. If it passes, no order was refused, and in every hundredth of a
second of the show and the track, each stack's dimmers show just what the cues ask for. So each cue's
scene is fully up from the end of its fade. That the planner's track always passes is only tested.

A loop is rehearsed for one showing. If it passes, it's proved that however long it runs, no order is
refused, and every projector has the same slot and the same glow as it had one showing earlier.

**Only tested:**
- No loading could play an impossible cue. This is compared with a search of every loading, on small
  shows with up to three stacks, animations and cues that overlap.
- The very cue at which trays are full, against a model of the planner's loading.
- A cue that's moved to the time in its report is rid of that trouble, and no sooner. If it cut into an
  animation, that's when all of the animation has finished. The words in a report have examples only.
- A loop's light, with its afterglow, is that of the same show with `end`. The summary's soonest time
  is accepted, and a tick sooner isn't. A loop whose stack doesn't end in black is refused.
- loading.txt and cues.bin, as they're written, play the show. Drawn shows are played from the two
  files by readers of the tests' own, and compared with the storyboard and the frames. Loops are
  played three times.
- The size of the track, and that its repeats read back.
- The readers give the right cues and pixels, and pictures are scaled rightly.
- Drawing and writing frames: where each stack's light falls, the panel, and the tables of light,
  against the same sum in floating point.
- After a crash or a disk error, a cue track is only found beside its own loading lists. Only the
  first step is proved: the old track is removed, and that's synced, before anything is saved.
- After a crash or a disk error, the next run without `--keep-frames` leaves just its own files. A
  power cut can lose frames.
- `--keep-frames` keeps the show's own frames and no others, and its two counts add up to the frames in
  the folder. Series of runs are compared with a plain list of times. Shows are told apart by a 64-bit
  hash. If that matches, the frames aren't read, so a damaged one is kept. Drawn shows are reworded,
  and keep their hash just when they're still the same show.
- After a crash or a disk error, `--keep-frames` still keeps no frame of another show. Only the order
  of the steps is proved: frames are cleared away, that's synced, a stamp is saved, and then it draws.
- A run that's paused while OUT is moved aside finishes in its own folder, and leaves the new one alone.
  That's tried before each of its file operations.

## Size and speed

On four cores it draws about 75 frames a second at 1920x1080. A 24-minute show of 1,200 six-megapixel
pictures on 15 projectors, with a frame for each second, takes 17 seconds and 700 MB. Every picture is
kept in memory at the size of a slide, and each cue or step of an animation takes about 350 bytes.

To preview a later showing, it plays all those before it. The demo takes about a second to get to the
hundredth hour.

Keeping 300,000 frames takes under two seconds and 60 MB. In a folder from before `--keep-frames`, which
has no stamp, the first such run checks the frames, and that takes about as long as drawing them. So it
does if the stamp is of the first form, and no longer matches.

Dissolves take a few bytes of track a second. An animation takes about as much as its first round or two
would, however long it runs, though one that changes slides can take more rounds to settle. But
animations that run at once, and seldom fall into step, take 2 or 3 bytes for every step.
