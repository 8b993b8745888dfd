# Many Projector Slide Show

This command plans a show for a bank of slide projectors that fade over one another. Their trays are slow
to move, and their lamps are slow to warm up and to go dark, so each has to start well ahead of its cue.

You give it your pictures and a *storyboard*, which says what to show and when. It works out which slide
goes in which tray, and writes a *cue track*, which is a small file that tells each motor and lamp when to
start. It also plays that track on simulated projectors, and draws what the audience would see. If the
projectors can't keep up with your show, it tells you where, and never moves a cue to make it fit.

## Running it

The command takes a storyboard, a folder of pictures (PICTURES) and a folder to write to (OUT). To build
it and run the demo, type this at the top of the project:

    stet build -o tmp/slideshow
    tmp/slideshow demo/mill-valley.txt demo/pictures tmp/show

That prints

    48 cues in 0:38.00, with 13 slides in 9 trays
    cue track: 150 bytes, 3.9 a second
    preview: 381 frames

and writes these in tmp/show:

- **loading.txt** has the loading lists, which give each projector's slides, slot by slot.
- **cues.bin** is the cue track. If you're building a player for it, read TRACK-FORMAT.md.
- **frames/** is the preview. It has a PNG for every tenth of a second, so 00001810.png is 0:18.10. Below
  the screen is each projector, with its slot's number. A lamp is dull red while it's on but unseen, and
  brighter if it glows at all. A tray is blue while it moves.
- **.preview-stamp** is the *stamp*, which tells later runs which show the frames are of.

`--every`, `--from` and `--to` choose the frames, and `--no-frames` leaves them out. Time is counted in
*ticks*, which are hundredths of a second. This draws every tick of the windmill's first quick turn:

    tmp/slideshow demo/mill-valley.txt demo/pictures tmp/show --from 17.7 --to 18.3 --every 0.01

The command exits with 1 if the show doesn't fit, 2 for a bad storyboard, picture or option, and 3 if it
can't write. If the demo had only two projectors for its sails, it would say

    slideshow: line 25: the cue at 0:16.90 doesn't fit on sails: no projector can have sails-3.png ready until 0:18.25

## The storyboard

A storyboard is a text file that gives the equipment, the stacks and then the cues. A *stack* is some
projectors that are aimed at the same place. A *cue* changes one stack to a new *scene*, which is all
that the stack is then to show. This storyboard runs with the demo's pictures:

    # The equipment. These five lines are the defaults, and can be left out.
    slide 480x320    # pixels in the preview. Pictures are scaled to fit
    travel 1.2       # seconds for a tray to move by one slot
    warmup 0.3       # for a lamp that was off to be ready
    afterglow 0.4    # for a lamp to stop glowing
    tray 80          # slots

    # Each stack has a name and a number of projectors. Where stacks overlap, light adds up.
    stack left 2
    stack right 4 at 480,0

    # The cues come in order of time.
    0:00    left   cut         day-west.png
    0:01    right  dissolve 2  day-mill.png
    0:04.5  right  animate 0.2 x5  day-mill.png+sails-1.png day-mill.png+sails-2.png day-mill.png+sails-3.png
    0:10    right  dissolve 1  day-mill.png+1887.png@60%
    0:12    left   dissolve 2  black
    0:15    end

A scene is `black`, or PNG files joined by `+`, each with its lamp's dimmer at 100% unless `@` gives less.
`cut` changes the scene at once, and `dissolve 2` fades to it over two seconds. `animate 0.2 x5` cuts to
the next scene every 0.2 seconds, goes through them all for five *rounds*, and stays on the last.

A projector shows the slide that's in its *gate*, in front of the lamp. To change that slide, it needs the
afterglow, the travel and the warmup, one after the other, but it can show the same one again at once. So
a quick animation needs a projector for each of its pictures.

A picture's orientation tag is ignored, so save it the way up that it should be shown.

## Running all day

With `loop` in place of `end`, the trays go home to slot 1 and the show starts again by itself. The
loop's time is the next showing's 0:00, and each stack's last scene has to be `black`. With `0:45 loop`,
the demo's summary gains

    loop: every 0:45.00, and no sooner than 0:38.75

Once its last slide has faded out, each tray takes the shorter way round to slot 1. That depends on
its size, so use trays of exactly the size in loading.txt. All have to be at rest one warmup before the
loop's time, and the loop is never put off for them. With `0:38 loop`, the command exits with 1:

    slideshow: line 38: the loop at 0:38.00 doesn't fit on east: projector 5 can't start again until 0:38.75

For a loop, cues.bin holds one showing with its moves home. The preview stops at the loop's time, unless
`--to` reaches further. `--from 0:35 --to 0:50` shows the restart.

## Building up a preview

Each run starts the preview afresh, unless it has `--keep-frames`. Then it draws its own frames as
usual, and the show's other frames stay, whether or not their runs had the option.

    tmp/slideshow demo/mill-valley.txt demo/pictures tmp/show --every 1
    tmp/slideshow demo/mill-valley.txt demo/pictures tmp/show --keep-frames --from 17.7 --to 18.3 --every 0.01

The first run draws 39 frames. The second draws 0:18.00 again, so it leaves 99, and its summary ends with

    preview: 61 frames, and 38 kept

If the cues, the equipment or a picture have changed since, the earlier frames are of another show.
They're removed, and it says `0 kept`. NOTES.md says just what counts as a change. A damaged cues.bin or
stamp may cost the frames too.

Any file in frames/ that's named like a frame, with eight digits and .png, is taken for one. So it may
be counted as kept, or removed.

## How far to trust it

You can rely on these, so long as your projectors keep to the times in your storyboard. The proofs are of
the simulated projector in src/projector.stet, and not of a real one.

- **A tray never moves while its lamp glows.** That's proved.
- **Every cue shows your slides, as bright as you asked, at the time that you wrote.** That's checked on
  every run, before anything is written.
- **If your show doesn't fit, the cue that's reported is the first in trouble.** That's proved. But if
  you're told that trays are full, another way of loading them might still play it.
- **A loop looks the same in every showing, however long it runs.** Its first showing is checked on every
  run, and it's proved that the rest follow.

It's only tested that your storyboard and pictures are read rightly, that the files are written rightly,
and that the preview looks as it should. The rest of this section has the details.

### What's proved

These hold for every storyboard, once it has been read. The *planner* is the part of the program that
loads the trays and times the orders. An *order* tells one projector to warm its lamp, to fade, or to move
its tray.

- A projector refuses any order that would move its tray while its lamp glows. It only goes backward, or
  to an empty slot, on an order to go home.
- It never has to refuse the planner's orders, which always wait for the afterglow, the travel and the
  warmup. No tray gets more slides than it holds.
- Every fade starts at exactly the time of a cue for its stack, and has that cue's length. In the plan,
  each cue's slides are in the gates and sent to the brightness that it asks for, and the stack's other
  lamps are sent to black.
- No show with an *impossible* cue is accepted. That's one that cuts into the cue before it on its
  stack, or needs more projectors than the stack has. It needs one for each picture in its scene, and one
  for each that went out too recently for a change of slide. The first impossible cue is the one that's
  reported, unless trays are full before it.
- Full trays are reported only if, as the planner has loaded them, no projector can take the slide, and
  one whose lamp is out or fading out has no slot left.
- In a loop, each projector gets the orders that it would with `end`, and then takes the shorter way
  home, with no pause once it may move. It's at rest when the track starts again.
- A loop is refused as too soon just when a projector wouldn't be at rest by then. The planner picks the
  last to come to rest, the lowest in a tie, and the time that it needs. A loop is never put off.
- Each new frame is drawn from the projectors as the track leaves them at that frame's time.
- No dissolve or step of an animation runs past 99:59:59.99. For those that take a single tick, that's
  only tested.

It's also proved that no file can make the readers of storyboards and PNG files crash or hang. That leaves
out running out of memory, and a small file can ask for gigabytes.

### What's checked on every run

The proofs about the planner stop at its plan. So each run rehearses the show: it reads the track's bytes
back, plays them on the loaded trays, and stops if anything is wrong. That the planner's track always
passes is only tested.

It's proved that the rehearsal overlooks nothing. If it passes, no order was refused, and in every tick of
the show and the track, each stack's dimmers show just what the cues ask for. So each cue's scene is fully
up from the end of its fade. For a loop, no order is refused in any later showing either, and every
projector has the same slot and the same glow as it had one showing earlier.

### What's only tested

- **Reports.** On small shows, a search of every loading finds none that plays an impossible cue. The cue
  at which trays are full is compared with a model of the planner's loading. A cue that's moved to the
  time in its report is rid of that trouble, and no sooner. The words in a report have examples only.
- **Loops.** A loop's light, with its afterglow, is that of the same show with `end`. The summary's
  soonest time is accepted, and a tick sooner isn't. A loop whose stack doesn't end in black is refused.
- **The two files.** Generated shows are played from loading.txt and cues.bin by readers of the tests'
  own, and compared with the storyboard and the frames. Loops are played three times. Other tests check
  the track's size, and that it reads back as it was written.
- **Reading and drawing.** The readers give the right cues and pixels, and pictures are scaled rightly.
  Frames have the right times and names, each stack's light falls where it's aimed and adds up rightly,
  and the projectors are drawn as they stand.
- **Keeping frames.** `--keep-frames` keeps the show's own frames and no others, even if the storyboard is
  reworded, and its two counts add up to the frames in the folder. The stamp tells shows apart by a 64-bit
  hash. If that matches, the frames aren't read, so a damaged one is kept.
- **Crashes and disk errors.** After one, a cue track is only found beside its own loading lists,
  `--keep-frames` keeps no frame of another show, and a run without it leaves just its own files. A power
  cut can lose frames. Only the order of some steps is proved: removing the old track and clearing away
  frames are synced to disk before anything is saved, and a stamp is saved before any frame is drawn.
- **Paused runs.** A run that's paused while OUT is moved aside finishes in its own folder, and leaves the
  new one alone. That's tried before each of its file operations.

## Size and speed

On four cores it draws about 75 frames a second at 1920x1080. A 24-minute show of 1,200 six-megapixel
pictures on 15 projectors, with a frame for each second, takes 17 seconds and 700 MB. Every picture is
kept in memory at the size of a slide, and each cue or step of an animation takes about 350 bytes.

To preview a later showing, it plays all those before it. The demo takes about a second to get to the
hundredth hour. Keeping 300,000 frames takes under two seconds and 60 MB.

Dissolves take a few bytes of track a second. An animation takes about as much as its first round or two
would, however long it runs, though one that changes slides can take more rounds to settle. But
animations that run at once, and seldom fall into step, take 2 or 3 bytes for every step.

## Changing the program

NOTES.md has the rules that must always hold, and the finer rules and limits. Check a change with
`stet prove --thorough` and then `stet test --thorough --scripts`.

A run starts in src/main.stet, and goes through these modules of src/ in turn.

| To | It calls | Which uses |
|-|-|-|
| read the storyboard | storyboard_read | storyboard, clock |
| plan the show | scheduler | planner, tray, homing, track |
| encode and rehearse the track | scheduler | track_format and its folder, rehearsal, bank, projector |
| read the pictures | png_read, mount | picture, inflate, zlib |
| choose the frames that stay | out_folder | held_folder, out_names, kept_frames, stamp |
| write the frames and lists | out_folder | frame_files, preview, light, panel, png_write, deflate, loading |

Nothing in src/proofs/ runs. It has the longer proofs and the terms that they need, while each claim sits
on the code that it's about.

A module's tests are beside it, in a .tests file. Those in src/main.tests and src/end_to_end/ run the whole
command on a simulated machine, and the scripts in test/ run the built program. src/sketches.tests
generates shows for the tests, and src/booth.tests is their own player.
