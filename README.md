# Many Projector Slide Show

Schedules a show for a bank of slide projectors. From pictures and a timed storyboard, it decides which
slide goes in which tray, and when each motor and lamp has to start. It then plays the cue track on
simulated projectors, and draws what the audience would see.

    stet build -o tmp/slideshow
    tmp/slideshow demo/mill-valley.txt demo/pictures tmp/show

That prints

    48 cues in 0:38.00, with 13 slides in 9 trays
    cue track: 150 bytes, 3.9 a second
    preview: 381 frames

and writes these in tmp/show:

- **loading.txt** lists each projector's slides, slot by slot.
- **cues.bin** is the cue track. Its format is at the top of src/track.stet.
- **frames/** has a PNG for every tenth of a second, so 00001810.png is 0:18.10. Below the screen is
  each projector, with its slot's number. A lamp is dull red while it's on but unseen, and a tray is
  blue while it moves.

`--every`, `--from` and `--to` choose the frames, and `--no-frames` leaves them out. To see every tick
of the windmill's first quick turn:

    tmp/slideshow demo/mill-valley.txt demo/pictures tmp/show --from 17.7 --to 18.3 --every 0.01

It exits with 1 if the show doesn't fit, 2 for a bad storyboard, picture or option, and 3 if it can't
write. With only two projectors for its sails, the demo gets

    slideshow: line 25: the cue at 0:16.90 doesn't fit on sails: no projector can have sails-3.png ready until 0:18.25

## The storyboard

    # The equipment. These five lines are the defaults, and can be left out.
    slide 480x320    # pixels in the preview. Pictures are scaled to fit
    travel 1.2       # seconds for a tray to move by one slot
    warmup 0.3       # for a lamp that was off to be ready
    afterglow 0.4    # for a lamp to stop glowing
    tray 80          # slots

    # A stack is some projectors that are aimed at the same place. Where stacks overlap, light adds up.
    stack left 2
    stack right 4 at 480,0

    # The cues, in order of time. Each says all that its stack is to show.
    0:00    left   cut         day-west.png
    0:01    right  dissolve 2  day-mill.png
    0:04.5  right  animate 0.2 x5  day-mill.png+sails-1.png day-mill.png+sails-2.png day-mill.png+sails-3.png
    0:10    right  dissolve 1  day-mill.png+1887.png@60%
    0:12    left   dissolve 2  black
    0:15    end

A scene is `black`, or PNG files joined by `+`, each with its dimmer at 100% unless `@` gives less.
`animate 0.2 x5` cuts to the next scene every 0.2 seconds, five times through, and stays on the last.
A projector needs afterglow + travel + warmup to change its slide, but can show the same one again at
once. So a quick animation needs a projector for each of its pictures.

## How far to trust it

**Proved,** of the simulated projector and the planner's bookings:
- Whatever commands a projector gets, its tray never moves while its lamp glows. It refuses them.
- The waits for a change of slide are always long enough: after them no command is refused, and the
  next slide reaches its level by the end of its fade.
- No tray is booked with more slides than it holds, or with two slides closer than those waits.
  Turning the bookings into a track and a list isn't proved.

**Checked on every run,** before anything is written: the track's bytes are decoded and played on the
loaded trays. No command may be refused, and in every hundredth of a second each stack's dimmers have to
show just the slides that the cues ask for, at their levels. It's proved that this comparison overlooks
no picture.

**Only tested:**
- The cue that's reported is the first in trouble, and no other loading would have got past it, unless
  trays are full. This is compared with a search of every loading, on small shows.
- Reading storyboards and PNG files, scaling, the text of the loading lists, and writing frames.
- The tables of light, against the same sum in floating point.
- After a crash or a disk error, a cue track is only found beside its own loading lists.

## Size and speed

On four cores it draws about 75 frames a second at 1920x1080. A 24-minute show of 1,200 six-megapixel
pictures on 15 projectors, with a frame for each second, takes 17 seconds and 700 MB. Every picture is
kept in memory at the size of a slide, and each cue or step of an animation takes about 350 bytes.
