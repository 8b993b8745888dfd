// Plays shows in the tests' own booth, from loading.txt and cues.bin as the tool wrote them.
import server/scenarios { read_file, read_file_bytes, run_command, write_file }
import ../booth { Unit }
import ../clock
import ../light { Beam }
import ../picture { Color, Picture }
import ../png_read
import ../png_write
import ../projector { Timing }
import ../sketches { Drawn, Name, Sketch, Step, level_wanted }
import ./machine { flat_png, with_tool, written_show }

type Slots = Int where 1 <= it <= 6

const frame_step = 13
const loop_showings = 3

fn dot_of(name: Name) -> Picture {
  Picture { width: 1, height: 1, rgb: [u8(40 + 25 * Int(name)), u8(140 - 20 * Int(name)), 90] }
}

fn write_dots() {
  for name in Name.all {
    write_file("art/{name.name}", png_write.encode(dot_of(name)))
  }
}

// The light of all the lamps, on one spot.
fn spot_lit_by(units: [Unit]) -> Color {
  beams = units.filter_map(unit => {
    name = try Name.from_name(try unit.picture())
    Beam { slide: Int(name), x: 0, y: 0, glow: unit.projector.glow() }
  })

  var screen = Picture.black(1, 1)
  light.project(beams, Name.all.map(dot_of), edit screen)
  screen.get(0, 0)
}

// The lines that go ahead of a sketch's own.
fn settings(slots: Slots) -> Text { "slide 1x1\ntray {slots}\n" }

// Runs the tool on a sketch, and takes out each line that it reports. Returns what's left.
fn write_show(whole: Sketch, slots: Slots) -> Sketch {
  write_dots()
  whole.without_troubled_lines(sketch => {
    write_file("show.txt", settings(slots) + sketch.storyboard_text())
    run = run_command("show.txt art out --every {clock.format(frame_step)}")
    if run.exit_code == 0 { return none }

    expect run.exit_code == 1 and read_file("out/loading.txt") is none
    line = run.stderr.trim_prefix("slideshow: line ").cut(':').0.to_int() else panic("no line")
    line - settings(slots).lines().size
  })
}

fn check_levels(bank: [Unit], stack_count: Size, steps: [Step], now: Int) {
  for stack in 0..stack_count {
    for name in Name.all {
      holders = bank.filter(unit => unit.stack == "s{stack}" and unit.picture() == name.name)
      expect holders.sum(unit => unit.projector.level()) == level_wanted(steps, stack, name, now)
    }
  }
}

fn check_frame(bank: [Unit], now: Int) {
  if now >= 0 and now % frame_step == 0 {
    frame = read_file_bytes("out/frames/{now.zero_pad(8)}.png") else panic("a frame is missing")
    expect png_read.decode(frame).get(0, 0) == spot_lit_by(bank)
  }
}

// Fills the trays from loading.txt and plays cues.bin, which is a loop if it has a period. Checks
// each tick against the sketch and the frames, and returns the projectors and the last tick.
fn play_and_check(sketch: Sketch, slots: Slots, period: Size? = none) -> (List<Unit>, Int) {
  (some(bytes), some(lists)) = written_show() else panic("a file is missing")
  timing = Timing { travel: sketch.travel, warmup: sketch.warmup, afterglow: sketch.afterglow }
  var units = booth.load(lists, timing, slots, period)
  steps = sketch.steps()
  end = booth.play(
    bytes,
    edit units,
    (now, bank) => {
      time = if now >= 0 and period is some(ticks) { now % ticks } else { now }
      check_levels(bank, sketch.stacks.size, steps, time)
      check_frame(bank, now)
    },
    showings: if period is none { none } else { loop_showings },
  )

  (units, end)
}

test "trays filled from loading.txt play cues.bin as the storyboard and the frames say" (
  drawn: Drawn,
  slots: Slots,
) with scenarios {
  with_tool(() => {
    sketch = write_show(drawn.sketch(), slots)
    if sketch.lines.is_empty() { return }

    (units, end) = play_and_check(sketch, slots)
    expect units.size == sketch.stacks.sum() and units.all(unit => unit.slides.size <= slots)
    expect end == sketch.steps().map(step => step.at + max(step.length, sketch.afterglow)).max()

    // No slide is loaded for nothing.
    expect units.all(unit => unit.projector.slot == max(unit.slides.size - 1, 0))
  })
}

test "the two files play a loop again and again, at the soonest time in its summary" (
  drawn: Drawn,
  slots: Slots,
) with scenarios {
  set_time_limit(120s)
  with_tool(() => {
    write_dots()
    sketch = drawn.sketch().ending_in_black().fitted(slots)
    start = settings(slots) + sketch.storyboard_text()
    write_file("show.txt", start + "20 loop")
    printed = run_command("show.txt art out --no-frames").stdout
    period = clock.parse(printed.words().last() else "") else panic("there's no soonest time")

    write_file("show.txt", "{start}{clock.format(period)} loop")
    frames = "--every {clock.format(frame_step)} --to {clock.format(loop_showings * period)}"
    expect run_command("show.txt art out {frames}").exit_code == 0

    (units, end) = play_and_check(sketch, slots, period)
    expect end == loop_showings * period - sketch.warmup - 1
    expect units.all(unit => unit.projector.slot == 0 and not unit.projector.is_moving())
  })
}

test "the two files play a long animation step for step" with scenarios {
  (ending, period, showings) = each(("end", none, none), ("loop", some(4000), some(2)))

  // One lamp pulses, or 100 slides go round three projectors.
  (projectors, pictures) = each((1, 1), (3, 100))
  with_tool(() => {
    for picture in 0..pictures { write_file("art/{picture}", flat_png([1, 2, 3])) }
    steps = List.filled_by(100, index => "{index % pictures}@{index + 1}%").join(" ")
    write_file(
      "show.txt",
      "slide 1x1\ntray 200\ntravel 0.03\nwarmup 0.03\nafterglow 0.03\nstack s {projectors}\n"
        + "0 s animate 0.05 x5 {steps}\n25 s cut black\n40 {ending}",
    )

    expect run_command("show.txt art out --no-frames").exit_code == 0
    (some(bytes), some(lists)) = written_show() else panic("a file is missing")
    expect bytes.size < 700

    var units = booth.load(lists, Timing { travel: 3, warmup: 3, afterglow: 3 }, 200, period)
    _ = booth.play(bytes, edit units, (now, bank) => {
      time = if period is some(ticks) { now % ticks } else { now }
      step = time / 5 % 100
      lit = bank.filter(unit => unit.projector.level() > 0)
      expect lit.size == Int(0 <= time < 2500)
      expect lit.all(unit => {
        unit.picture() == "{step % pictures}" and unit.projector.level() == 10 * (step + 1)
      })
    }, showings)
  })
}
