// These tests run the real main on a simulated machine.
import io
import sim
import server/scenarios {
  CommandResult, check_concurrent, main_host, read_file, read_file_bytes, run_command,
  start_command, write_file,
}
import ./booth { Unit }
import ./end_to_end/machine {
  add_frames, black_summary, files_in, files_in_out, flat_png, frames_in_out, fresh_frames, paint,
  refusal, screen_at, show_text, with_tool, written_show,
}
import ./light { Beam }
import ./picture { Color }
import ./png_write
import ./projector { Timing }
import ./sketches { Drawn, Name, Sketch, Step, level_wanted }

test "a show's loading lists and cue track are written" with scenarios {
  with_tool(() => {
    expect run_command("show.txt art out") == CommandResult {
      stdout: "4 cues in 0:05.00, with 4 slides in 3 trays\ncue track: 33 bytes, 6.6 a second\n"
        + "preview: 51 frames\n",
    }

    expect read_file("out/loading.txt") == """
      Set every tray to slot 1 before the track starts.

      Projector 1 (left 1 of 2): 2 slides
          1  a.png
          2  c.png

      Projector 2 (left 2 of 2): 1 slide
          1  b.png

      Projector 3 (right 1 of 2): 1 slide
          1  a.png

      Projector 4 (right 2 of 2): 0 slides

      """

    bytes = read_file_bytes("out/cues.bin") else panic("there's no track")
    _ = rehearsal.rehearse(storyboard_read.parse(show_text), [[0, 2], [1], [0], []], bytes)
  })
}

test "the frames show cuts, dissolves, overlaps and afterglow" with scenarios {
  with_tool(() => {
    expect run_command("show.txt art out --every 0.5").exit_code == 0
    expect screen_at(0) == [[255, 0, 0], [255, 0, 0], [0, 0, 0]]
    expect screen_at(150) == [[185, 185, 0], [255, 185, 0], [255, 0, 0]]
    expect screen_at(200) == [[0, 255, 0], [255, 255, 0], [255, 0, 0]]
    expect screen_at(400) == [[0, 97, 255], [255, 97, 255], [255, 0, 0]]
    expect screen_at(500) == [[0, 0, 255], [255, 0, 255], [255, 0, 0]]
  })
}

test "a slide is as wide and as high as the storyboard says" with scenarios {
  with_tool(() => {
    write_file("show.txt", "slide 3x1\nstack s 1 at 0,1\n0 s cut a.png")
    expect run_command("show.txt art out --from 0.2 --to 0.2").stdout.ends_with(" 1 frame\n")
    expect screen_at(20) == [[0, 0, 0], [255, 0, 0], [0, 0, 0]]
  })
}

test "a run leaves just its own frames, and files that aren't frames" with scenarios {
  with_tool(() => {
    expect run_command("show.txt art out --every 0.01 --to 9").stdout.ends_with("501 frames\n")
    expect screen_at(256) == screen_at(200) and screen_at(500) is not none
    mine = ["best.png", "1887.png", "windmill.png", "00000010.txt"]
    for name in mine { write_file("out/frames/{name}", "mine") }

    expect run_command("show.txt art out --from 1.95 --to 0:02.2").exit_code == 0
    expect List.filled_by(600, tick => tick).filter(tick => screen_at(tick) is not none)
      == [195, 205, 215]

    expect run_command("show.txt art out --no-frames").stdout.ends_with("preview: 0 frames\n")
    expect screen_at(195) is none and mine.all(name => read_file("out/frames/{name}") == "mine")
  })
}

test "a run removes a frame that an interrupted one had half written" with scenarios {
  with_tool(() => {
    leftover = "out/frames/.00001059.png.9dfabf652ab23a17.saving~"
    write_file(leftover, "half a frame")
    expect run_command("show.txt art out --no-frames").exit_code == 0
    expect read_file(leftover) is none
  })
}

test "a picture's name may be any spelling of a path inside the folder" with scenarios {
  with_tool(() => {
    write_file("art/old/d.png", flat_png([1, 2, 3]))
    for name in ["old/d.png", "./old/d.png", "old/./d.png", "old//d.png"] {
      write_file("show.txt", "slide 3x3\nstack s 1\n0 s cut {name}")
      expect run_command("show.txt art out --to 0").exit_code == 0
      expect screen_at(0) == List.filled(3, [u8(1), 2, 3])
    }

    write_file("d.png", flat_png([1, 2, 3]))
    for name in ["./../d.png", "old/../../d.png", "/d.png"] {
      write_file("show.txt", "stack s 1\n0 s cut {name}")
      expect run_command("show.txt art out")
        == refusal(2, "{name} isn't inside the folder of pictures")
    }
  })
}

test "an animation with 86 steps in a round takes under 400 bytes" with scenarios {
  with_tool(() => {
    steps = List.filled_by(86, index => "a.png@{index + 1}%").join(" ")
    write_file("show.txt", "stack s 1\n0 s animate 0.1 x100 {steps}")
    expect run_command("show.txt art out --no-frames").exit_code == 0
    expect read_file_bytes("out/cues.bin")?.size is some(0..400)
  })
}

test "a cue may come as an animation finishes, or finish as the clock does" with scenarios {
  (cues, summary) = each(
    (
      "0 s animate 0.2 x50 black black black\n30 s cut black",
      "151 cues in 0:30.40, with 0 slides in 0 trays\ncue track: 8 bytes, 0.3 a second",
    ),
    (
      "99:59:58.99 s dissolve 1 black",
      "1 cue in 99:59:59.99, with 0 slides in 0 trays\ncue track: 10 bytes, 0.0 a second",
    ),
  )

  with_tool(() => {
    write_file("show.txt", "stack s 1\n{cues}\n")
    expect run_command("show.txt art out --no-frames")
      == CommandResult { stdout: "{summary}\npreview: 0 frames\n" }
  })
}

test "an OUT that ends in /. is the folder itself" with scenarios {
  with_tool(() => {
    write_file("show.txt", "stack s 1\n0 s cut black\n5 end\n")
    expect run_command("show.txt art new/. --every 1")
      == CommandResult { stdout: "{black_summary}6 frames\n" }
    expect run_command("show.txt art new --keep-frames --no-frames")
      == CommandResult { stdout: "{black_summary}0 frames, and 6 kept\n" }
  })
}

test "two runs into one folder act as if one came after the other" with scenarios {
  with_tool(() => check_concurrent("show.txt art out --every 4", "other.txt art out --every 1"))
}

test "whatever fails, a track is only found beside its own loading lists" with scenarios {
  with_tool(() => {
    expect run_command("show.txt art out --every 4").exit_code == 0
    second = written_show()
    expect run_command("other.txt art out --every 4").exit_code == 0
    first = written_show()

    _ = simulate(() => run_command("show.txt art out --every 4"))
    found = written_show()
    expect found.0 is none or found == first or found == second
  })
}

test "whatever fails, the next run leaves just what it would in a new folder" with scenarios {
  with_tool(() => {
    expect run_command("other.txt art out --every 4").exit_code == 0
    fresh = files_in_out()
    expect fresh.map(file => file.0)
      == [".preview-stamp", "cues.bin", "frames/00000000.png", "loading.txt"]

    // NOTES.md doesn't promise that frames outlast a power cut.
    _ = simulate(except: [:power_loss], () => run_command("show.txt art out --every 4"))
    expect run_command("other.txt art out --every 4").exit_code == 0
    expect files_in_out() == fresh
  })
}

test "two runs that keep frames act as if one came after the other" with scenarios {
  second = each("show.txt art out --every 5", "other.txt art out --to 0")
  with_tool(() => {
    expect run_command("show.txt art out --from 1 --to 1").exit_code == 0
    check_concurrent("show.txt art out --every 4 --keep-frames", "{second} --keep-frames")
  })
}

fn move(from: Path, to: Path) { main_host().run_function(() => io.rename(from, to)) }

test "a run that's paused while OUT is replaced leaves no frame in the new one" with scenarios {
  with_tool(() => {
    retouched = fresh_frames(true)
    paint(false)
    (_, was_paused) = sim.pause_at_file_operation(
      70,
      1m,
      () => run_command("show.txt art out --every 0.25"),
      _ => {
        move("out", "old")
        expect fresh_frames(true) == retouched
      },
    )

    expect was_paused is not none
    expect add_frames("--no-frames") == "0 frames, and 6 kept"
    expect frames_in_out() == retouched
  })
}

const most_file_operations = 150

test "wherever a run is paused and OUT is moved, each folder has only one show" with scenarios {
  set_time_limit(120s)
  operation = each(1..=most_file_operations)
  with_tool(() => {
    expect run_command("other.txt art out --every 1").exit_code == 0
    other = files_in_out()
    expect run_command("show.txt art out --every 4").exit_code == 0
    own = files_in_out()

    (run, was_paused) = sim.pause_at_file_operation(
      operation,
      1m,
      () => run_command("show.txt art out --keep-frames --every 4"),
      _ => {
        move("out", "old")
        expect run_command("other.txt art out --every 1").exit_code == 0
      },
    )

    if was_paused is none { return }
    expect operation < most_file_operations  // So none was left out.

    // A run that hadn't come to OUT yet begins in the new folder, and replaces its show.
    expect run.exit_code == 0 and files_in("old") == own
    expect files_in_out() == other or files_in_out() == own
  })
}

test "a paused run whose frames are swapped for another show's exits with 3" with scenarios {
  with_tool(() => {
    expect run_command("other.txt art other --every 1").exit_code == 0
    others = files_in("other/frames")
    (run, _) = sim.pause_at_file_operation(
      100,
      1m,
      () => run_command("show.txt art out --every 0.25"),
      _ => {
        move("out/frames", "aside")
        move("other/frames", "out/frames")
      },
    )

    expect run.exit_code == 3 and written_show() == (none, none)
    expect files_in("out/frames") == others
  })
}

test "a run into a folder that has a paused run's frames waits for it" with scenarios {
  with_tool(() => {
    expect run_command("other.txt art new --every 1").exit_code == 0
    fresh = files_in("new")
    (_, some(second)) = sim.pause_at_file_operation(
      100,
      1m,
      () => run_command("show.txt art out --every 0.25"),
      _ => {
        move("new/frames", "aside")
        move("out/frames", "new/frames")
        process = start_command("other.txt art new --every 1")
        expect process.wait_for_exit(5s) is none
        process
      },
    ) else panic("the run wasn't paused")

    expect second.wait_for_exit(1m) == 0
    expect files_in("new") == fresh
  })
}

test "whatever fails, a run that keeps frames loses none" with scenarios {
  with_tool(() => {
    before = fresh_frames(false)

    // NOTES.md doesn't promise that frames outlast a power cut.
    _ = simulate(
      except: [:power_loss],
      () => run_command("show.txt art out --keep-frames --every 4"),
    )
    expect add_frames("--no-frames") == "0 frames, and 6 kept"
    expect frames_in_out() == before
  })
}

test "whatever fails as the show changes, no frame of the other show is kept" with scenarios {
  set_time_limit(120s)
  goes_back = each(true, false)
  with_tool(() => {
    retouched = fresh_frames(true)
    plain = fresh_frames(false)
    paint(true)
    _ = simulate(() => run_command("show.txt art out --keep-frames --every 4"))

    paint(not goes_back)
    counts = add_frames("--no-frames")
    found = frames_in_out()
    expect counts == "0 frames, and {found.size} kept"
    expect found.all(frame => not (if goes_back { retouched } else { plain }).has(frame))
  })
}

fn dot_of(name: Name) -> Picture {
  Picture { width: 1, height: 1, rgb: [u8(40 + 25 * Int(name)), u8(140 - 20 * Int(name)), 90] }
}

// The light of all the lamps, on one spot.
fn spot_lit_by(units: [Unit]) -> Color {
  beams = units.filter_map(unit => {
    name = try Name.from_name(try unit.picture())
    Beam { slide: Int(name), x: 0, y: 0, glow: unit.projector.glow() }
  })

  var screen = Picture.black(1, 1)
  light.project(beams, Name.all.map(dot_of), edit screen)
  screen.get(0, 0)
}

type Slots = Int where 1 <= it <= 6

const frame_step = 13

fn write_dots() {
  for name in Name.all {
    write_file("art/{name.name}", png_write.encode(dot_of(name)))
  }
}

// Runs the tool on a sketch, and takes out each line that it reports. Returns what's left.
fn write_show(whole: Sketch, slots: Slots) -> Sketch {
  write_dots()
  settings = "slide 1x1\ntray {slots}\n"
  whole.without_troubled_lines(sketch => {
    write_file("show.txt", settings + sketch.storyboard_text())
    run = run_command("show.txt art out --every {clock.format(frame_step)}")
    if run.exit_code == 0 { return none }

    expect run.exit_code == 1 and read_file("out/loading.txt") is none
    line = run.stderr.trim_prefix("slideshow: line ").cut(':').0.to_int() else panic("no line")
    line - settings.lines().size
  })
}

fn check_levels(bank: [Unit], stack_count: Size, steps: [Step], now: Int) {
  for stack in 0..stack_count {
    for name in Name.all {
      holders = bank.filter(unit => unit.stack == "s{stack}" and unit.picture() == name.name)
      expect holders.sum(unit => unit.projector.level()) == level_wanted(steps, stack, name, now)
    }
  }
}

fn check_frame(bank: [Unit], now: Int) {
  if now >= 0 and now % frame_step == 0 {
    frame = read_file_bytes("out/frames/{now.zero_pad(8)}.png") else panic("a frame is missing")
    expect png_read.decode(frame).get(0, 0) == spot_lit_by(bank)
  }
}

test "trays filled from loading.txt play cues.bin as the storyboard and the frames say" (
  drawn: Drawn,
  slots: Slots,
) with scenarios {
  with_tool(() => {
    sketch = write_show(drawn.sketch(), slots)
    if sketch.lines.is_empty() { return }

    (some(bytes), some(lists)) = written_show() else panic("a file is missing")
    timing = Timing { travel: sketch.travel, warmup: sketch.warmup, afterglow: sketch.afterglow }
    var units = booth.load(lists, timing, slots)
    expect units.size == sketch.stacks.sum() and units.all(unit => unit.slides.size <= slots)

    steps = sketch.steps()
    end = booth.play(bytes, edit units, (now, bank) => {
      check_levels(bank, sketch.stacks.size, steps, now)
      check_frame(bank, now)
    })

    expect end == steps.map(step => step.at + max(step.length, sketch.afterglow)).max()

    // No slide is loaded for nothing.
    expect units.all(unit => unit.projector.slot == max(unit.slides.size - 1, 0))
  })
}

test "the two files play a loop again and again, at the soonest time in its summary" (
  drawn: Drawn,
  slots: Slots,
) with scenarios {
  set_time_limit(120s)
  with_tool(() => {
    write_dots()
    sketch = drawn.sketch().ending_in_black().fitted(slots)
    start = "slide 1x1\ntray {slots}\n{sketch.storyboard_text()}"
    write_file("show.txt", start + "20 loop")
    printed = run_command("show.txt art out --no-frames").stdout
    period = clock.parse(printed.words().last() else "") else panic("there's no soonest time")

    write_file("show.txt", "{start}{clock.format(period)} loop")
    frames = "--every {clock.format(frame_step)} --to {clock.format(3 * period)}"
    expect run_command("show.txt art out {frames}").exit_code == 0

    (some(bytes), some(lists)) = written_show() else panic("a file is missing")
    timing = Timing { travel: sketch.travel, warmup: sketch.warmup, afterglow: sketch.afterglow }
    var units = booth.load(lists, timing, slots, period)
    steps = sketch.steps()
    end = booth.play(bytes, edit units, (now, bank) => {
      check_levels(bank, sketch.stacks.size, steps, if now < 0 { now } else { now % period })
      check_frame(bank, now)
    }, showings: 3)

    expect end == 3 * period - sketch.warmup - 1
    expect units.all(unit => unit.projector.slot == 0 and not unit.projector.is_moving())
  })
}

test "the two files play a long animation step for step" with scenarios {
  (ending, period, showings) = each(("end", none, none), ("loop", some(4000), some(2)))

  // One lamp pulses, or 100 slides go round three projectors.
  (projectors, pictures) = each((1, 1), (3, 100))
  with_tool(() => {
    for picture in 0..pictures { write_file("art/{picture}", flat_png([1, 2, 3])) }
    steps = List.filled_by(100, index => "{index % pictures}@{index + 1}%").join(" ")
    write_file(
      "show.txt",
      "slide 1x1\ntray 200\ntravel 0.03\nwarmup 0.03\nafterglow 0.03\nstack s {projectors}\n"
        + "0 s animate 0.05 x5 {steps}\n25 s cut black\n40 {ending}",
    )

    expect run_command("show.txt art out --no-frames").exit_code == 0
    (some(bytes), some(lists)) = written_show() else panic("a file is missing")
    expect bytes.size < 700

    var units = booth.load(lists, Timing { travel: 3, warmup: 3, afterglow: 3 }, 200, period)
    _ = booth.play(bytes, edit units, (now, bank) => {
      time = if period is some(ticks) { now % ticks } else { now }
      step = time / 5 % 100
      lit = bank.filter(unit => unit.projector.level() > 0)
      expect lit.size == Int(0 <= time < 2500)
      expect lit.all(unit => {
        unit.picture() == "{step % pictures}" and unit.projector.level() == 10 * (step + 1)
      })
    }, showings)
  })
}
