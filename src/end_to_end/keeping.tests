// Which frames stay with --keep-frames.
import server/scenarios { CommandResult, read_file, run_command, write_file }
import ./machine {
  add_frames, black_show, black_summary, files_in_out, flat_png, frames_in_out, fresh_frames, paint,
  refusal, reword_show, screen_at, show_text, two_stacks, with_tool,
}

test "a preview is built up a piece at a time" with scenarios {
  with_tool(() => {
    write_file("show.txt", black_show)
    for (options, expected) in [
      ("--every 1", CommandResult { stdout: "{black_summary}6 frames\n" }),
      (
        "--keep-frames --from 1.5 --to 2.5",
        CommandResult { stdout: "{black_summary}11 frames, and 5 kept\n" },
      ),
      ("--keep-frames --from 9", refusal(2, "--from is after 0:05.00, where the frames end")),
      (
        "--keep-frames --no-frames",
        CommandResult { stdout: "{black_summary}0 frames, and 16 kept\n" },
      ),
      ("--to 0.2", CommandResult { stdout: "{black_summary}3 frames\n" }),
      ("--keep-frames --from 5", CommandResult { stdout: "{black_summary}1 frame, and 3 kept\n" }),
    ] {
      expect run_command("show.txt art out {options}") == expected
    }
  })
}

test "a loop's frames from later showings are kept" with scenarios {
  with_tool(() => {
    write_file("show.txt", black_show.replace("end", "loop"))
    write_file("out/frames/notes.txt", "Look at the restart.\n")
    loop_line = "loop: every 0:05.00, and no sooner than 0:00.01\n"
    expect run_command("show.txt art out --keep-frames --from 6 --to 7 --every 0.5")
      == CommandResult { stdout: "{black_summary}3 frames, and 0 kept\n{loop_line}" }
    expect run_command("show.txt art out --keep-frames --every 5")
      == CommandResult { stdout: "{black_summary}2 frames, and 3 kept\n{loop_line}" }
    expect read_file("out/frames/notes.txt") == "Look at the restart.\n"
  })
}

test "a kept frame isn't drawn again, and a chosen one is" with scenarios {
  with_tool(() => {
    expect add_frames("--every 2") == "3 frames, and 0 kept"
    for tick in [200, 400] { write_file("out/frames/00000{tick}.png", "marked") }

    expect add_frames("--from 2 --to 3.99 --every 1") == "2 frames, and 2 kept"
    expect screen_at(200) == [[0, 255, 0], [255, 255, 0], [255, 0, 0]]
    expect read_file("out/frames/00000400.png") == "marked"
  })
}

test "only the show's whole frames are kept, and other files are left alone" with scenarios {
  with_tool(() => {
    expect add_frames("--every 5") == "2 frames, and 0 kept"
    mine = ["best.png", "1887.png", "+0000010.png", "000000100.png", "00000010.txt"]
    for name in mine { write_file("out/frames/{name}", "mine") }
    before = files_in_out()

    write_file("out/frames/.00000100.png.9dfabf652ab23a17.saving~", "half a frame")
    write_file("out/frames/00000200.png", "")
    write_file("out/frames/00000501.png", "after the end")
    expect add_frames("--no-frames") == "0 frames, and 2 kept"
    expect files_in_out() == before
  })
}

test "the frames of a show that has changed aren't kept" with scenarios {
  (path, bytes) = each(
    ("show.txt", copy show_text.replace("4 left", "4.5 left").bytes),
    ("show.txt", copy show_text.replace("at 1,0", "at 2,0").bytes),
    ("show.txt", copy show_text.replace("2x2", "3x2").bytes),
    ("art/b.png", flat_png([0, 254, 0])),
  )

  with_tool(() => {
    expect run_command("show.txt art out --every 1").exit_code == 0
    write_file(path, bytes)
    expect add_frames("--to 0") == "1 frame, and 0 kept"
    found = files_in_out()
    expect run_command("show.txt art out --to 0").exit_code == 0
    expect files_in_out() == found
  })
}

test "frames are kept when the stacks get new names, and not when one is moved" with scenarios {
  original = "stack s 1\nstack t 1\n0 s cut black\n0 t cut black\n5 end\n"
  reworded = "# The same show.\nstack west 1\nstack east 1\n0:00 east cut black\n"
    + "0:00 west cut black\n0:05 end\n"

  runs: List<(Text, Str, Str)> = [
    (original, "--every 1", "6 frames"),
    (reworded, "--keep-frames --to 0", "1 frame, and 5 kept"),
    (original.replace("t 1", "t 1 at 480,0"), "--keep-frames --to 0", "1 frame, and 0 kept"),
  ]

  with_tool(() => {
    for (text, options, counts) in runs {
      write_file("show.txt", text)
      expect run_command("show.txt art out {options}") == CommandResult {
        stdout: "2 cues in 0:05.00, with 0 slides in 0 trays\ncue track: 7 bytes, 1.4 a second\n"
          + "preview: {counts}\n",
      }
    }
  })
}

test "frames are kept when lines are swapped, or a stack gets a copy of a picture" with scenarios {
  with_tool(() => {
    write_file("show.txt", two_stacks)
    expect run_command("show.txt art out --every 1").exit_code == 0
    before = frames_in_out()
    reword_show()
    expect add_frames("--to 0") == "1 frame, and 5 kept"
    expect frames_in_out() == before
  })
}

type Seconds = Int where 0 <= it <= 5
type Pace = Int where 1 <= it <= 3
data Run { keep: Bool, no_frames: Bool, from: Seconds, span: Seconds, pace: Pace }
type Change = run(Run) | retouch
type Changes = List<Change> where it.size <= 6

test "the folder and the counts agree with a plain list of times" (changes: Changes)
    with scenarios {
  set_time_limit(120s)
  with_tool(() => {
    retouched = fresh_frames(true)
    plain = fresh_frames(false)
    var times = List.filled_by(6, second => second), is_retouched = false, was_retouched = false
    for change in changes {
      :run(run) = change else {
        is_retouched = not is_retouched
        paint(is_retouched)
        continue
      }

      var drawn = List<Int>()
      if not run.no_frames {
        for second in run.from..=min(run.from + run.span, 5) by run.pace { drawn.push(second) }
      }

      kept = times.filter(at => run.keep and is_retouched == was_retouched and not drawn.has(at))
      times = (drawn + kept).sorted()
      was_retouched = is_retouched

      var options = "--from {run.from} --to {run.from + run.span} --every {run.pace}"
      var ending = "preview: {drawn.size.with_noun("frame", "frames")}"
      if run.no_frames { options.add(" --no-frames") }
      if run.keep {
        options.add(" --keep-frames")
        ending.add(", and {kept.size} kept")
      }

      expect run_command("show.txt art out {options}").stdout.ends_with("{ending}\n")
      expect frames_in_out()
        == times.map(at => if is_retouched { retouched[at] } else { plain[at] })
    }
  })
}
