// Ordinary runs of the real main, on a simulated machine. end_to_end/ has a file for each other
// subject.
import server/scenarios { CommandResult, read_file, read_file_bytes, run_command, write_file }
import ./end_to_end/machine {
  black_show, black_summary, flat_png, refusal, screen_at, show_text, with_tool,
}

test "a show's loading lists and cue track are written" with scenarios {
  with_tool(() => {
    expect run_command("show.txt art out") == CommandResult {
      stdout: "4 cues in 0:05.00, with 4 slides in 3 trays\ncue track: 33 bytes, 6.6 a second\n"
        + "preview: 51 frames\n",
    }

    expect read_file("out/loading.txt") == """
      Set every tray to slot 1 before the track starts.

      Projector 1 (left 1 of 2): 2 slides
          1  a.png
          2  c.png

      Projector 2 (left 2 of 2): 1 slide
          1  b.png

      Projector 3 (right 1 of 2): 1 slide
          1  a.png

      Projector 4 (right 2 of 2): 0 slides

      """

    bytes = read_file_bytes("out/cues.bin") else panic("there's no track")
    _ = rehearsal.rehearse(storyboard_read.parse(show_text), [[0, 2], [1], [0], []], bytes)
  })
}

test "the frames show cuts, dissolves, overlaps and afterglow" with scenarios {
  with_tool(() => {
    expect run_command("show.txt art out --every 0.5").exit_code == 0
    expect screen_at(0) == [[255, 0, 0], [255, 0, 0], [0, 0, 0]]
    expect screen_at(150) == [[185, 185, 0], [255, 185, 0], [255, 0, 0]]
    expect screen_at(200) == [[0, 255, 0], [255, 255, 0], [255, 0, 0]]
    expect screen_at(400) == [[0, 97, 255], [255, 97, 255], [255, 0, 0]]
    expect screen_at(500) == [[0, 0, 255], [255, 0, 255], [255, 0, 0]]
  })
}

test "a slide is as wide and as high as the storyboard says" with scenarios {
  with_tool(() => {
    write_file("show.txt", "slide 3x1\nstack s 1 at 0,1\n0 s cut a.png")
    expect run_command("show.txt art out --from 0.2 --to 0.2").stdout.ends_with(" 1 frame\n")
    expect screen_at(20) == [[0, 0, 0], [255, 0, 0], [0, 0, 0]]
  })
}

test "a run leaves just its own frames, and files that aren't frames" with scenarios {
  with_tool(() => {
    expect run_command("show.txt art out --every 0.01 --to 9").stdout.ends_with("501 frames\n")
    expect screen_at(256) == screen_at(200) and screen_at(500) is not none
    mine = ["best.png", "1887.png", "windmill.png", "00000010.txt"]
    for name in mine { write_file("out/frames/{name}", "mine") }

    expect run_command("show.txt art out --from 1.95 --to 0:02.2").exit_code == 0
    expect List.filled_by(600, tick => tick).filter(tick => screen_at(tick) is not none)
      == [195, 205, 215]

    expect run_command("show.txt art out --no-frames").stdout.ends_with("preview: 0 frames\n")
    expect screen_at(195) is none and mine.all(name => read_file("out/frames/{name}") == "mine")
  })
}

test "a run removes a frame that an interrupted one had half written" with scenarios {
  with_tool(() => {
    leftover = "out/frames/.00001059.png.9dfabf652ab23a17.saving~"
    write_file(leftover, "half a frame")
    expect run_command("show.txt art out --no-frames").exit_code == 0
    expect read_file(leftover) is none
  })
}

test "a picture's name may be any spelling of a path inside the folder" with scenarios {
  with_tool(() => {
    write_file("art/old/d.png", flat_png([1, 2, 3]))
    for name in ["old/d.png", "./old/d.png", "old/./d.png", "old//d.png"] {
      write_file("show.txt", "slide 3x3\nstack s 1\n0 s cut {name}")
      expect run_command("show.txt art out --to 0").exit_code == 0
      expect screen_at(0) == List.filled(3, [u8(1), 2, 3])
    }

    write_file("d.png", flat_png([1, 2, 3]))
    for name in ["./../d.png", "old/../../d.png", "/d.png"] {
      write_file("show.txt", "stack s 1\n0 s cut {name}")
      expect run_command("show.txt art out")
        == refusal(2, "{name} isn't inside the folder of pictures")
    }
  })
}

test "an animation with 86 steps in a round takes under 400 bytes" with scenarios {
  with_tool(() => {
    steps = List.filled_by(86, index => "a.png@{index + 1}%").join(" ")
    write_file("show.txt", "stack s 1\n0 s animate 0.1 x100 {steps}")
    expect run_command("show.txt art out --no-frames").exit_code == 0
    expect read_file_bytes("out/cues.bin")?.size is some(0..400)
  })
}

test "a cue may come as an animation finishes, or finish as the clock does" with scenarios {
  (cues, summary) = each(
    (
      "0 s animate 0.2 x50 black black black\n30 s cut black",
      "151 cues in 0:30.40, with 0 slides in 0 trays\ncue track: 8 bytes, 0.3 a second",
    ),
    (
      "99:59:58.99 s dissolve 1 black",
      "1 cue in 99:59:59.99, with 0 slides in 0 trays\ncue track: 10 bytes, 0.0 a second",
    ),
  )

  with_tool(() => {
    write_file("show.txt", "stack s 1\n{cues}\n")
    expect run_command("show.txt art out --no-frames")
      == CommandResult { stdout: "{summary}\npreview: 0 frames\n" }
  })
}

test "an OUT that ends in /. is the folder itself" with scenarios {
  with_tool(() => {
    write_file("show.txt", black_show)
    expect run_command("show.txt art new/. --every 1")
      == CommandResult { stdout: "{black_summary}6 frames\n" }
    expect run_command("show.txt art new --keep-frames --no-frames")
      == CommandResult { stdout: "{black_summary}0 frames, and 6 kept\n" }
  })
}
