// Runs that are refused, or can't write: their messages and exit codes, and what they leave.
import server/scenarios { read_file, read_file_bytes, run_command, start_command, write_file }
import ./machine { files_in_out, refusal, show_text, with_tool }

test "a show that doesn't fit exits with 1, and writes nothing" with scenarios {
  with_tool(() => {
    write_file("show.txt", "stack s 1\n0 s cut a.png\n2 s cut b.png")
    expect run_command("show.txt art out") == refusal(
      1,
      "line 3: the cue at 0:02.00 doesn't fit on s: b.png needs a projector, and all of them are lit",
    )

    expect read_file("out/loading.txt") is none and read_file_bytes("out/cues.bin") is none
  })
}

test "a storyboard that's wrong or missing exits with 2" with scenarios {
  with_tool(() => {
    write_file("show.txt", "stack s 2\n0 t cut a.png")
    expect run_command("show.txt art out") == refusal(2, "line 2: there's no stack named t")
    write_file("show.txt", [u8(0xff)])
    expect run_command("show.txt art out") == refusal(2, "the storyboard isn't UTF-8 text")
    expect run_command("x art out") == refusal(2, "\"x\": no such file or folder")
  })
}

test "a refusal has its exit code, its line and its reason" with scenarios {
  (text, exit_code, message) = each(
    (
      "stack spare 1\nstack screen 1\n0 screen cut a.png\n5 loop\n",
      2,
      "line 4: the show can't loop, since the last scene on screen isn't black",
    ),
    (
      "tray 1\nstack s 2\n0 s cut a.png\n5 s cut b.png\n10 s cut c.png\n",
      1,
      "line 5: the cue at 0:10.00 doesn't fit on s: the projectors that are free for c.png have full trays",
    ),
    (
      "stack s 2\n0 s cut a.png+b.png+c.png\n",
      1,
      "line 2: the cue at 0:00.00 doesn't fit on s: the scene has 3 slides, and the stack has only 2 projectors",
    ),
    (
      "stak s 1\n0 s cut black\n",
      2,
      "line 1: expected a time, or slide, travel, warmup, afterglow or tray and a value, or `stack NAME PROJECTORS`",
    ),
    (
      "stack s 1\n99:59:59.96 s animate 0.01 x2 black black\n",
      2,
      "line 2: the animation runs past 99:59:59.99",
    ),
  )

  with_tool(() => {
    write_file("show.txt", text)
    expect run_command("show.txt art out --no-frames") == refusal(u8(exit_code), message)
  })
}

test "times for frames that make no sense exit with 2" with scenarios {
  with_tool(() => {
    expect run_command("show.txt art out --every 0") == refusal(2, "--every can't be 0")
    expect run_command("show.txt art out --from 6")
      == refusal(2, "--from is after 0:05.00, where the frames end")
    expect run_command("show.txt art out --to 1.001")
      == refusal(2, "--to takes a time such as 1:30.25, in whole hundredths of a second")
  })
}

test "a picture that can't be used exits with 2, and writes nothing" with scenarios {
  with_tool(() => {
    write_file("art/b.png", "a JPEG")
    expect run_command("show.txt art out") == refusal(2, "b.png: it isn't a PNG file")
    write_file("show.txt", "stack s 1\n0 s cut ../show.txt")
    expect run_command("show.txt art out")
      == refusal(2, "../show.txt isn't inside the folder of pictures")
    write_file("show.txt", "stack s 1\n0 s cut d.png")
    expect run_command("show.txt art out") == refusal(2, "\"art/d.png\": no such file or folder")
    expect read_file("out/loading.txt") is none
  })
}

test "an input is never written over" with scenarios {
  with_tool(() => {
    for name in ["loading.txt", "cues.bin", ".preview-stamp"] {
      write_file(name, show_text)
      expect run_command("{name} art .") == refusal(2, "{name} is where the output goes")
      expect read_file(name) == show_text
    }

    expect run_command("show.txt art out").exit_code == 0
    write_file("show.txt", "stack s 1\n0 s cut 00000000.png")
    expect run_command("show.txt out/frames out")
      == refusal(2, "out/frames/00000000.png is where the output goes")
  })
}

test "a run that's refused keeps every file, even if its show is another" with scenarios {
  (keep, counts) = each(("", "2 frames"), ("--keep-frames", "2 frames, and 0 kept"))
  with_tool(() => {
    first = run_command("show.txt art out --every 4 {keep}")
    expect first.exit_code == 0 and first.stderr == ""
    expect first.stdout.ends_with("preview: {counts}\n")

    write_file("out/frames/.00000100.png.9dfabf652ab23a17.saving~", "half a frame")
    before = files_in_out()
    for (cue, options, exit_code) in [
      ("cut a.png+b.png", "", 1),
      ("wipe a.png", "", 2),
      ("cut d.png", "", 2),
      ("cut a.png", "--from 9", 2),
    ] {
      write_file("show.txt", "stack s 1\n0 s {cue}")
      expect run_command("show.txt art out {keep} {options}").exit_code == exit_code
      expect files_in_out() == before
    }
  })
}

test "output that can't be written exits with 3" with scenarios {
  with_tool(() => { expect run_command("show.txt art other.txt").exit_code == 3 })
}

test "a summary that can't be printed exits with 3, and the show is still written" with scenarios {
  with_tool(() => {
    process = start_command("show.txt art out --no-frames", has_piped_output: true)
    process.close_output()
    expect process.wait_for_exit(10s) == 3
    expect process.stderr().starts_with("slideshow: the show is written, but ")
    expect read_file_bytes("out/cues.bin") is not none
  })
}
