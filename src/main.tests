// These tests run the real main on a simulated machine.
import server/scenarios {
  CommandResult, check_concurrent, read_file, read_file_bytes, run_command, write_file,
}

const show_text = """
  stack left 2
  stack right 2
  0 left cut a.png
  1 left dissolve 1 b.png
  1 right cut a.png
  4 left cut c.png
  5 end
  """

fn with_tool(scene: fn()) {
  other_text = "stack s 1\n0 s cut c.png\n1 end"
  scenarios.run(
    main,
    autostart: false,
    files: [("show.txt", show_text), ("other.txt", other_text)],
    scene,
  )
}

fn refusal(exit_code: u8, message: Str) -> CommandResult {
  CommandResult { exit_code, stderr: "slideshow: {message}\n" }
}

test "a show's loading lists and cue track are written" with scenarios {
  with_tool(() => {
    expect run_command("show.txt out") == CommandResult {
      stdout: "4 cues in 0:05.00, with 4 slides in 3 trays\ncue track: 33 bytes, 6.6 a second\n",
    }

    expect read_file("out/loading.txt") == """
      Set every tray to slot 1 before the track starts.

      Projector 1 (left 1 of 2): 2 slides
          1  a.png
          2  c.png

      Projector 2 (left 2 of 2): 1 slide
          1  b.png

      Projector 3 (right 1 of 2): 1 slide
          1  a.png

      Projector 4 (right 2 of 2): 0 slides

      """

    bytes = read_file_bytes("out/cues.bin") else panic("there's no track")
    _ = rehearsal.rehearse(storyboard.parse(show_text), [[0, 2], [1], [0], []], bytes)
  })
}

test "a show that doesn't fit exits with 1, and writes nothing" with scenarios {
  with_tool(() => {
    write_file("show.txt", "stack s 1\n0 s cut a.png\n2 s cut b.png")
    expect run_command("show.txt out") == refusal(
      1,
      "line 3: the cue at 0:02.00 doesn't fit on s: b.png needs a projector, and all of them are lit",
    )

    expect read_file("out/loading.txt") is none and read_file_bytes("out/cues.bin") is none
  })
}

test "a storyboard that's wrong or missing exits with 2" with scenarios {
  with_tool(() => {
    write_file("show.txt", "stack s 2\n0 t cut a.png")
    expect run_command("show.txt out") == refusal(2, "line 2: there's no stack named t")
    write_file("show.txt", [u8(0xff)])
    expect run_command("show.txt out") == refusal(2, "the storyboard isn't UTF-8 text")
    expect run_command("x out") == refusal(2, "\"x\": no such file or folder")
  })
}

test "an input is never written over" with scenarios {
  with_tool(() => {
    write_file("loading.txt", show_text)
    expect run_command("loading.txt .") == refusal(2, "the output would replace loading.txt")
    expect read_file("loading.txt") == show_text
  })
}

test "output that can't be written exits with 3" with scenarios {
  with_tool(() => { expect run_command("show.txt other.txt").exit_code == 3 })
}

test "two runs into one folder act as if one came after the other" with scenarios {
  with_tool(() => check_concurrent("show.txt out", "other.txt out"))
}

fn written_show() -> (List<u8>?, Text?) {
  (read_file_bytes("out/cues.bin"), read_file("out/loading.txt"))
}

test "whatever fails, a track is only found beside its own loading lists" with scenarios {
  with_tool(() => {
    expect run_command("show.txt out").exit_code == 0
    second = written_show()
    expect run_command("other.txt out").exit_code == 0
    first = written_show()

    _ = simulate(() => run_command("show.txt out"))
    found = written_show()
    expect found.0 is none or found == first or found == second
  })
}
