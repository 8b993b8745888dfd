// These tests run the real main on a simulated machine.
import server/scenarios { CommandResult, run_command }

fn with_storyboard(text: Str, scene: fn()) {
  scenarios.run(main, autostart: false, files: [("show.txt", text)], scene)
}

test "a storyboard is summed up" with scenarios {
  with_storyboard("stack s 2\n0 s cut a.png\n2 s dissolve 1 b.png\n5 end", () => {
    expect run_command("show.txt") == CommandResult { stdout: "2 cues in 0:05.00, with 2 slides\n" }
  })
}

test "a storyboard that's wrong or missing exits with 2" with scenarios {
  with_storyboard("stack s 2\n0 t cut a.png", () => {
    expect run_command("show.txt")
      == CommandResult { exit_code: 2, stderr: "slideshow: line 2: there's no stack named t\n" }
    expect run_command("x")
      == CommandResult { exit_code: 2, stderr: "slideshow: \"x\": no such file or folder\n" }
  })
}

test "a show that doesn't fit exits with 1" with scenarios {
  with_storyboard("stack s 1\n0 s cut a.png\n2 s cut b.png", () => {
    expect run_command("show.txt") == CommandResult {
      exit_code: 1,
      stderr: "slideshow: line 3: the cue at 0:02.00 doesn't fit on s: b.png needs a projector, and "
        + "all of them are lit\n",
    }
  })
}
