// Shows that end in `loop`.
import server/scenarios { CommandResult, read_file, run_command, write_file }
import ./machine { black_summary, files_in_out, looping_show, refusal, screen_at, with_tool }

test "a loop's lists and summary say how often it repeats" with scenarios {
  with_tool(() => {
    write_file("show.txt", looping_show("8").replace("loop", "end"))
    expect run_command("show.txt art out --no-frames").exit_code == 0
    lists = read_file("out/loading.txt") else panic("there are no lists")

    write_file("show.txt", looping_show("8"))
    expect run_command("show.txt art out") == CommandResult {
      stdout: "6 cues in 0:08.00, with 4 slides in 3 trays\ncue track: 40 bytes, 5.0 a second\n"
        + "preview: 81 frames\nloop: every 0:08.00, and no sooner than 0:06.90\n",
    }

    expect read_file("out/loading.txt") == lists.replace(
      "starts.\n",
      "starts.\nThe show repeats every 0:08.00. Use trays of exactly 80 slots.\n",
    )
  })
}

test "a loop's frames end at its time, unless --to reaches into later showings" with scenarios {
  with_tool(() => {
    write_file("show.txt", looping_show("8"))
    expect run_command("show.txt art out --every 0.5").exit_code == 0
    first = List.filled_by(16, index => screen_at(50 * index))
    expect screen_at(800) == [[255, 0, 0], [255, 0, 0], [0, 0, 0]] and screen_at(850) is none
    expect run_command("show.txt art out --from 8.01")
      == refusal(2, "--from is after 0:08.00, where the frames end")
    expect run_command("show.txt art out --from 21 --to 20")
      == refusal(2, "--from is after 0:20.00, where the frames end")

    expect run_command("show.txt art out --every 0.5 --from 1:20 --to 1:27.5").stdout
      .contains("preview: 16 frames\n")
    expect List.filled_by(16, index => screen_at(8000 + 50 * index)) == first
    expect screen_at(0) is none
  })
}

test "a loop that doesn't fit exits with 1, and leaves the earlier show as it was" with scenarios {
  with_tool(() => {
    expect run_command("show.txt art out --every 4").exit_code == 0
    before = files_in_out()
    write_file("show.txt", looping_show("6.89"))
    expect run_command("show.txt art out") == refusal(
      1,
      "line 10: the loop at 0:06.89 doesn't fit on left: projector 1 can't start again until 0:06.90",
    )

    expect files_in_out() == before
  })
}

const five_dissolves =
  "stack s 2\n0 s dissolve 2 a.png\n5 s dissolve 2 b.png\n10 s dissolve 2 c.png\n"
    + "15 s dissolve 2 d.png\n20 s dissolve 2 e.png\n25 s dissolve 2 black\n"

// There are no pictures, so a loop that fits is refused for a missing one.
test "a troubled cue is reported ahead of the loop, and both ahead of a picture" with scenarios {
  cases: List<(Text, u8, Text)> = [
    (five_dissolves + "29.69 loop", 1, "on s: projector 1 can't start again until 0:29.70"),
    (five_dissolves + "29.70 loop", 2, ".png\": no such file or folder"),
    (
      "tray 5\nstack s 1\n0 s cut a.png\n2 s cut black\n4 s cut b.png\n6 s cut black\n"
        + "8 s cut c.png\n10 s cut black\n12 s cut d.png\n14 s cut black\n15 loop",
      1,
      "on s: projector 1 can't start again until 0:17.10",
    ),
    (
      "travel 2\nstack titles 1\nstack s 2\n0 s cut a.png\n5 s cut b.png\n10 s cut c.png\n"
        + "15 s cut d.png\n20 s cut e.png\n25 s cut f.png\n30 s cut g.png\n35 s dissolve 1 black\n"
        + "35 titles dissolve 1 soon.png\n40 titles cut black\n41 loop",
      1,
      "on s: projector 2 can't start again until 0:42.30",
    ),
    (
      "stack s 3\n0 s animate 0.2 x5 a.png b.png c.png\n10 s cut black\n10.69 loop",
      1,
      "on s: projector 3 can't start again until 0:10.70",
    ),
    (
      "stack main 2\nstack titles 1\n0 main cut a.png\n1 titles cut b.png\n5 main cut black\n1:00 loop",
      2,
      "line 6: the show can't loop, since the last scene on titles isn't black",
    ),
    (
      "stack s 2\n0 s cut a.png\n1 s cut b.png\n2 s cut c.png\n3 s cut black\n3.01 loop",
      1,
      "no projector can have c.png ready until 0:02.90",
    ),
  ]

  with_tool(() => {
    write_file("empty/readme", "")
    for (text, exit_code, ending) in cases {
      write_file("show.txt", text)
      run = run_command("show.txt empty out --no-frames")
      expect run.exit_code == exit_code and run.stdout == "" and run.stderr.ends_with("{ending}\n")
    }
  })
}

test "a stack may be named loop" with scenarios {
  with_tool(() => {
    write_file("show.txt", "stack loop 1\n0 loop cut black\n5 end\n")
    expect run_command("show.txt art out --no-frames")
      == CommandResult { stdout: "{black_summary}0 frames\n" }
  })
}
