import ./projector { Timing }

fn mistake_in(text: Str) -> Text {
  _ = parse(text) catch mistake { return "{mistake}" }
  "no mistake"
}

test "the equipment can be described" {
  board = parse("""
    # Two stacks, side by side.
    slide 60x40
    travel 1.5
    warmup 0.25
    afterglow 0.5  # an old lamp
    tray 140
    stack left 3
    stack right 2 at 60,10

    0:00 left cut black
    """)

  expect (board.slide_width, board.slide_height, board.tray_size) == (60, 40, 140)
  expect board.timing == Timing { travel: 150, warmup: 25, afterglow: 50 }
  expect board.stacks
    == [Stack { name: "left", size: 3 }, Stack { name: "right", size: 2, x: 60, y: 10 }]
}

test "a cue has a scene of pictures, each with its own brightness" {
  board = parse("stack s 3\n1 s cut a@2x.png\n0:02.5 s dissolve 2 b.png@60%+a@2x.png\n9 end")
  first = Slide { picture: 0, level: 1000 }
  second = Slide { picture: 1, level: 600 }
  expect board.pictures == ["a@2x.png", "b.png"]
  expect board.cues == [
    Cue { line: 2, stack: 0, at: 100, fade: 1, length: 1, scene: [first] },
    Cue { line: 3, stack: 0, at: 250, fade: 200, length: 200, scene: [second, first] },
  ]

  expect board.end == 900
}

test "an animation's steps are cuts, which take their turn with other stacks' cues" {
  board = parse("stack s 2\nstack t 1\n1 s animate 0.2 x2 a b\n1.3 t cut c")
  expect board.cues.map(cue => (cue.at, cue.fade, cue.length, cue.scene[0].picture))
    == [(100, 1, 20, 0), (120, 1, 20, 1), (130, 1, 1, 2), (140, 1, 20, 0), (160, 1, 20, 1)]
}

test "an animation ends when its line does" {
  board = parse("stack s 2\nstack t 1\n1 s animate 0.2 x3 a b\n1.3 t animate 0.01 x1 c")
  expect board.animations.map(animation => animation.end) == [220, 131]
  expect (board.end_of_line(3), board.end_of_line(4)) == (220, 131)
}

test "with no end, the show runs until its fades and their afterglow are over" {
  expect parse("stack s 1\nstack t 1\n1 s dissolve 5 a\n2 t cut b").end == 600
  expect parse("stack s 1\n1 s cut a\n2 s cut black").end == 240
}

test "a show may end as its last cue finishes, and not a tick sooner" {
  expect parse("stack s 1\n1 s dissolve 2 a\n3 end").end == 300
  expect mistake_in("stack s 1\n1 s dissolve 2 a\n2.99 end").starts_with("line 3: the show ends")
}

test "a loop stands in place of the end, under the same rules" {
  start = "stack s 1\nstack unused 1\n0 s cut a\n1 s dissolve 2 black\n"
  expect parse(start + "3 loop") == Storyboard { ..parse(start + "3 end"), loop_line: 5 }
  expect not parse(start + each("3 end", "")).loops()
  expect mistake_in(start + "2.99 loop")
    == "line 5: the show ends before the cue on line 4 has finished"
  expect mistake_in(start + each("3 loop\n4 loop", "3 end\n4 loop", "3 loop\n4 s cut a"))
    == "line 6: the show has already ended"
  expect mistake_in("stack s 1\n5 loop") == "line 2: the storyboard has no cues"
}

test "a loop names the first stack declared that doesn't end in black" {
  start = "stack s 1\nstack t 1\nstack u 1\n0 u cut a\n0 s cut a\n1 s cut black\n"
  expect mistake_in(start + "2 t animate 1 x2 black a@1%\n9 loop")
    == "line 8: the show can't loop, since the last scene on t isn't black"
  expect mistake_in(start + "2 t animate 1 x2 a black\n9 loop")
    == "line 8: the show can't loop, since the last scene on u isn't black"
}

test "an animation may run to the clock's last tick, and no further" {
  expect parse("stack s 2\n99:59:59.59 s animate 0.1 x2 a b").cues.size == 4
  late = each("99:59:59.60 s animate 0.1", "99:59:59.96 s animate 0.01")
  expect mistake_in("stack s 2\n{late} x2 a b").ends_with("runs past 99:59:59.99")
}

test "a dissolve may run to the clock's last tick, and only its afterglow further" {
  expect parse("stack s 1\n99:59:58.99 s dissolve 1 black").end == clock.max_ticks
  expect parse("stack s 1\n99:59:59.98 s dissolve 0.01 black").end == clock.max_ticks + 39
  expect parse("stack s 1\n99:59:59.99 s cut black").end == clock.max_ticks + 40

  late = each("99:59:59 s dissolve 1", "99:59:59.99 s dissolve 0.01", "1 s dissolve 99:59:59")
  expect mistake_in("stack s 1\n{late} black") == "line 2: the dissolve runs past 99:59:59.99"
}

test "a file from Windows is read" {
  expect parse("\u{feff}stack s 1\r\n0 s cut a\r\n").pictures == ["a"]
}

test "a cue after a comment and a lone CR isn't taken for more of the comment" {
  expect mistake_in("stack s 2\n0 s cut a  # dawn\r5 s cut b\n")
    == "line 2: there's a CR inside the line, and only LF or CR LF can end one"
}

table LineEnd | characters: Str {
  lf          | "\n"
  cr_lf       | "\r\n"
  cr          | "\r"
}

test "however its lines end, a storyboard is read in full or refused" (ends: [(Bool, LineEnd); 5]) {
  lines = ["tray 5", "stack s 2", "0 s cut a", "1 s animate 1 x2 b a", "9 end"]
  var text = ""
  for index, (has_comment, end) in ends {
    text.add("{lines[index]}{if has_comment { " # note" } else { "" }}{end.characters}")
  }

  board = parse(text) catch _ {
    expect ends.any(((_, end)) => end == :cr)
    return
  }

  expect board == parse(lines.join("\n"))
}

test "a mistake in the equipment is reported with its line" {
  expect mistake_in("") == "line 1: the storyboard has no cues"
  expect mistake_in("\ntray 0") == "line 2: a tray holds from 1 to 999 slides"
  expect mistake_in("tray 8\ntray 9") == "line 2: tray is set twice"
  expect mistake_in("stack s 1\nstack s 2") == "line 2: there's already a stack named s"
  expect mistake_in(each("stack s 0", "stack s 100"))
    == "line 1: a stack has from 1 to 99 projectors"
  expect mistake_in("stack s").starts_with("line 1: expected `stack NAME")
  expect mistake_in("stack s 1 at 5").starts_with("line 1: expected a place")
  expect mistake_in("slide 0x5").starts_with("line 1: expected a size")
  expect mistake_in("warmup 0").starts_with("line 1: 0 isn't a length of time")
  expect mistake_in("lamp 3").starts_with("line 1: expected a time, or slide")
}

table BadCue    | lines: Str                  | message: Str {
  between_ticks | "1.005 s cut a"             | "line 2: 1.005 isn't a time"
  out_of_order  | "2 s cut a\n1 s cut b"      | "line 3: 1 is earlier than the cue before it"
  late_setting  | "1 s cut a\ntray 5"         | "line 3: after the first cue"
  unknown_stack | "1 t cut a"                 | "line 2: there's no stack named t"
  unknown_verb  | "1 s wipe a"                | "line 2: expected `end` or `loop`, or a stack"
  no_scenes     | "1 s animate 1 x2"          | "line 2: expected `end` or `loop`, or a stack"
  no_rounds     | "1 s animate 1 a b"         | "line 2: expected a number of rounds"
  endless       | "1 s animate 1 x999999 a b" | "line 2: the animation runs past 99:59:59.99"
  same_picture  | "1 s cut a+a@5%"            | "line 2: a is in the scene twice"
  no_name       | "1 s cut a+"                | "line 2: a picture's name is missing"
  too_bright    | "1 s cut a@101%"            | "line 2: a slide's brightness is from 1% to 100%"
  early_end     | "1 s dissolve 2 a\n2 end"   | "line 3: the show ends before the cue on line 2"
  after_end     | "1 s cut a\n2 end\n3 end"   | "line 4: the show has already ended"
}

test "a mistake in a cue is reported with its line" {
  bad = each(BadCue.all)
  expect mistake_in("stack s 2\n{bad.lines}").starts_with(bad.message)
}

test "a slip in the word loop is offered `loop`" {
  expect mistake_in("stack s 1\n0 s cut black\n5 lop")
    .starts_with("line 3: expected `end` or `loop`, ")
}

test "a slip in any of the storyboard's own words is offered the right one" {
  text = "slide 6x4\ntravel 1\nwarmup 1\nafterglow 1\ntray 5\nstack s 1\n0 s cut a\n"
    + "1 s animate 1 x1 a\n2 s dissolve 1 black\n9 {each("end", "loop")}"

  expect parse(text) succeeds
  own_words = text.words().filter(word => word.size > 1 and word[0].is_letter())
  unoffered = own_words.filter(word => {
    word != "x1" and word != "black" and not mistake_in(text.replace(word, "oops")).contains(word)
  })

  expect unoffered == []
}

test "a damaged storyboard is read or refused, and its cues stay in order" (at: u8, byte: u8) {
  var bytes = copy "slide 6x4\nstack s 3 at 1,2\n0:01 s dissolve 2 a@5%+b\n4 s animate 0.2 x3 a b\n9 end".bytes
  bytes[Int(at) % bytes.size] = byte
  board = parse(bytes.utf8_lossy()) catch _ { return }
  expect board.cues.map(cue => cue.at).is_sorted()
}
