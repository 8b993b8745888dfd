// The simulated machine on which tests run the real main, with the shows and helpers that they
// share.
import server/scenarios {
  CommandResult, main_host, read_file, read_file_bytes, run_command, write_file,
}
import ../main
import ../picture { Color, Picture }
import ../png_read
import ../png_write

pub const show_text = """
  slide 2x2
  stack left 2
  stack right 2 at 1,0
  0 left cut a.png
  1 left dissolve 1 b.png
  1 right cut a.png
  4 left cut c.png
  5 end
  """

// The first tray has a and c. It's dark at 0:05.40, and home at 0:06.60.
pub fn looping_show(time: Str) -> Text {
  show_text.replace("5 end", "5 left cut black\n5 right cut black\n{time} loop")
}

pub const two_stacks = """
  slide 2x2
  stack left 2
  stack right 2 at 1,0
  0 left cut a.png
  0 right cut b.png
  2 right cut a.png
  4 left cut c.png
  5 end
  """

// Edits `two_stacks` in each of two ways that leave it the same show.
pub fn reword_show() {
  (before, after) = each(
    ("0 left cut a.png\n0 right cut b.png", "0 right cut b.png\n0 left cut a.png"),
    ("right cut a.png", "right cut copy.png"),
  )

  expect two_stacks.contains(before)
  write_file("art/copy.png", flat_png([255, 0, 0]))
  write_file("show.txt", two_stacks.replace(before, after))
}

// A show that needs no pictures, and its summary as far as the count of frames.
pub const black_show = "stack s 1\n0 s cut black\n5 end\n"

pub const black_summary =
  "1 cue in 0:05.00, with 0 slides in 0 trays\ncue track: 7 bytes, 1.4 a second\npreview: "

pub fn flat_png(color: Color) -> List<u8> {
  png_write.encode(Picture { width: 1, height: 1, rgb: copy color[..] })
}

pub fn with_tool(scene: fn()) {
  (red, green, blue) = (flat_png([255, 0, 0]), flat_png([0, 255, 0]), flat_png([0, 0, 255]))
  files: List<(Str, [u8])> = [
    ("show.txt", show_text.bytes),
    ("other.txt", "slide 2x2\nstack s 1\n0 s cut c.png\n1 end".bytes),
    ("art/a.png", red),
    ("art/b.png", green),
    ("art/c.png", blue),
  ]

  scenarios.run(main.main, autostart: false, files: files, scene)
}

pub fn refusal(exit_code: u8, message: Str) -> CommandResult {
  CommandResult { exit_code, stderr: "slideshow: {message}\n" }
}

// The track and the loading lists.
pub fn written_show() -> (List<u8>?, Text?) {
  (read_file_bytes("out/cues.bin"), read_file("out/loading.txt"))
}

// The left stack's own column, the one that the stacks share, and the right stack's own.
pub fn screen_at(tick: Int) -> List<Color>? {
  frame = png_read.decode(try read_file_bytes("out/frames/{tick.zero_pad(8)}.png"))
  List.filled_by(3, x => frame.get(x, 1))
}

// Every file in a folder, even the hidden ones, by its path from there.
pub fn files_in(folder: Str) -> List<(Text, List<u8>)> {
  files = main_host().edit_disk(disk => disk.files.map((path, bytes) => (copy path, copy bytes)))
  files
    .filter_map(((path, bytes)) => (copy try path.strip_prefix("{folder}/"), copy bytes))
    .sorted()
}

pub fn files_in_out() -> List<(Text, List<u8>)> { files_in("out") }

pub fn frames_in_out() -> List<(Text, List<u8>)> {
  files_in_out().filter(file => file.0.starts_with("frames/"))
}

// Runs the tool with --keep-frames, and returns what its summary says of the preview.
pub fn add_frames(options: Str) -> Text {
  run = run_command("show.txt art out --keep-frames {options}")
  expect run.exit_code == 0 and run.stderr == ""
  run.stdout.lines()[2].trim_prefix("preview: ")
}

// Two pictures for a.png, which is in every frame. The track and the lists don't tell them apart.
pub fn paint(is_retouched: Bool) {
  write_file("art/a.png", flat_png([255, 0, if is_retouched { 255 } else { 0 }]))
}

// The frame for each second of the show, as a run without the option draws it.
pub fn fresh_frames(is_retouched: Bool) -> List<(Text, List<u8>)> {
  paint(is_retouched)
  expect run_command("show.txt art out --every 1").exit_code == 0
  frames_in_out()
}
