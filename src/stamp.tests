import random
import ./clock
import ./scheduler { show_of }
import ./sketches { Drawn, Name, Sketch }

// No tray moves, so the track doesn't depend on the travel or the afterglow.
const show_text = """
  slide 2x3
  travel 1
  warmup 0.3
  afterglow 0.4
  tray 80
  stack left 2 at 4,5
  stack right 1
  0 left cut a.png
  1 left dissolve 1 b.png
  1 right cut a.png
  3 left dissolve 1 black
  3 right dissolve 1 black
  9 end
  """

// The slides are black, but for a first byte that tells them apart and the last byte of the last.
fn stamp_of(text: Str, last_byte: u8 = 0) -> Text {
  show = show_of(text)
  board = show.board
  var slides = board.pictures.map(_ => Picture.black(board.slide_width, board.slide_height))
  for index, edit slide in slides { slide.set(0, 0, [u8(index), 0, 0]) }
  slides[slides.size - 1].set(board.slide_width - 1, board.slide_height - 1, [0, 0, last_byte])
  Stamp(show, slides).line
}

test "the stamp changes with the track, the trays or the equipment" {
  (before, after) = each(
    ("slide 2x3", "slide 3x2"),
    ("travel 1", "travel 2"),
    ("warmup 0.3", "warmup 0.2"),
    ("afterglow 0.4", "afterglow 0.5"),
    ("at 4,5", "at 3,5"),
    ("at 4,5", "at 4,6"),
    ("stack right 1", "stack right 2"),
    ("1 right cut a.png", "2 right cut a.png"),
    ("right cut a.png", "right cut a.png@50%"),
    ("right cut a.png", "right cut b.png"),
    ("9 end", "8 end"),
    ("9 end", "9 loop"),
  )

  expect stamp_of(show_text.replace(before, after)) != stamp_of(show_text)
}

test "the stamp changes with one pixel, and with the size of a loop's trays" {
  expect stamp_of(show_text, last_byte: 1) != stamp_of(show_text)

  looping = show_text.replace("9 end", "9 loop")
  expect stamp_of(looping.replace("tray 80", "tray 81")) != stamp_of(looping)
}

test "the stamp stays through comments, new names, and a tray size that's never seen" {
  (before, after) = each(
    ("9 end", "# A comment.\n\n0:09.00   end"),
    ("tray 80", "tray 81"),
    ("left", "west"),
    ("a.png", "dawn.png"),
  )

  expect show_text.contains(before)
  expect stamp_of(show_text.replace(before, after)) == stamp_of(show_text)
}

test "only another stamp of the first form leaves the show undecided" {
  stamp = Stamp { line: "2 0123456789abcdef\n", first_form: "fedcba9876543210\n" }
  expect stamp.judge(each(stamp.line, stamp.first_form)) == :this_show
  expect stamp.judge("0123456789abcdef\n") == :undecided
  expect stamp.judge(each("2 fedcba9876543210\n", "fedcba9876543210\r\n", "fedcba987654321x\n", ""))
    == :another_show
}

// Writes a sketch out in one of its many wordings. Lines at one time come in any order, and each
// stack may have its own copy of a picture, such as a-2 for a.
fn any_wording(sketch: Sketch, edit rng: random.Rng) -> Text {
  lines = sketch.storyboard_text().lines().map(line => "{line}\n")
  var cues = copy lines[sketch.first_cue_line() - 1..]
  for stack in 0..sketch.stacks.size {
    for name in Name.all {
      if rng.below(2) == 0 { continue }
      for edit cue in cues {
        if cue.contains(" s{stack} ") { cue = cue.replace("{name.name}@", "{name.name}-{stack}@") }
      }
    }
  }

  rng.shuffle(edit cues)
  cues.sort_by_int(cue => clock.parse(cue.cut(' ').0) else panic("a cue starts with its time"))
  (lines[..sketch.first_cue_line() - 1] + cues).join("")
}

// The track, and the pixels in each slot. These are all that can differ between two wordings.
data Contents { track: List<u8>, trays: List<List<List<u8>>> }

// `shades` has the one pixel of a, b and so on.
fn contents_and_stamp(text: Str, shades: [u8; 5]) -> (Contents, Text) {
  show = show_of("slide 1x1\n{text}")
  slides = show.board.pictures.map(name => {
    Picture { width: 1, height: 1, rgb: [shades[name[0] - 'a'], 0, 0] }
  })

  trays = show.loading.map(tray => tray.map(picture => copy slides[picture].rgb))
  (Contents { track: show.track_bytes, trays }, Stamp(show, slides).line)
}

test "stamps are the same just when the tracks and the pixels in each slot are" (
  drawn: Drawn,
  seed: u32,
) {
  sketch = drawn.sketch().ending_in_black().fitted()  // The endings fit, so it always has a cue.
  var rng = random.new(seed), shades: [u8; 5] = [0, 1, 2, 3, 4]
  (contents, stamp) = contents_and_stamp(any_wording(sketch, edit rng), shades)
  for _ in 0..4 {
    (other_contents, other_stamp) = contents_and_stamp(any_wording(sketch, edit rng), shades)
    expect (other_stamp == stamp) == (other_contents == contents)
    shades.swap(rng.below(5), rng.below(5))
  }
}
