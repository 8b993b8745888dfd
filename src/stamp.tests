import ./homing
import ./planner
import ./rehearsal
import ./storyboard
import ./track

// No tray moves, so the track doesn't depend on the travel or the afterglow.
const show_text = """
  slide 2x3
  travel 1
  warmup 0.3
  afterglow 0.4
  tray 80
  stack left 2 at 4,5
  stack right 1
  0 left cut a.png
  1 left dissolve 1 b.png
  1 right cut a.png
  3 left dissolve 1 black
  3 right dissolve 1 black
  9 end
  """

// All the slides are black, but for the last byte of the last one.
fn stamp_of(text: Str, last_byte: u8 = 0) -> Text {
  board = storyboard.parse(text)
  var plan = planner.plan(board)
  if board.loops() { plan.track = homing.looping_track(board, plan) }

  var slides = board.pictures.map(_ => Picture.black(board.slide_width, board.slide_height))
  slides[slides.size - 1].set(board.slide_width - 1, board.slide_height - 1, [0, 0, last_byte])
  of(rehearsal.rehearse(board, plan.loading(), track.encode(plan.track)), slides)
}

test "the stamp changes with the track, the trays or the equipment" {
  (before, after) = each(
    ("slide 2x3", "slide 3x2"),
    ("travel 1", "travel 2"),
    ("warmup 0.3", "warmup 0.2"),
    ("afterglow 0.4", "afterglow 0.5"),
    ("at 4,5", "at 3,5"),
    ("at 4,5", "at 4,6"),
    ("stack right 1", "stack right 2"),
    ("1 right cut a.png", "2 right cut a.png"),
    ("right cut a.png", "right cut a.png@50%"),
    ("right cut a.png", "right cut b.png"),
    ("9 end", "8 end"),
    ("9 end", "9 loop"),
  )

  expect stamp_of(show_text.replace(before, after)) != stamp_of(show_text)
}

test "the stamp changes with one pixel, and with the size of a loop's trays" {
  expect stamp_of(show_text, last_byte: 1) != stamp_of(show_text)

  looping = show_text.replace("9 end", "9 loop")
  expect stamp_of(looping.replace("tray 80", "tray 81")) != stamp_of(looping)
}

test "the stamp stays through comments, new names, and a tray size that's never seen" {
  (before, after) = each(
    ("9 end", "# A comment.\n\n0:09.00   end"),
    ("tray 80", "tray 81"),
    ("left", "west"),
    ("a.png", "dawn.png"),
  )

  expect show_text.contains(before)
  expect stamp_of(show_text.replace(before, after)) == stamp_of(show_text)
}
