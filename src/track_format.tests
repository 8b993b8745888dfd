import random
import ./planner
import ./projector { Command }
import ./storyboard_read
import ./track { Order }

// Also checks that the track reads back, and is only changed by far repeats if it's shorter.
fn track_of(text: Str) -> List<u8> {
  board = storyboard_read.parse(text)
  track = planner.plan(board).track
  (bytes, near_only) = (encode(track, board.animations), encode(track, []))
  expect decode(bytes) == track
  expect bytes.size < near_only.size or bytes == near_only
  bytes
}

test "the format, worked by hand" {
  track = Track {
    lead_in: 3,
    orders: [
      Order { at: -3, projector: 1, command: :warm },
      Order { at: 0, projector: 1, command: :fade(500, 10) },
      Order { at: 12, projector: 1, command: :fade(0, 10) },
      Order { at: 22, projector: 1, command: :advance },
    ],
    end: 38,
  }

  words: List<u8> = [0x0a, 0x18, 0x55, 0xa6, 0x1f, 0x0b, 0x60, 0x0c, 0x50, 0x09, 0x80, 0x01]
  expect encode(track, []) == concat(["CUE1", [3], words])
}

test "the format of a loop, worked by hand" {
  track = Track {
    lead_in: 3,
    orders: [
      Order { at: -3, projector: 1, command: :warm },
      Order { at: 2, projector: 1, command: :home(:backward) },
      Order { at: 2, projector: 2, command: :home(:forward) },
    ],
    end: 9,
    loops: true,
  }

  expect encode(track, []) == concat(["LOOP", [3], [12, 50, 19, 28, 70]])
}

type Rounds = Int where 1 <= it <= 4

test "a track reads back as it was written" (
  lead_in: Span,
  steps: List<(u16, u8, Command)>,
  rounds: Rounds,
  rest: u8,
  is_loop: Bool,
) {
  var orders = List<Order>(), at = -lead_in
  for _ in 0..rounds {
    for (wait, projector, command) in steps {
      at += wait
      orders.push(Order { at, projector, command })
    }
  }

  // Only a loop has moves home, and it ends with a wait.
  loops = is_loop or orders.any(order => order.command is :home(_))
  track = Track { lead_in, orders, end: at + rest + Int(loops), loops }
  expect decode(encode(track, [])) == track
}

test "what isn't a cue track is refused" {
  expect decode(each("", "CUE2x", "CUE1")) is none
  expect decode(concat(["CUE1", [0]])) is none                       // no lead-in
  expect decode(concat(["CUE1", [1, 0x80]])) is none                 // half a word
  expect decode(concat(["CUE1", [1, 0x05]])) is none                 // a far repeat with no numbers
  expect decode(concat(["CUE1", [1, 8, 5, 1]])) is none              // half a far repeat
  expect decode(concat(["CUE1", [1, 8, 5, 1, each(0, 2)]])) is none  // nothing that far back
  expect decode(concat(["CUE1", [1, 0x87, 0x40]])) is none           // nothing to repeat
  expect decode(concat(["LOOP", [1]])) is none                       // a loop that takes no time
  expect decode(concat(["LOOP", [1, 10, 2]])) is none                // an order after the last wait
}

test "uneven dissolves take under five bytes a second" {
  var text = "stack s 3\n", at = 0
  for index in 0..200 {
    text.add("{clock.format(at)} s dissolve {clock.format(50 + index * 7 % 90)} picture{index}\n")
    at += 350 + index * 37 % 100
  }

  expect track_of(text).size < 5 * at / 100
}

test "an hour's animation takes a few bytes in all" {
  expect track_of("stack s 3\n0 s animate 0.1 x12000 a b c").size < 50
}

// A round's scenes, for a number of lamps that keep their slides. It's made of phrases, so some
// rounds are much like themselves all through, and some are thousands of words long.
fn any_round(edit rng: random.Rng, lamps: Int) -> List<Text> {
  var scenes = List<Text>()
  for _ in 0..=rng.below(4) {
    phrase = List.filled_by(1 + rng.below(1 << rng.below(9)), _ => any_scene(edit rng, lamps))
    for _ in 0..=rng.below(1 + 300 / phrase.size) { scenes.extend(phrase) }
  }

  scenes
}

fn any_scene(edit rng: random.Rng, lamps: Int) -> Text {
  slides = List.filled_by(lamps, lamp => "{lamp}@{1 + rng.below(100)}%")
  lit = slides.filter(_ => rng.below(2) == 0)
  if lit.is_empty() { "black" } else { lit.join("+") }
}

// What the rounds after the second add to the track of an animation that runs alone.
fn bytes_added(projectors: Int, step: Span, rounds: Int, scenes: [Text]) -> Int {
  start = "tray 999\nstack s {projectors}\n1 s animate {clock.format(step)} x"
  rest = " {scenes.join(" ")}"
  track_of("{start}{rounds}{rest}").size - track_of("{start}2{rest}").size
}

const few_bytes = 16

test "however long a round is, those after the second add a few bytes in all" (seed: u32) {
  var rng = random.new(seed)
  lamps = 1 + rng.below(4)
  scenes = any_round(edit rng, lamps)
  expect bytes_added(lamps, 1 + rng.below(50), 3 + rng.below(6), scenes) <= few_bytes
}

test "so do those of an animation whose slides go to other projectors in each round" (seed: u32) {
  var rng = random.new(seed)
  projectors = 3 + rng.below(20)
  backdrop = if rng.below(2) == 0 { "" } else { "backdrop+" }
  scenes = List.filled_by(projectors + 1 + rng.below(150), index => {
    "{backdrop}{index}@{1 + rng.below(100)}%"
  })

  // The first and the last slide on each projector have orders of their own. If a round has under
  // two slides for each, then it takes a third for there to be an ordinary one (see NOTES.md).
  settling = if scenes.size < 2 * projectors { bytes_added(projectors, 200, 3, scenes) } else { 0 }
  expect bytes_added(projectors, 200, 3 + rng.below(6), scenes) <= settling + few_bytes
}

// Which of two projectors is told first goes by their numbers, so it varies as the slides go round.
test "rounds that only come back in a cycle stop adding to the track" {
  var rng = random.new(1)
  scenes = List.filled_by(23, index => "a{index}+b{index}@{1 + rng.below(100)}%")
  expect bytes_added(5, 200, 100, scenes) <= bytes_added(5, 200, 15, scenes) + few_bytes
}

test "animations that run at once only get far repeats if their rounds are in step" {
  steps = List.filled_by(90, index => "a@{index + 1}%").join(" ")
  start = "stack s 1\nstack t 2\n0 s animate 0.1 x20 {steps}\n0 t animate "
  expect track_of(start + "0.5 x180 a b").size < 1000
  expect track_of(start + "0.7 x130 a b")
    == encode(planner.plan(storyboard_read.parse(start + "0.7 x130 a b")).track, [])
}
