import ./projector { Command }
import ./sketches { Drawn, Sketch }
import ./storyboard_read

// With the usual timing, a lamp is dark 0.4 seconds after a cut, a slot takes 1.2, and a warmup
// 0.3.
fn track_of(text: Str) -> Track {
  board = storyboard_read.parse(text)
  looping_track(board, planner.plan(board))
}

fn moves_in(track: Track) -> List<(Int, Int, Command)> {
  track.orders
    .filter(order => order.command is :home(_))
    .map(order => (order.at, Int(order.projector), order.command))
}

fn trouble_in(text: Str) -> Text {
  _ = track_of(text) catch Late(late) { return late.describe(storyboard_read.parse(text)) }
  "no trouble"
}

fn soonest_in(text: Str) -> Int {
  board = storyboard_read.parse(text)
  soonest_loop(board, planner.plan(board))
}

// One projector shows some slides, and cuts the last of them to black at 10:00.
fn one_tray(slots: Int, slides: Int) -> Text {
  scenes = List.filled_by(slides, index => "black p{index}").join(" ")
  "tray {slots}\nstack s 1\n0 s animate 2 x1 {scenes}\n10:00 s cut black\n20:00 loop"
}

table Journey  | tray: Int | slides: Int | way: Way  | slots: Int {
  one_slide    | 80        | 1           | :backward | 0
  one_slot     | 1         | 1           | :backward | 0
  smallest_tie | 2         | 2           | :backward | 1
  tie          | 80        | 41          | :backward | 40
  past_the_tie | 80        | 42          | :forward  | 39
  full         | 80        | 80          | :forward  | 1
  odd_backward | 5         | 3           | :backward | 2
  odd_forward  | 5         | 4           | :forward  | 2
}

test "a tray takes the shorter way home, and goes backward in a tie" {
  journey = each(Journey.all)
  text = one_tray(journey.tray, journey.slides)
  expect moves_in(track_of(text))
    == List.filled_by(journey.slots, step => (60040 + 120 * step, 0, Command.home(journey.way)))
  expect soonest_in(text) == 60040 + 120 * journey.slots + 30
}

test "a tray sets off after its own last fade, while others carry on" {
  text = "stack s 2\n0 s animate 5 x1 a b c\n15 s dissolve 2 d\n30 s cut black\n40 loop"
  expect moves_in(track_of(text)) == [(1700, 0, :home(:backward)), (3040, 1, :home(:backward))]
}

test "the track starts again one warmup before the loop's time" {
  track = track_of("stack s 1\n0 s cut a\n5 s cut black\n5.70 loop")
  expect track.loops and track.lead_in == 30 and track.end == 540
}

test "the last projector to come to rest is named, and the lowest in a tie" {
  start = "stack s 2\nstack t 2\n0 t cut a+b\n0 s cut a\n5 t cut black\n"
  expect trouble_in(start + "5 s dissolve 0.41 black\n5.41 loop")
    == "line 7: the loop at 0:05.41 doesn't fit on s: projector 1 can't start again until 0:05.71"
  expect trouble_in(start + "5 s cut black\n5.69 loop")
    == "line 7: the loop at 0:05.69 doesn't fit on s: projector 1 can't start again until 0:05.70"
  expect trouble_in(start.replace("0 s cut a\n", "0 s cut a\n4.99 s cut black\n") + "5.01 loop")
    == "line 7: the loop at 0:05.01 doesn't fit on t: projector 3 can't start again until 0:05.70"
}

test "the soonest loop waits for a cue that only holds black" {
  expect soonest_in("stack s 1\n0 s animate 5 x1 a black\n20 loop") == 1000
  expect soonest_in("stack s 1\n0 s cut a\n1 s cut black\n2 s dissolve 7 black\n20 loop") == 900
}

test "a show with no slides may loop in less than a warmup" {
  text = "stack s 2\n0 s cut black\n0.01 loop"
  expect soonest_in(text) == 1 and track_of(text).end == -29
}

type Slots = Int where 1 <= it <= 7

// Works out a projector's moves home from the orders that it has with `end`, by counting the slots
// each way round. Also returns when it comes to rest.
fn model_trip(sketch: Sketch, slots: Slots, orders: [Order]) -> (List<Order>, Int) {
  last = orders.last() else return ([], -sketch.warmup)
  :fade(0, length) = last.command else panic("the lamp is left lit")
  slot = 1 + orders.count(order => order.command == :advance)
  (back, onward) = (slot - 1, slots - slot + 1)
  var moves = List<Order>(), at = last.at + max(length, sketch.afterglow)
  for _ in 0..min(back, onward) {
    moves.push(Order {
      ..last,
      at,
      command: :home(if onward < back { :forward } else { :backward }),
    })

    at += sketch.travel
  }

  (moves, at)
}

test "a loop adds just the moves home, and fits from its soonest time and no sooner" (
  drawn: Drawn,
  slots: Slots,
) {
  sketch = drawn.sketch().ending_in_black().fitted(slots)
  start = "tray {slots}\n{sketch.storyboard_text()}"
  once = planner.plan(storyboard_read.parse(start))
  soonest = soonest_in(start)
  looping = track_of("{start}{clock.format(soonest)} loop")

  var rests = List<Int>()
  for projector in 0..sketch.stacks.sum() {
    orders = once.track.orders.filter(order => order.projector == projector)
    (moves, rest) = model_trip(sketch, slots, orders)
    expect looping.orders.filter(order => order.projector == projector) == orders + moves
    rests.push(rest)
  }

  last_rest = rests.max() else panic("there's a projector")
  finished = sketch.steps().map(step => step.at + step.length).max() else panic("there's a cue")
  expect soonest == max(last_rest + sketch.warmup, finished)

  sooner = "{start}{clock.format(soonest - 1)} loop"
  if soonest == finished {
    expect track_of(sooner) fails storyboard_read.Mistake { .. }
  } else {
    expect track_of(sooner) fails Late { projector, until }
      and rests.find(last_rest) == projector
      and until == soonest
  }
}
