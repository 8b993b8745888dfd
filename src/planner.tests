import ./sketches { Name, Sketch, first_cue_line }
import ./storyboard

// A change of slide takes 0.4 + 1.2 + 0.3 seconds with the usual timing.
fn plan_of(text: Str) -> Plan { plan(storyboard.parse(text)) }

fn trouble_in(text: Str) -> Text {
  board = storyboard.parse(text)
  _ = plan(board) catch trouble { return trouble.describe(board) }
  "no trouble"
}

fn loading_of(text: Str) -> List<List<PictureId>> { plan_of(text).loading() }

test "two projectors take turns, and each gets ready in the dark" {
  orders = plan_of("stack s 2\n0 s cut a\n1 s dissolve 2 b\n6 s cut c").track.orders
  expect orders.map(order => (order.at, order.projector, order.command)) == [
    (-30, 0, :warm),
    (0, 0, :fade(1000, 1)),
    (70, 1, :warm),
    (100, 0, :fade(0, 200)),
    (100, 1, :fade(1000, 200)),
    (300, 0, :advance),
    (570, 0, :warm),
    (600, 1, :fade(0, 1)),
    (600, 0, :fade(1000, 1)),
  ]
}

test "a cue fits with no time to spare, and not a tick sooner" {
  start = "stack s 2\n0 s cut a\n1 s cut b\n"
  expect loading_of(start + "2.90 s cut c") == [[0, 2], [1]]
  expect trouble_in(start + "2.89 s cut c")
    == "line 4: the cue at 0:02.89 doesn't fit on s: no projector can have c ready until 0:02.90"
}

test "an animation flashes slides that stay in their gates" {
  expect loading_of("stack s 3\n0 s animate 0.05 x100 a b c") == [[0], [1], [2]]
}

test "an animation with too many pictures is reported at the step that's in trouble" {
  expect trouble_in("stack s 3\n0 s animate 0.1 x9 a b c d")
    == "line 2: the cue at 0:00.30 doesn't fit on s: no projector can have d ready until 0:02.00"
}

test "a picture that comes back after its tray has moved on is loaded again" {
  expect loading_of("stack s 2\n0 s animate 5 x1 a b c a") == [[0, 2], [1, 0]]
}

test "a new slide doesn't push out one that its own scene needs" {
  expect loading_of("stack s 2\n0 s cut a\n5 s cut b\n10 s cut black\n15 s cut c+a")
    == [[0], [1, 2]]
}

test "stacks share pictures, and not projectors" {
  text = "stack s 1\nstack t 2\n0 t cut a\n0 s cut a\n5 t cut b"
  expect loading_of(text) == [[0], [0], [1]]
  expect plan_of(text).track.orders.last()?.projector == 2
}

test "trays fill to the last slot, and no further" {
  start = "tray 2\nstack s 2\n0 s animate 5 x1 a b c d\n"
  expect loading_of(start) == [[0, 2], [1, 3]]
  expect trouble_in(start + "20 s cut e")
    == "line 4: the cue at 0:20.00 doesn't fit on s: the projectors that are free for e have full trays"
}

// The first tray has a and c, and is idle. The second has only b, which has just gone out.
test "a full tray is blamed, even if another projector would soon be ready" {
  start = "tray 2\nstack s 2\n0 s animate 5 x1 a b b+c b\n20 s cut black\n"
  expect loading_of(start) == [[0, 2], [1]]
  expect trouble_in(start + "21 s cut d").ends_with("that are free for d have full trays")
}

test "a cue can't cut into the one before it" {
  expect trouble_in("stack s 3\n1 s dissolve 2 a\n3 s cut b") == "no trouble"
  expect trouble_in("stack s 3\n1 s dissolve 2 a\n2.99 s cut b")
    == "line 3: the cue at 0:02.99 doesn't fit on s: it's busy with line 2 until at least 0:03.00"
  expect trouble_in("stack s 3\n1 s cut a\n1 s cut b").starts_with("line 3: ")
  expect trouble_in("stack s 3\n1 s animate 1 x2 a b\n{each("2", "2.5", "4.99")} s cut c")
    .starts_with("line 3: ")
}

test "a scene can't have more slides than the stack has projectors" {
  expect trouble_in("stack s 1\n0 s cut a+b")
    .ends_with("the scene has 2 slides, and the stack has only 1 projector")
}

test "the first trouble is the earliest, whatever its line or stack" {
  expect trouble_in("stack s 2\nstack t 1\n0 s animate 0.5 x1 a b c\n0.6 t cut a+b")
    .starts_with("line 4: the cue at 0:00.60 ")
}

// A model of one projector: the picture in its gate, and when it could show another.
data Gate { name: Name? = none, ready: Int? = 0 }

// Tries every way of giving slides to projectors, and returns how many cues the best way fits.
fn most_cues_that_fit(sketch: Sketch) -> Int {
  var banks = Set.of([List.filled(sketch.projectors, Gate {})])
  for index, step in sketch.steps {
    at = sketch.start_of(index)
    ready = at + max(step.fade, sketch.afterglow) + sketch.travel + sketch.warmup
    wanted = Name.all.filter(name => step.scene.percent_of(name) > 0)
    var next = Set<List<Gate>>()
    for bank in banks {
      var ways: List<List<Gate>> = [bank.map(gate => Gate { ..gate, ready: gate.ready else ready })]
      for name in wanted { ways = ways.flat_map(way => ways_to_show(way, name, at)) }
      next.extend(ways)
    }

    if next.is_empty() { return index }
    banks = next
  }

  sketch.steps.size
}

fn ways_to_show(bank: [Gate], name: Name, at: Int) -> List<List<Gate>> {
  var ways = List<List<Gate>>()
  for index, gate in bank {
    if gate.name == name or (gate.ready is some(ready) and ready <= at) {
      var way = copy bank
      way[index] = Gate { name, ready: none }

      // Only the future matters, and the projectors are all alike.
      for edit other in way { other.ready = other.ready.map(time => max(time, at)) }
      way.sort_by(other => (other.name?.name else "", other.ready else -1))
      ways.push(way)
    }
  }

  ways
}

test "the planner fits as many cues as any loading could" (drawn: Sketch) {
  sketch = Sketch { ..drawn, steps: copy drawn.steps.first_items(12) }
  if sketch.steps.is_empty() { return }

  var fitted = sketch.steps.size
  _ = plan(storyboard.parse(sketch.storyboard_text())) catch Trouble(trouble) {
    fitted = trouble.cue.line - first_cue_line
  }

  expect fitted == most_cues_that_fit(sketch)
}

type Slots = Int where 1 <= it <= 3

test "small trays are never mistaken for too few projectors" (drawn: Sketch, slots: Slots) {
  sketch = Sketch { ..drawn, steps: copy drawn.steps.first_items(12) }
  if sketch.steps.is_empty() { return }

  board = Storyboard { ..storyboard.parse(sketch.storyboard_text()), tray_size: slots }
  planned = plan(board) catch trouble {
    if trouble.problem is not :trays_full(_) {
      expect trouble.cue.line - first_cue_line == most_cues_that_fit(sketch)
    }

    return
  }

  expect planned.loading().all(tray => tray.size <= slots)
}
