import ./rehearsal
import ./sketches { Drawn, Name, Sketch, Step, usual_slots }
import ./storyboard { TraySize }
import ./storyboard_read
import ./track_format

// A change of slide takes 0.4 + 1.2 + 0.3 seconds with the usual timing.
fn plan_of(text: Str) -> Plan { plan(storyboard_read.parse(text)) }

fn trouble_in(text: Str) -> Text {
  board = storyboard_read.parse(text)
  _ = plan(board) catch trouble { return trouble.describe(board) }
  "no trouble"
}

fn loading_of(text: Str) -> List<List<PictureId>> { plan_of(text).loading() }

test "two projectors take turns, and each gets ready in the dark" {
  orders = plan_of("stack s 2\n0 s cut a\n1 s dissolve 2 b\n6 s cut c").track.orders
  expect orders.map(order => (order.at, order.projector, order.command)) == [
    (-30, 0, :warm),
    (0, 0, :fade(1000, 1)),
    (70, 1, :warm),
    (100, 0, :fade(0, 200)),
    (100, 1, :fade(1000, 200)),
    (300, 0, :advance),
    (570, 0, :warm),
    (600, 1, :fade(0, 1)),
    (600, 0, :fade(1000, 1)),
  ]
}

test "a cue fits with no time to spare, and not a tick sooner" {
  start = "stack s 2\n0 s cut a\n1 s cut b\n"
  expect loading_of(start + "2.90 s cut c") == [[0, 2], [1]]
  expect trouble_in(start + "2.89 s cut c")
    == "line 4: the cue at 0:02.89 doesn't fit on s: no projector can have c ready until 0:02.90"
}

test "an animation flashes slides that stay in their gates" {
  expect loading_of("stack s 3\n0 s animate 0.05 x100 a b c") == [[0], [1], [2]]
}

test "an animation with too many pictures is reported at the step that's in trouble" {
  expect trouble_in("stack s 3\n0 s animate 0.1 x9 a b c d")
    == "line 2: the cue at 0:00.30 doesn't fit on s: no projector can have d ready until 0:02.00"
}

test "a picture that comes back after its tray has moved on is loaded again" {
  expect loading_of("stack s 2\n0 s animate 5 x1 a b c a") == [[0, 2], [1, 0]]
}

test "a new slide doesn't push out one that its own scene needs" {
  expect loading_of("stack s 2\n0 s cut a\n5 s cut b\n10 s cut black\n15 s cut c+a")
    == [[0], [1, 2]]
}

test "stacks share pictures, and not projectors" {
  text = "stack s 1\nstack t 2\n0 t cut a\n0 s cut a\n5 t cut b"
  expect loading_of(text) == [[0], [0], [1]]
  expect plan_of(text).track.orders.last()?.projector == 2
}

test "trays fill to the last slot, and no further" {
  start = "tray 2\nstack s 2\n0 s animate 5 x1 a b c d\n"
  expect loading_of(start) == [[0, 2], [1, 3]]
  expect trouble_in(start + "20 s cut e")
    == "line 4: the cue at 0:20.00 doesn't fit on s: the projectors that are free for e have full trays"
}

// The first tray has a and c, and is idle. The second has only b, which has just gone out.
test "a full tray is blamed, even if another projector would soon be ready" {
  start = "tray 2\nstack s 2\n0 s animate 5 x1 a b b+c b\n20 s cut black\n"
  expect loading_of(start) == [[0, 2], [1]]
  expect trouble_in(start + "21 s cut d").ends_with("that are free for d have full trays")
}

test "a cue can't cut into the one before it" {
  expect trouble_in("stack s 3\n1 s dissolve 2 a\n3 s cut b") == "no trouble"
  expect trouble_in("stack s 3\n1 s dissolve 2 a\n2.99 s cut b")
    == "line 3: the cue at 0:02.99 doesn't fit on s: it's busy with line 2 until at least 0:03.00"
  expect trouble_in("stack s 3\n1 s cut a\n1 s cut b").starts_with("line 3: ")
  expect trouble_in("stack s 3\n1 s animate 1 x2 a b\n{each("2", "2.5", "4.99")} s cut c")
    .starts_with("line 3: ")
}

test "a cue that cuts into an animation is told when all of it has finished" {
  start = "stack s 3\n0 s animate 0.2 x50 a.png b.png c.png\n"
  expect trouble_in(start + "10.1 s cut black")
    == "line 3: the cue at 0:10.10 doesn't fit on s: it's busy with line 2 until at least 0:30.00"
  expect trouble_in(start + "30 s cut black") == "no trouble"

  expect trouble_in("""
    stack s 3
    stack t 2
    1 s animate 0.25 x4 a.png b.png c.png
    1 t animate 1 x10 a.png b.png
    1.5 s animate 0.5 x8 a.png b.png
    """)
    == "line 5: the cue at 0:01.50 doesn't fit on s: it's busy with line 3 until at least 0:04.00"
}

test "a scene can't have more slides than the stack has projectors" {
  expect trouble_in("stack s 1\n0 s cut a+b")
    .ends_with("the scene has 2 slides, and the stack has only 1 projector")
}

test "the first trouble is the earliest, whatever its line or stack" {
  expect trouble_in("stack s 2\nstack t 1\n0 s animate 0.5 x1 a b c\n0.6 t cut a+b")
    .starts_with("line 4: the cue at 0:00.60 doesn't fit on t: ")
}

// A model of one projector: the picture in its gate, and when it could show another.
data Gate { name: Name? = none, ready: Int? = 0 }

// When a projector that a step fades out could show another picture.
fn ready_after(step: Step, sketch: Sketch) -> Int {
  step.at + max(step.fade, sketch.afterglow) + sketch.travel + sketch.warmup
}

fn overlaps(step: Step, earlier: [Step]) -> Bool {
  earlier.any(other => other.stack == step.stack and step.at < other.at + other.length)
}

// Tries every way of giving slides to projectors, with no limit on slots, and returns how many
// steps the best way fits.
fn most_steps_that_fit(sketch: Sketch) -> Int {
  steps = sketch.steps()
  var banks = sketch.stacks.map(size => Set.of([List.filled(size, Gate {})]))
  for index, step in steps {
    ready = ready_after(step, sketch)
    var next = Set<List<Gate>>()
    for bank in banks[step.stack] {
      var ways: List<List<Gate>> = [bank.map(gate => Gate { ..gate, ready: gate.ready else ready })]
      for name in step.scene.names() {
        ways = ways.flat_map(way => ways_to_show(way, name, step.at))
      }

      next.extend(ways)
    }

    if next.is_empty() or overlaps(step, steps[..index]) { return index }
    banks[step.stack] = next
  }

  steps.size
}

fn ways_to_show(bank: [Gate], name: Name, at: Int) -> List<List<Gate>> {
  var ways = List<List<Gate>>()
  for index, gate in bank {
    if gate.name == name or (gate.ready is some(ready) and ready <= at) {
      var way = copy bank
      way[index] = Gate { name, ready: none }

      // Only the future matters, and the projectors are all alike.
      for edit other in way { other.ready = other.ready.map(time => max(time, at)) }
      way.sort_by(other => (other.name?.name else "", other.ready else -1))
      ways.push(way)
    }
  }

  ways
}

// The position of the troubled cue among the sketch's steps.
fn step_of(trouble: Trouble, sketch: Sketch) -> Size {
  line = trouble.cue.line - sketch.first_cue_line()
  sketch.steps().find_where(step => step.line == line and step.at == trouble.cue.at)
    else panic("the sketch has no such cue")
}

// Each line that's in trouble is taken out in turn, so that one show tries many reports.
fn check_each_report(drawn: Drawn, slots: TraySize, check: fn(Sketch, Trouble?)) {
  _ = drawn.sketch().without_troubled_lines(sketch => {
    trouble = sketch.trouble(slots)
    check(sketch, trouble)
    trouble?.cue.line
  })
}

test "the cue that's reported is the first that no loading could fit" (drawn: Drawn) {
  check_each_report(drawn, 999, (sketch, report) => {
    steps = sketch.steps()
    trouble = report else {
      expect most_steps_that_fit(sketch) == steps.size
      return
    }

    index = step_of(trouble, sketch)
    expect index == most_steps_that_fit(sketch)
    expect (trouble.problem is :overlap(_)) == overlaps(steps[index], steps[..index])
    expect trouble.problem is not :trays_full(_)
  })
}

// Returns the problem with a cue if it's moved to `at`, and its stack has only these cues before
// it.
fn problem_if_moved(board: Storyboard, earlier: [Cue], cue: Cue, at: Time) -> Problem? {
  _ = plan(Storyboard {
    ..board,
    cues: earlier + [Cue { ..cue, at }],
    end: at + cue.length,
  }) catch trouble {
    return trouble.problem
  }

  none
}

test "a cue that's moved to the time in its report is rid of that trouble, and no sooner" (
  drawn: Drawn,
) {
  check_each_report(drawn, usual_slots, (sketch, report) => {
    Trouble { cue, problem } = report else return
    board = sketch.board(usual_slots)
    index = board.cues.find(cue) else panic("the board has no such cue")
    until = match problem {
      :too_soon(_, ready) => ready
      // If an animation has steps still to come, they may be in trouble too.
      :overlap(line) if board.cues[index..].all(later => later.line != line) =>
        board.end_of_line(line)
      else => return
    }

    earlier = board.cues[..index].filter(other => other.stack == cue.stack)
    expect problem_if_moved(board, earlier, cue, until - 1) == problem
    expect problem_if_moved(board, earlier, cue, until) != problem
  })
}

type Few = Int where 1 <= it <= 9
type Verb = cut | dissolve | animate

// What a line does. It only shows black, so that nothing but its length can be in the way.
data Doing { verb: Verb, ticks: Few, rounds: Few, scenes: Few }

fn Doing.spelling(self) -> Text {
  match @verb {
    :cut => "cut black"
    :dissolve => "dissolve {clock.format(@ticks)} black"
    :animate => "animate {clock.format(@ticks)} x{@rounds}{" black".repeat(@scenes)}"
  }
}

// This goes by the report's words, as a user would. Drawn shows only overlap by a tick or two.
test "a line that's moved to the time in its report just clears the line that was named" (
  first: Doing,
  beside: Doing,
  second: Doing,
  delay: u8,
) {
  start = "stack s 1\nstack t 1\n1 s {first.spelling()}\n1 t {beside.spelling()}\n"
  rest = " s {second.spelling()}"
  report = trouble_in(start + clock.format(100 + Int(delay)) + rest)
  if report == "no trouble" { return }

  expect report.starts_with("line 5: ") and report.contains("busy with line 3 until")
  until = clock.parse(report.words().last() else "") else panic("the report has no time")
  expect trouble_in(start + clock.format(until) + rest) == "no trouble"
  expect trouble_in(start + clock.format(until - 1) + rest).contains("busy with line 3 until")
}

type Slots = Int where 1 <= it <= 3

// A model of one projector that also counts its slides.
data Loaded { gate: Gate = Gate {}, used: Size = 0 }

// Loads the trays as rule 4 in NOTES.md says: a picture stays in its gate, and a new one goes to
// the emptiest tray that's ready. Returns the first step that doesn't fit, and whether slots are to
// blame.
fn first_left_out(sketch: Sketch, slots: Slots) -> (Size, Bool)? {
  steps = sketch.steps()
  var banks = sketch.stacks.map(size => List.filled(size, Loaded {}))
  for index, step in steps {
    edit bank = banks[step.stack]
    wanted = step.scene.names()
    if overlaps(step, steps[..index]) or wanted.size > bank.size { return (index, false) }

    was_dark = bank.map(unit => unit.gate.ready is not none)
    for edit unit in bank {
      is_wanted = unit.gate.name is some(name) and wanted.has(name)
      unit.gate.ready = if is_wanted {
        none
      } else {
        unit.gate.ready else ready_after(step, sketch)
      }
    }

    for name in wanted {
      if bank.any(unit => unit.gate.name == name) { continue }
      idle = List
        .filled_by(bank.size, at => at)
        .filter(at => was_dark[at] and bank[at].gate.ready is not none)
      ready = idle.filter(at => bank[at].gate.ready is some(time) and time <= step.at)
      chosen = ready.filter(at => bank[at].used < slots).min_by(at => bank[at].used) else {
        are_all_full = not idle.is_empty() and idle.all(at => bank[at].used == slots)
        return (index, not ready.is_empty() or are_all_full)
      }

      bank[chosen] = Loaded { gate: Gate { name, ready: none }, used: bank[chosen].used + 1 }
    }
  }

  none
}

test "full trays are reported just when and where the emptiest-first loading runs out" (
  drawn: Drawn,
  slots: Slots,
) {
  check_each_report(drawn, slots, (sketch, report) => {
    found = report.map(trouble => (step_of(trouble, sketch), trouble.problem is :trays_full(_)))
    expect found == first_left_out(sketch, slots)

    (index, are_trays_full) = found else return
    if are_trays_full {
      expect index <= most_steps_that_fit(sketch)
    } else {
      // Small trays are never mistaken for too few projectors.
      expect index == most_steps_that_fit(sketch)
    }
  })
}

// This is rule 4's exception. The planner doesn't see that `a` comes back, and loads it twice.
test "full trays may be reported where a loading that looks ahead would play the show" {
  text = "tray 2\nstack s 3\n0 s animate 5 x1 a b c d a e f"
  expect trouble_in(text)
    == "line 3: the cue at 0:30.00 doesn't fit on s: the projectors that are free for f have full trays"

  // The projector for each step, with the trays a f, b d and c e.
  turns = [0, 1, 2, 1, 0, 2, 0]
  var orders = List<Order>()
  for step, projector in turns {
    at = 500 * step
    if step is 3 | 5 | 6 {
      orders.push(Order { at: at - 150, projector, command: :advance })
    }

    orders.push(Order { at: at - 30, projector, command: :warm })
    if step > 0 {
      orders.push(Order { at, projector: turns[step - 1], command: :fade(0, 1) })
    }

    orders.push(Order { at, projector, command: :fade(1000, 1) })
  }

  bytes = track_format.encode(Track { lead_in: 30, orders, end: 3500 }, [])
  expect rehearsal.rehearse(storyboard_read.parse(text), [[0, 5], [1, 3], [2, 4]], bytes) succeeds
}
