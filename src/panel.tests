import ./projector { Command, Level, Timing, Way, full }

const timing = Timing { travel: 100, warmup: 1, afterglow: 1 }

fn panel_of(width: Size, at: Size, projectors: [Projector]) -> Picture {
  var frame = Picture.black(width, height(width, projectors.size))
  draw(edit frame, 0, at, projectors.map(projector => Station { stack: 0, slides: [], projector }))
  frame
}

// The colors of a projector's lamp, and of the rightmost mark of its tray.
fn looks_of(projector: Projector) -> (Color, Color) {
  frame = panel_of(160, 0, [projector])
  (frame.get(140, 20), frame.get(155, 20))
}

test "a projector is shown cold, warm, lit and moving" {
  var projector = Projector(timing, 5, 2)
  expect looks_of(projector) == (cold_lamp, still_tray)
  projector.obey(:warm)
  projector.tick()
  expect looks_of(projector) == (warm_lamp, still_tray)
  projector.obey(:fade(full, 1))
  projector.tick()
  expect looks_of(projector) == ([255, 255, 255], still_tray)
  projector.obey(:fade(0, 1))
  projector.tick()
  projector.obey(:advance)
  expect looks_of(projector) == (cold_lamp, moving_tray)
}

fn lit_at(level: Level) -> Projector {
  var projector = Projector(Timing { ..timing, afterglow: 4 }, 5, 1)
  projector.obey(:warm)
  projector.tick()
  projector.obey(:fade(level, 1))
  projector.tick()
  projector
}

test "a lamp at 15% isn't marked as unseen" { expect looks_of(lit_at(150)).0 != warm_lamp }

test "at any level, and as it cools, a lamp is dull red unless it glows, and then brighter" {
  for level in 0..=full {
    var projector = lit_at(level)
    for _ in 0..=projector.timing.afterglow {
      color = looks_of(projector).0
      if projector.glow() == 0 {
        expect color == warm_lamp
      } else {
        for part in 0..3 { expect color[part] > warm_lamp[part] }
      }

      projector.obey(:fade(0, 1))
      projector.tick()
    }
  }
}

// The five rows of some text, dot by dot.
fn dots_at(frame: Picture, left: Int, top: Int, count: Int) -> List<Text> {
  List.filled_by(5, y => {
    List
      .filled_by(count, x => if frame.get(left + 2 * x, top + 2 * y) == text_color {
        "#"
      } else {
        "."
      })
      .join("")
  })
}

test "a tray's ring turns as it moves, above the number of the slot that it's bringing" {
  var projector = Projector(timing, 5, 2)
  expect dots_at(panel_of(160, 0, [projector]), 137, 41, 3) == [".#.", "##.", ".#.", ".#.", "###"]

  projector.obey(:advance)
  for _ in 0..50 { projector.tick() }
  frame = panel_of(160, 0, [projector])
  expect dots_at(frame, 137, 41, 3) == ["###", "..#", "###", "#..", "###"]
  expect frame.get(155, 20) != moving_tray and frame.get(154, 24) == moving_tray
}

// The digit below the only projector of a panel.
fn slot_shown(projector: Projector) -> List<Text> {
  dots_at(panel_of(160, 0, [projector]), 137, 41, 3)
}

// Returns a projector whose tray of five is full, and has been moved on by this many slots.
fn moved_on(slots: Size) -> Projector {
  var projector = Projector(timing, 5, 5)
  for _ in 0..slots {
    projector.obey(:advance)
    for _ in 0..timing.travel { projector.tick() }
  }

  projector
}

fn has_moving_tray(projector: Projector) -> Bool {
  panel_of(160, 0, [projector]).rgb.chunks(3).any(pixel => pixel == moving_tray)
}

test "a tray is shown as moving all the way home, with each slot's number in turn" {
  (way, slots) = each((Way.backward, [2, 1, 0][..]), (Way.forward, [4, 0][..]))
  var projector = moved_on(3)
  for slot in slots {
    projector.obey(:home(way))
    digit = slot_shown(moved_on(slot))
    for tick in 1..=timing.travel {
      projector.tick()
      expect slot_shown(projector) == digit
      expect has_moving_tray(projector) == (slot != 0 or tick < timing.travel)
    }
  }
}

test "a ring turns the way that its tray does" {
  command = each(Command.advance, :home(:forward), :home(:backward))
  var projector = moved_on(1)
  projector.obey(command)
  for _ in 0..25 { projector.tick() }

  // The rightmost mark has gone a quarter of the way to the next, which is down if it's clockwise.
  frame = panel_of(160, 0, [projector])
  expect (frame.get(155, 18) == moving_tray) == (command == :home(:backward))
  expect (frame.get(155, 22) == moving_tray) == (command != :home(:backward))
}

test "projectors go on to further rows, and are shaded by their stacks" {
  stations =
    List.filled_by(4, stack => Station { stack, slides: [], projector: Projector(timing, 5, 0) })
  var frame = Picture.black(120, height(120, 4))
  draw(edit frame, 0, 0, stations)
  expect frame.height == 162
  for stack, (x, y) in [(0, 54), (40, 54), (80, 54), (0, 108)] {
    expect frame.get(x, y) == stack_shades[stack % 2] and frame.get(x + 20, y + 20) == cold_lamp
  }
}

test "the time is spelled out" {
  expect dots_at(panel_of(least_width, 9012, []), 33, 22, 27) == [
    ".#......###.###......#..###",
    "##...#....#.#.#.....##....#",
    ".#......###.#.#......#..###",
    ".#...#....#.#.#......#..#..",
    "###.....###.###..#..###.###",
  ]
}

test "the longest time and many projectors fit in any width" {
  frame = panel_of(
    each(120, 159, 160, 999),
    clock.max_ticks,
    List.filled(each(1, 22, 99), Projector(timing, 5, 1)),
  )
  expect frame.rgb.chunks(3).all(pixel => pixel != [0, 0, 0])
}
