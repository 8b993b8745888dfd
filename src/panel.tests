import ./projector { Timing, full }

const timing = Timing { travel: 100, warmup: 1, afterglow: 1 }

fn panel_of(width: Size, at: Size, projectors: [Projector]) -> Picture {
  var frame = Picture.black(width, height(width, projectors.size))
  draw(edit frame, 0, at, projectors.map(projector => Station { stack: 0, slides: [], projector }))
  frame
}

// The colors of a projector's lamp, and of the rightmost mark of its tray.
fn looks_of(projector: Projector) -> (Color, Color) {
  frame = panel_of(160, 0, [projector])
  (frame.get(140, 20), frame.get(155, 20))
}

test "a projector is shown cold, warm, lit and moving" {
  var projector = Projector(timing, 2)
  expect looks_of(projector) == (cold_lamp, still_tray)
  projector.obey(:warm)
  projector.tick()
  expect looks_of(projector) == (warm_lamp, still_tray)
  projector.obey(:fade(full, 1))
  projector.tick()
  expect looks_of(projector) == ([255, 255, 255], still_tray)
  projector.obey(:fade(0, 1))
  projector.tick()
  projector.obey(:advance)
  expect looks_of(projector) == (cold_lamp, moving_tray)
}

test "the time is spelled out" {
  frame = panel_of(least_width, 9012, [])
  rows = List.filled_by(5, y => {
    List
      .filled_by(27, x => if frame.get(33 + 2 * x, 22 + 2 * y) == text_color { "#" } else { "." })
      .join("")
  })

  expect rows == [
    ".#......###.###......#..###",
    "##...#....#.#.#.....##....#",
    ".#......###.#.#......#..###",
    ".#...#....#.#.#......#..#..",
    "###.....###.###..#..###.###",
  ]
}

test "the longest time and many projectors fit in any width" {
  frame = panel_of(
    each(120, 159, 160, 999),
    clock.max_ticks,
    List.filled(each(1, 22, 99), Projector(timing, 1)),
  )
  expect frame.rgb.chunks(3).all(pixel => pixel != [0, 0, 0])
}
