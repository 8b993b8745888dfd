const timing = Timing { travel: 5, warmup: 2, afterglow: 4 }

// Lets some ticks pass, and returns the glow in each.
fn Projector.watch(edit self, ticks: Size) -> List<Int> {
  var glows = List<Int>()
  for _ in 0..ticks {
    @tick()
    glows.push(@glow())
  }

  glows
}

fn lit_projector(pace: Timing = timing) -> Projector {
  var projector = Projector(pace, 2)
  projector.obey(:warm)
  _ = projector.watch(pace.warmup)
  projector.obey(:fade(full, 1))
  projector.tick()
  projector
}

test "a lamp can't be faded up until it has warmed" {
  var projector = Projector(timing, 1)
  expect projector.obey(:fade(full, 1)) fails :lamp_cold
  projector.obey(:warm)
  expect projector.watch(1) == [0]
  expect projector.obey(:fade(full, 1)) fails :lamp_cold
  expect projector.watch(1) == [0]
  projector.obey(:fade(full, 4))
  expect projector.watch(5) == [250, 500, 750, 1000, 1000]
}

test "a lamp glows on after a cut, and holds the tray until it's dark" {
  var projector = lit_projector()
  projector.obey(:fade(0, 1))
  expect projector.watch(3) == [188, 125, 63]
  expect projector.obey(:advance) fails :lamp_glowing
  expect projector.watch(1) == [0]
  projector.obey(:advance)
  expect projector.slot == 1
}

test "a tray can't move once a fade up has been ordered" {
  var projector = Projector(timing, 2)
  projector.obey(:warm)
  _ = projector.watch(2)
  projector.obey(:fade(10, 500))
  expect projector.watch(1) != [1000]
  expect projector.obey(:advance) fails :lamp_glowing
}

test "a moving tray takes no commands, and leaves the lamp cold" {
  var projector = Projector(timing, 2)
  projector.obey(:warm)
  _ = projector.watch(2)
  projector.obey(:advance)
  _ = projector.watch(4)
  expect projector.obey(each(:advance, :warm, :fade(full, 1))) fails :tray_moving
  projector.tick()
  expect projector.obey(:fade(full, 1)) fails :lamp_cold
  expect projector.obey(:advance) fails :tray_finished
}

test "a lamp at full goes dark just when the timing says" {
  pace = Timing { ..timing, afterglow: each(1..12) }
  fade = each(1..12)
  var projector = lit_projector(pace)
  projector.obey(:fade(0, fade))
  expect projector.watch(20).find(0) == pace.time_to_dark(fade) - 1
}
