const timing = Timing { travel: 5, warmup: 2, afterglow: 4 }

// Lets some ticks pass, and returns the glow in each.
fn Projector.watch(edit self, ticks: Size) -> List<Int> {
  var glows = List<Int>()
  for _ in 0..ticks {
    @tick()
    glows.push(@glow())
  }

  glows
}

fn lit_projector(pace: Timing = timing) -> Projector {
  var projector = Projector(pace, 5, 2)
  projector.obey(:warm)
  _ = projector.watch(pace.warmup)
  projector.obey(:fade(full, 1))
  projector.tick()
  projector
}

test "a lamp can't be faded up until it has warmed" {
  var projector = Projector(timing, 5, 1)
  expect projector.obey(:fade(full, 1)) fails :lamp_cold
  projector.obey(:warm)
  expect projector.watch(1) == [0]
  expect projector.obey(:fade(full, 1)) fails :lamp_cold
  expect projector.watch(1) == [0]
  projector.obey(:fade(full, 4))
  expect projector.watch(5) == [250, 500, 750, 1000, 1000]
}

test "a lamp glows on after a cut, and holds the tray until it's dark" {
  var projector = lit_projector()
  projector.obey(:fade(0, 1))
  expect projector.watch(3) == [188, 125, 63]
  expect projector.obey(:advance) fails :lamp_glowing
  expect projector.watch(1) == [0]
  projector.obey(:advance)
  expect projector.slot == 1
}

test "a tray can't move once a fade up has been ordered" {
  var projector = Projector(timing, 5, 2)
  projector.obey(:warm)
  _ = projector.watch(2)
  projector.obey(:fade(10, 500))
  expect projector.watch(1) != [1000]
  expect projector.obey(:advance) fails :lamp_glowing
}

test "a moving tray takes no commands, and leaves the lamp cold" {
  var projector = Projector(timing, 5, 2)
  projector.obey(:warm)
  _ = projector.watch(2)
  projector.obey(:advance)
  _ = projector.watch(4)
  expect projector.obey(each(:advance, :warm, :fade(full, 1))) fails :tray_moving
  projector.tick()
  expect projector.obey(:fade(full, 1)) fails :lamp_cold
  expect projector.obey(:advance) fails :tray_finished
}

test "a lamp at full goes dark just when the timing says" {
  pace = Timing { ..timing, afterglow: each(1..12) }
  fade = each(1..12)
  var projector = lit_projector(pace)
  projector.obey(:fade(0, fade))
  expect projector.watch(20).find(0) == pace.time_to_dark(fade) - 1
}

// Returns a projector with three slides in a tray of five, at its last slide.
fn finished_projector() -> Projector {
  var projector = Projector(timing, 5, 3)
  for _ in 0..2 {
    projector.obey(:advance)
    _ = projector.watch(timing.travel)
  }

  projector
}

test "a tray goes home slot by slot, backward or round through its empty slots" {
  way = each(Way.all)
  var projector = finished_projector(), slots = List<Int>()
  while projector.slot != 0 {
    projector.obey(:home(way))
    slots.push(projector.slot)
    _ = projector.watch(timing.travel - 1)
    expect projector.obey(:home(way)) fails :tray_moving
    projector.tick()
  }

  expect if way == :backward { slots == [1, 0] } else { slots == [3, 4, 0] }
  expect projector == Projector { ..Projector(timing, 5, 3), way_home: way }
  expect projector.obey(:home(way)) fails :tray_finished

  // The next showing moves it on as the first did.
  projector.obey(:advance)
  _ = projector.watch(timing.travel)
  expect projector.slot == 1 and not projector.is_moving()
}

test "a tray that has set off for home does nothing else until it's there" {
  var projector = finished_projector()
  projector.obey(:home(:backward))
  _ = projector.watch(timing.travel)
  expect projector.is_moving()
  expect projector.obey(each(:advance, :warm, :fade(full, 1), :home(:forward))) fails :tray_moving
}

test "a tray can't set off for home until its lamp is dark" {
  way = each(Way.all)
  var projector = finished_projector()
  projector.obey(:warm)
  _ = projector.watch(timing.warmup)
  projector.obey(:fade(full, 1))
  expect projector.obey(:home(way)) fails :lamp_glowing
  projector.tick()
  projector.obey(:fade(0, 1))
  expect projector.watch(3) == [188, 125, 63]
  expect projector.obey(:home(way)) fails :lamp_glowing
  projector.tick()
  projector.obey(:home(way))
  expect projector.warmup_left is none
}
