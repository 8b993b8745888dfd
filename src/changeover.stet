// Proves that the waits which the planner allows for a change of slide are always long enough. The
// program never calls these functions: they spell out the steps, so that a claim can be about them.
part of projector

// Fades one slide out, and the next one in. Whatever the lamp was doing, no command is refused.
pub fn change_slide(edit unit: Projector, fade_out: Span, level: Level, fade_in: Span) {
  require unit.is_warm(), unit.slot + 1 < unit.slide_count

  claim succeeds
  claim unit.slot == old unit.slot + 1 and not unit.is_moving() and unit.level() == level

  go_dark(edit unit, fade_out)
  unit.obey(:advance)
  for waited in 0..unit.timing.travel {
    invariant unit.travel_left == unit.timing.travel - waited and unit.warmup_left is none

    unit.tick()
  }

  unit.obey(:warm)
  for waited in 0..unit.timing.warmup {
    invariant unit.warmup_left == unit.timing.warmup - waited and not unit.is_moving()

    unit.tick()
  }

  unit.obey(:fade(level, fade_in))
  for waited in 0..fade_in {
    invariant unit.dimmer.left == fade_in - waited and unit.dimmer.to == level

    unit.tick()
  }
}

fn go_dark(edit unit: Projector, fade: Span) {
  require unit.is_warm()

  claim succeeds
  claim unit.glow() == 0 and unit.dimmer.to == 0 and not unit.is_moving()
  claim unit.slot == old unit.slot and unit.slide_count == old unit.slide_count

  unit.obey(:fade(0, fade))
  total = unit.timing.time_to_dark(fade)
  for waited in 0..total {
    invariant unit.dimmer.to == 0 and unit.dimmer.length == fade and not unit.is_moving()
    invariant unit.dimmer.left == max(fade - waited, 0)

    // The heat stays under a straight line from its highest to 0.
    invariant unit.heat * total <= full * unit.timing.afterglow * (total - waited)

    unit.tick()
  }
}
