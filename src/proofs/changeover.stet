// The waits that a projector needs between its commands, and the proof that they're long enough.
part of projector

// Whether `second` may be given this many ticks after `first`. A change of slide is a fade out, an
// advance, a warmup and a fade up. Nothing follows the moves home in the same showing.
pub spec fn Timing.may_follow(self, first: Command, second: Command, elapsed: Int) -> Bool {
  match (first, second) {
    (:fade(0, length), :advance | :home(_)) => elapsed >= max(length, @afterglow)
    (:home(way), :home(next)) => way == next and elapsed >= @travel
    (:advance, :warm) => elapsed >= @travel
    (:warm, :fade(_, _)) => elapsed >= @warmup
    (:fade(_, _), :fade(_, _)) => elapsed >= 1
    else => false
  }
}

// Whether the projector is as it would be this many ticks after that command.
pub spec fn Projector.is_doing(self, command: Command, elapsed: Int) -> Bool {
  match command {
    :advance => @is_traveling(elapsed) and @way_home is none
    :home(way) => @is_traveling(elapsed) and @way_home == way
    :warm => @warmup_left == max(@timing.warmup - elapsed, 0)
    :fade(to, length) => @is_warm()
      and @dimmer.to == to
      and @dimmer.length == length
      and @dimmer.left == max(length - elapsed, 0)
      and (to > 0 or @is_cooling(@timing.time_to_dark(length), elapsed))
  }
}

spec fn Projector.is_traveling(self, elapsed: Int) -> Bool {
  @travel_left == max(@timing.travel - elapsed, 0) and @warmup_left is none and @dimmer.left == 0
}

// The heat stays under a straight line from its highest to 0.
spec fn Projector.is_cooling(self, total: Int, elapsed: Int) -> Bool {
  @heat * total <= full * @timing.afterglow * max(total - elapsed, 0)
}

pub proof fn carries_on(unit: Projector, command: Command, elapsed: Int) {
  require elapsed >= 0, unit.is_doing(command, elapsed)

  claim unit.after_tick().is_doing(command, elapsed + 1)

  if command is :fade(0, length) {
    total = unit.timing.time_to_dark(length)
    remaining = max(total - elapsed - 1, 0)
    next = unit.after_tick()

    // The heat is the larger of two amounts. The dimmer's stays under the line, as the fade is no
    // longer than the wait.
    prove next.level() * total <= full * remaining
    prove next.level() * unit.timing.afterglow * total <= full * unit.timing.afterglow * remaining

    // And what's left of the old heat falls at least as fast as the line does.
    prove (unit.heat - full) * total <= full * unit.timing.afterglow * remaining
  }
}

// Whatever the lamp was doing before, a command that has waited isn't refused.
pub proof fn is_ready(unit: Projector, first: Command, second: Command, elapsed: Int) {
  require unit.is_doing(first, elapsed), unit.timing.may_follow(first, second, elapsed)
  require second != :advance or unit.slot + 1 < unit.slide_count
  require second is not :home(_) or unit.slot > 0

  claim unit.after_command(second) is some(next)
    and next.is_doing(second, 0)
    and next.slot == match second {
      :advance => unit.slot + 1
      :home(:backward) => unit.slot - 1
      :home(:forward) => if unit.slot + 1 < unit.tray_size { unit.slot + 1 } else { 0 }
      else => unit.slot
    }
}
