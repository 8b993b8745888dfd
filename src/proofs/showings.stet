// The proof that a loop whose first showing leaves a projector at rest plays the same forever.
import ../projector { Projector, Timing }
import ../track { Order, Track, orders_for }
import ./playback { obeying, played, projector_at }

// Whether a projector has obeyed a loop's first showing, and is at rest as the track starts again.
pub spec fn comes_to_rest(
  track: Track,
  timing: Timing,
  tray_size: Size,
  number: Int,
  slide_count: Size,
) -> Bool {
  projector_at(track, timing, tray_size, number, slide_count, track.end) is some(unit)
    and unit.is_at_rest()
}

// Whether a projector has refused no order by `now`, nor by one showing later, and looks the same
// at both times.
pub spec fn repeats_at(
  track: Track,
  timing: Timing,
  tray_size: Size,
  number: Int,
  slide_count: Size,
  now: Int,
) -> Bool {
  projector_at(track, timing, tray_size, number, slide_count, now) is some(unit)
    and projector_at(track, timing, tray_size, number, slide_count, now + track.period())
      is some(later)
    and later.looks_like(unit)
}

pub proof fn always_repeats(
  track: Track,
  timing: Timing,
  tray_size: Size,
  number: Int,
  slide_count: Size,
  now: Int,
) {
  require track.loops, track.period() > 0, now >= -track.lead_in
  require comes_to_rest(track, timing, tray_size, number, slide_count)

  claim repeats_at(track, timing, tray_size, number, slide_count, now)

  unit = Projector(timing, tray_size, slide_count)
  orders = orders_for(track.orders, number)

  // Both times are at the same point of the first showing.
  prove track.time_at(now + track.period()) == track.time_at(now)
  is_as_at_first(unit, orders, track, now)
  is_as_at_first(unit, orders, track, now + track.period())
}

// At any time, a projector is like it was at that point of the first showing.
proof fn is_as_at_first(unit: Projector, orders: [Order], track: Track, now: Int) {
  require track.loops, track.period() > 0, now >= -track.lead_in
  require played(unit, orders, track, track.end) is some(rested) and rested.is_like(unit)
  decreases now + track.lead_in

  claim played(unit, orders, track, now) is some(later)
    and played(unit, orders, track, track.time_at(now)) is some(first)
    and later.is_like(first)

  if now > -track.lead_in {
    time = track.time_at(now - 1)
    is_as_at_first(unit, orders, track, now - 1)
    playback.time_moves_on(track, now - 1)
    refusals_are_final(unit, orders, track, time + 1, track.end)
    prove track.time_at(time) == time
    if (played(unit, orders, track, now - 1), played(unit, orders, track, time))
        is (some(later), some(first)) {
      orders_are_obeyed_alike(later, first, orders, time)
      if (obeying(later, orders, time), obeying(first, orders, time)) is (some(own), some(next)) {
        projector.ticks_alike(own, next)
      }
    }
  }
}

proof fn orders_are_obeyed_alike(unit: Projector, other: Projector, orders: [Order], now: Int) {
  require unit.is_like(other)

  claim if obeying(other, orders, now) is some(next) {
    obeying(unit, orders, now) is some(own) and own.is_like(next)
  }

  if orders.last() is some(order) {
    earlier = orders[..orders.size - 1]
    orders_are_obeyed_alike(unit, other, earlier, now)
    if (obeying(unit, earlier, now), obeying(other, earlier, now)) is (some(own), some(next)) {
      projector.obeys_alike(own, next, order.command)
    }
  }
}

proof fn refusals_are_final(unit: Projector, orders: [Order], track: Track, now: Int, later: Int) {
  require -track.lead_in <= now <= later, played(unit, orders, track, later) is not none
  decreases later - now

  claim played(unit, orders, track, now) is not none

  if later > now { refusals_are_final(unit, orders, track, now, later - 1) }
}
