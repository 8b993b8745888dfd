// The pace that the planner keeps between a projector's orders, and the proof that a projector
// obeys all orders that keep it.
import ../projector { Projector, Timing }
import ../track { Order, Track, orders_for }
import ./playback { obeying, played, projector_at }
import ./showings { comes_to_rest }

// Whether one projector's orders begin by warming its lamp, and each waits for the one before it.
pub spec fn is_paced(orders: [Order], timing: Timing) -> Bool {
  (orders.is_empty() or orders[0].command == :warm) and every index in 1..orders.size {
    timing.may_follow(
      orders[index - 1].command,
      orders[index].command,
      orders[index].at - orders[index - 1].at,
    )
  }
}

// The slot that the orders leave in the gate, before any moves home.
pub spec fn slot_after(orders: [Order]) -> Int { orders.count(order => order.command == :advance) }

// How far forward the orders have turned the tray in all. It's home at 0, and after a whole turn.
pub spec fn slots_turned(orders: [Order]) -> Int {
  slot_after(orders)
    + orders.count(order => order.command == :home(:forward))
    - orders.count(order => order.command == :home(:backward))
}

// Whether the orders neither advance past the last slide, nor go on once the tray is home.
pub spec fn stays_in_tray(orders: [Order], tray_size: Int, slide_count: Int) -> Bool {
  slot_after(orders) < max(slide_count, 1) and every index, order in orders {
    order.command is not :home(_) or 0 < slots_turned(orders[..index]) < tray_size
  }
}

// In one showing, a projector refuses none of a track's orders, if they keep their pace and stay
// inside its tray.
pub proof fn none_is_refused(
  track: Track,
  timing: Timing,
  tray_size: Size,
  number: Int,
  slide_count: Size,
  now: Int,
) {
  require is_paced(orders_for(track.orders, number), timing)
  require stays_in_tray(orders_for(track.orders, number), tray_size, slide_count)
  require not track.loops or now <= track.end
  require every order in track.orders { -track.lead_in <= order.at }

  claim projector_at(track, timing, tray_size, number, slide_count, now) is not none

  if now > -track.lead_in {
    orders = orders_for(track.orders, number)
    all_are_obeyed(
      orders,
      timing,
      tray_size,
      slide_count,
      track,
      now,
      orders.find_where(order => order.at >= now) else orders.size,
    )
  }
}

// Whether the orders leave the tray at its first slot, and free to move by the tick `now`.
pub spec fn is_over_by(orders: [Order], timing: Timing, tray_size: Int, now: Int) -> Bool {
  last = orders.last() else return -timing.warmup <= now
  match last.command {
    :fade(0, length) => slot_after(orders) == 0 and last.at + max(length, timing.afterglow) <= now
    :home(_) => (slots_turned(orders) == 0 or slots_turned(orders) == tray_size)
      and last.at + timing.travel <= now
    else => false
  }
}

pub proof fn is_at_rest_in_time(
  track: Track,
  timing: Timing,
  tray_size: Size,
  number: Int,
  slide_count: Size,
) {
  require is_paced(orders_for(track.orders, number), timing)
  require stays_in_tray(orders_for(track.orders, number), tray_size, slide_count)
  require is_over_by(orders_for(track.orders, number), timing, tray_size, track.end)
  require track.lead_in == timing.warmup, every order in track.orders { -track.lead_in <= order.at }

  claim comes_to_rest(track, timing, tray_size, number, slide_count)

  orders = orders_for(track.orders, number)
  all_are_obeyed(orders, timing, tray_size, slide_count, track, track.end, orders.size)
}

// Whether the projector has obeyed these orders, and the tick `now` is about to begin.
spec fn has_obeyed(unit: Projector, orders: [Order], now: Int) -> Bool {
  order = orders.last() else return unit == Projector(unit.timing, unit.tray_size, unit.slide_count)
  unit.is_doing(order.command, now - order.at)
    and if order.command is :home(_) {
      unit.slot == if slots_turned(orders) == unit.tray_size { 0 } else { slots_turned(orders) }
    } else {
      unit.slot == slot_after(orders) and unit.slot == slots_turned(orders)
    }
}

// No order is refused. `count` is how many of them come before the tick `now`.
proof fn all_are_obeyed(
  orders: [Order],
  timing: Timing,
  tray_size: Size,
  slide_count: Size,
  track: Track,
  now: Int,
  count: Int,
) {
  require is_paced(orders, timing), stays_in_tray(orders, tray_size, slide_count)
  require not track.loops or now <= track.end
  require -track.lead_in <= now, every order in orders { -track.lead_in <= order.at }
  require 0 <= count <= orders.size,
    every index, order in orders { (index < count) == (order.at < now) }
  decreases now + track.lead_in

  claim played(Projector(timing, tray_size, slide_count), orders, track, now) is some(unit)
    and unit.timing == timing
    and unit.tray_size == tray_size
    and unit.slide_count == slide_count
    and has_obeyed(unit, orders[..count], now)

  if now > -track.lead_in {
    prove track.time_at(now - 1) == now - 1
    is_due = count > 0 and orders[count - 1].at == now - 1
    all_are_obeyed(orders, timing, tray_size, slide_count, track, now - 1, count - Int(is_due))
    if played(Projector(timing, tray_size, slide_count), orders, track, now - 1) is some(before) {
      if is_due {
        order = orders[count - 1]
        playback.other_ticks_are_ignored(before, [], orders[..count - 1], now - 1)
        playback.other_ticks_are_ignored(before, orders[..count], orders[count..], now - 1)
        prove obeying(before, orders, now - 1) == before.after_command(order.command)
        prove slot_after(orders[..count])
          == slot_after(orders[..count - 1]) + Int(order.command == :advance)
        prove slots_turned(orders[..count])
          == slots_turned(orders[..count - 1])
            + Int(order.command is :advance | :home(:forward))
            - Int(order.command == :home(:backward))
        if count > 1 {
          projector.is_ready(
            before,
            orders[count - 2].command,
            order.command,
            now - 1 - orders[count - 2].at,
          )
        }

        if before.after_command(order.command) is some(next) {
          projector.carries_on(next, order.command, 0)
        }
      } else {
        playback.other_ticks_are_ignored(before, [], orders, now - 1)
        if count > 0 {
          projector.carries_on(before, orders[count - 1].command, now - 1 - orders[count - 1].at)
        }
      }
    }
  }
}
