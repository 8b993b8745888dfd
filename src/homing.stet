// Closes a planned show into a loop, by taking each tray home to its first slot in time for the
// track to start again.
part proofs/trips

import ./clock
import ./planner { Plan }
import ./projector { Way }
import ./proofs/pacing { is_over_by, is_paced, slot_after, slots_turned, stays_in_tray }
import ./proofs/showings { comes_to_rest }
import ./storyboard { Storyboard }
import ./track { Order, Track, orders_for }
import ./tray { Tray }

// The last projector to come to rest, and the soonest time at which the loop would fit.
pub data Late { projector: Size, until: Size }

// Returns the plan's track with the moves home and the repeat, at just the storyboard's time.
pub fn looping_track(board: Storyboard, plan: Plan) -> Track fails Late {
  proved require plan.is_booked_on(board)
  require plan.is_dark()

  // The loop is refused just when a projector wouldn't be at rest, and is never put off.
  claim fails == any tray in plan.trays { rests_from(tray) > board.end - board.timing.warmup }
  claim if fails Late(late) { is_last_to_rest(late, plan.trays) }
  claim if succeeds { result.loops and result.period() == board.end }

  // Each projector gets the orders that it would with `end`, and then its trip home. It obeys them
  // all, and is at rest when the track starts again.
  claim if succeeds {
    every number, tray in plan.trays {
      adds_trip(orders_for(result.orders, number), orders_for(plan.track.orders, number), tray)
        and comes_to_rest(result, board.timing, board.tray_size, number, tray.slides.size)
    }
  }

  if last_to_rest(plan.trays) is some(late) and late.until > board.end { fail late }

  var orders = plan.track.orders
  for number, tray in plan.trays {
    invariant every order in orders { -plan.track.lead_in <= order.at }
    invariant every other in 0..number {
      adds_trip(orders_for(orders, other), orders_for(plan.track.orders, other), plan.trays[other])
    }

    invariant every other in number..plan.trays.size {
      orders_for(orders, other) == orders_for(plan.track.orders, other)
    }

    orders.append(moves_home(tray, number))
  }

  spec unsorted = orders
  orders.sort_by_int(order => order.at)
  looping = Track {
    lead_in: plan.track.lead_in,
    orders,
    end: board.end - plan.track.lead_in,
    loops: true,
  }

  proof all_come_to_rest(looping, unsorted, board, plan)
  looping
}

// When a tray is at its first slot and free to move. An empty one is so from the track's start.
spec fn rests_from(tray: Tray) -> Int {
  some(:dark_from(dark)) = tray.gate()?.light else return -tray.timing.warmup
  dark + slots_from_home(tray) * tray.timing.travel
}

spec fn slots_from_home(tray: Tray) -> Int {
  slot = max(tray.slides.size, 1)
  min(slot - 1, tray.capacity + 1 - slot)
}

spec fn is_shorter_forward(tray: Tray) -> Bool { slots_from_home(tray) < tray.slides.size - 1 }

// Whether the moves take a tray home by the shorter way, with no pause once its lamp is dark.
spec fn is_trip(moves: [Order], tray: Tray) -> Bool {
  moves.size == slots_from_home(tray) and every step, move in moves {
    move.command == :home(if is_shorter_forward(tray) { :forward } else { :backward })
      and tray.gate()?.light is some(:dark_from(dark))
      and move.at == dark + step * tray.timing.travel
  }
}

spec fn adds_trip(orders: [Order], booked: [Order], tray: Tray) -> Bool {
  booked.is_prefix_of(orders) and is_trip(orders[booked.size..], tray)
}

// Whether it names the last projector to come to rest, the lowest in a tie, and one warmup later.
spec fn is_last_to_rest(late: Late, trays: [Tray]) -> Bool {
  last = trays.get(late.projector) else return false
  late.until == rests_from(last) + last.timing.warmup and every number, tray in trays {
    time = rests_from(tray) + tray.timing.warmup
    time < late.until or (time == late.until and number >= late.projector)
  }
}

// The soonest time at which `loop` would be accepted. Like `end`, it can't cut a cue short.
pub fn soonest_loop(board: Storyboard, plan: Plan) -> Size {
  finished = board.cues.map(cue => cue.at + cue.length).max() else 0
  max(finished, last_to_rest(plan.trays)?.until else 0)
}

fn last_to_rest(trays: [Tray]) -> Late? {
  claim if result is some(late) { is_last_to_rest(late, trays) } else { trays.is_empty() }

  projector = try trays.find_max_by(tray => ready_again(tray))
  Late { projector, until: ready_again(trays[projector]) }
}

// The soonest that the next showing's 0:00 could be, which is one warmup after coming to rest.
fn ready_again(tray: Tray) -> Size {
  claim result == rests_from(tray) + tray.timing.warmup

  trip = trip_home(tray) else return 0
  trip.start + trip.slots * tray.timing.travel + tray.timing.warmup
}

data Trip { start: Size, way: Way, slots: Size }

// Returns none for an empty tray, which is always at rest.
fn trip_home(tray: Tray) -> Trip? {
  gate = try tray.gate()
  :dark_from(start) = gate.light else panic("each stack of a loop ends in black")
  back = tray.slides.size - 1
  onward = tray.capacity - back
  if back <= onward {
    Trip { start, way: :backward, slots: back }
  } else {
    Trip { start, way: :forward, slots: onward }
  }
}

fn moves_home(tray: Tray, projector: Size) -> List<Order> {
  claim is_trip(result, tray)
    and every order in result { order.projector == projector and order.at >= 0 }

  trip = trip_home(tray) else return []
  List.filled_by(trip.slots, step => {
    Order { at: trip.start + step * tray.timing.travel, projector, command: :home(trip.way) }
  })
}

// Says which projector is late, by its stack and its number in the loading lists.
pub fn Late.describe(self, board: Storyboard) -> Text {
  line = board.loop_line else panic("only a loop can be late")
  stacks = board.stacks.flat_map(stack => List.filled(stack.size, stack.name))
  "line {line}: the loop at {clock.format(board.end)} doesn't fit on {stacks[@projector]}: "
    + "projector {@projector + 1} can't start again until {clock.format(@until)}"
}
