// Closes a planned show into a loop, by taking each tray home to its first slot in time for the
// track to start again.
import ./clock
import ./planner { Plan }
import ./projector { Way }
import ./storyboard { Storyboard }
import ./track { Order, Track }
import ./tray { Tray }

// The last projector to come to rest, and the soonest time at which the loop would fit.
pub data Late { projector: Size, until: Size }

// Returns the plan's track with the moves home and the repeat, at just the storyboard's time.
pub fn looping_track(board: Storyboard, plan: Plan) -> Track fails Late {
  if last_to_rest(plan.trays) is some(late) and late.until > board.end { fail late }

  var orders = plan.track.orders
  for number, tray in plan.trays { orders.append(moves_home(tray, number)) }
  orders.sort_by_int(order => order.at)
  Track { lead_in: plan.track.lead_in, orders, end: board.end - plan.track.lead_in, loops: true }
}

// The soonest time at which `loop` would be accepted. Like `end`, it can't cut a cue short.
pub fn soonest_loop(board: Storyboard, plan: Plan) -> Size {
  finished = board.cues.map(cue => cue.at + cue.length).max() else 0
  max(finished, last_to_rest(plan.trays)?.until else 0)
}

fn last_to_rest(trays: [Tray]) -> Late? {
  projector = try trays.find_max_by(tray => ready_again(tray))
  Late { projector, until: ready_again(trays[projector]) }
}

// The soonest that the next showing's 0:00 could be, which is one warmup after coming to rest.
fn ready_again(tray: Tray) -> Size {
  trip = trip_home(tray) else return 0
  trip.start + trip.slots * tray.timing.travel + tray.timing.warmup
}

data Trip { start: Size, way: Way, slots: Size }

// Returns none for an empty tray, which is always at rest.
fn trip_home(tray: Tray) -> Trip? {
  gate = try tray.gate()
  :dark_from(start) = gate.light else panic("each stack of a loop ends in black")
  back = tray.slides.size - 1
  onward = tray.capacity - back
  if back <= onward {
    Trip { start, way: :backward, slots: back }
  } else {
    Trip { start, way: :forward, slots: onward }
  }
}

fn moves_home(tray: Tray, projector: Size) -> List<Order> {
  trip = trip_home(tray) else return []
  List.filled_by(trip.slots, step => {
    Order { at: trip.start + step * tray.timing.travel, projector, command: :home(trip.way) }
  })
}

// Says which projector is late, by its stack and its number in the loading lists.
pub fn Late.describe(self, board: Storyboard) -> Text {
  line = board.loop_line else panic("only a loop can be late")
  stacks = board.stacks.flat_map(stack => List.filled(stack.size, stack.name))
  "line {line}: the loop at {clock.format(board.end)} doesn't fit on {stacks[@projector]}: "
    + "projector {@projector + 1} can't start again until {clock.format(@until)}"
}
