// The cue track: every command that the projectors get in a show, and when they get it.
import ./clock { Span }
import ./projector { Command }

// A command for one of the bank's projectors, which are numbered stack by stack from 0. The first
// lamps are warmed before 0:00, so the time may be negative.
pub data Order { at: Int, projector: Size, command: Command }

pub data Track {
  lead_in: Span,        // how long before 0:00 it starts
  orders: List<Order>,  // in order of time
  end: Int,             // its last tick, or the tick in which it starts again
  loops: Bool = false,
}

pub spec fn Track.is_in_order(self) -> Bool {
  every later in 0..@orders.size {
    -@lead_in <= @orders[later].at
      and every earlier in 0..later { @orders[earlier].at <= @orders[later].at }
  } and (not @loops or (-@lead_in < @end and every order in @orders { order.at < @end }))
}

// The time that the track is at in the tick `now`. A loop goes through its times again and again.
pub spec fn Track.time_at(self, now: Int) -> Int {
  decreases max(now - @end + 1, 0)

  claim if now >= -@lead_in { result >= -@lead_in }
  claim if @loops and @period() > 0 { result < @end } else { result == now }

  if @loops and now >= @end and @period() > 0 { @time_at(now - @period()) } else { now }
}

// The time from one showing of a loop to the next.
pub spec fn Track.period(self) -> Int { @lead_in + @end }

// One projector's orders.
pub spec fn orders_for(orders: [Order], projector: Int) -> [Order] {
  orders.filter(order => order.projector == projector)
}
