// What a cue track makes the projectors do, defined tick by tick for claims to use.
import ../projector { Projector, Timing }
import ../storyboard { PictureId, Storyboard }
import ../track { Order, Track, orders_for }

// The level at which the track has a stack show a picture, once the tick `now` is over.
pub spec fn level_played(
  board: Storyboard,
  loading: [List<PictureId>],
  track: Track,
  stack: Int,
  picture: PictureId,
  now: Int,
) -> Int {
  range_list(board.first_projector(stack), board.first_projector(stack + 1))
    .sum(number => level_from(board, loading, track, number, picture, now))
}

// The same, of one projector.
pub spec fn level_from(
  board: Storyboard,
  loading: [List<PictureId>],
  track: Track,
  number: Int,
  picture: PictureId,
  now: Int,
) -> Int {
  slides = loading.get(number) else return 0
  unit =
    projector_at(track, board.timing, board.tray_size, number, slides.size, now + 1) else return 0
  if slides.get(unit.slot) == picture { unit.level() } else { 0 }
}

// Returns one of the bank's projectors as the tick `now` begins, or none if it has refused an
// order.
pub spec fn projector_at(
  track: Track,
  timing: Timing,
  tray_size: Size,
  number: Int,
  slide_count: Size,
  now: Int,
) -> Projector? {
  played(Projector(timing, tray_size, slide_count), orders_for(track.orders, number), track, now)
}

// The same, for a projector that was `unit` as the track began, and is given each of the orders
// whenever the track is at its time.
pub spec fn played(unit: Projector, orders: [Order], track: Track, now: Int) -> Projector? {
  decreases max(now + track.lead_in, 0)

  claim if result is some(after) { after.has_equipment_of(unit) }

  if now <= -track.lead_in { return unit }
  before = try played(unit, orders, track, now - 1)
  (try obeying(before, orders, track.time_at(now - 1))).after_tick()
}

// Gives a projector those of the orders that are for the tick `now`.
pub spec fn obeying(unit: Projector, orders: [Order], now: Int) -> Projector? {
  claim if result is some(after) { after.has_equipment_of(unit) }

  order = orders.last() else return unit
  before = try obeying(unit, orders[..orders.size - 1], now)
  if order.at == now { before.after_command(order.command) } else { before }
}

pub proof fn other_ticks_are_ignored(unit: Projector, orders: [Order], others: [Order], now: Int) {
  require every order in others { order.at != now }

  claim obeying(unit, orders + others, now) == obeying(unit, orders, now)

  if not others.is_empty() {
    other_ticks_are_ignored(unit, orders, others[..others.size - 1], now)
  }
}

pub proof fn time_moves_on(track: Track, now: Int) {
  require not track.loops or track.period() > 0
  decreases max(now - track.end + 1, 0)

  claim track.time_at(now + 1)
    == if track.loops and track.time_at(now) + 1 == track.end {
      -track.lead_in
    } else {
      track.time_at(now) + 1
    }

  if track.loops and now >= track.end { time_moves_on(track, now - track.period()) }
}
