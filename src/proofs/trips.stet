// The steps of the proof that every projector obeys its moves home, and is at rest in time.
part of homing

proof fn all_come_to_rest(looping: Track, orders: [Order], board: Storyboard, plan: Plan) {
  require plan.is_booked_on(board), plan.is_dark()
  require every tray in plan.trays { rests_from(tray) <= looping.end }
  require looping.lead_in == board.timing.warmup
  require is_permutation(looping.orders, orders), looping.orders.sorted((a, b) => a.at < b.at)
  require every order in orders { -looping.lead_in <= order.at }
  require every number, tray in plan.trays {
    adds_trip(orders_for(orders, number), orders_for(plan.track.orders, number), tray)
  }

  claim every number, tray in plan.trays {
    adds_trip(orders_for(looping.orders, number), orders_for(plan.track.orders, number), tray)
      and comes_to_rest(looping, board.timing, board.tray_size, number, tray.slides.size)
  } by {
    trip_is_sound(orders_for(orders, number), orders_for(plan.track.orders, number), tray)
    planner.sorting_keeps_turns(looping.orders, orders, number, board.timing)
    pacing.is_at_rest_in_time(looping, board.timing, board.tray_size, number, tray.slides.size)
  }
}

// A tray's booked orders and its trip home keep their pace, and leave it at its first slot.
proof fn trip_is_sound(orders: [Order], booked: [Order], tray: Tray) {
  require planner.is_booked(tray, booked, tray.timing), tray.ready_at() is not none
  require adds_trip(orders, booked, tray)

  claim is_paced(orders, tray.timing) and stays_in_tray(orders, tray.capacity, tray.slides.size)
  claim is_over_by(orders, tray.timing, tray.capacity, rests_from(tray))

  prove every index in booked.size..=orders.size {
    slot_after(orders[..index]) == slot_after(booked)
      and slots_turned(orders[..index]) == turned_after(tray, index - booked.size)
  } by {
    turns_add_up(orders, booked, tray, index)
  }
}

spec fn turned_after(tray: Tray, steps: Int) -> Int {
  max(tray.slides.size - 1, 0) + if is_shorter_forward(tray) { steps } else { -steps }
}

proof fn turns_add_up(orders: [Order], booked: [Order], tray: Tray, count: Int) {
  require planner.is_booked(tray, booked, tray.timing), adds_trip(orders, booked, tray)
  require booked.size <= count <= orders.size
  decreases count

  claim slot_after(orders[..count]) == slot_after(booked)
    and slots_turned(orders[..count]) == turned_after(tray, count - booked.size)

  if count > booked.size { turns_add_up(orders, booked, tray, count - 1) }
}
