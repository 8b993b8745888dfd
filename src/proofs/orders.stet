// The steps of the proof that the planner's orders are those of its bookings, and keep their pace.
part of planner

// Whether the track has just the orders for the trays, which are the storyboard's.
pub spec fn Plan.is_booked_on(self, board: Storyboard) -> Bool {
  @track.lead_in == board.timing.warmup
    and are_booked(@trays, @track.orders, 0, board.timing)
    and every tray in @trays { tray.capacity == board.tray_size }
}

spec fn StackPlan.is_booked(self) -> Bool { are_booked(@trays, @orders, @first_projector, @timing) }

spec fn StackPlan.is_between_cues(self) -> Bool {
  every order in @orders { @last_cue is some(cue) and order.at <= cue.at }
}

spec fn StackPlan.is_for(self, board: Storyboard, stack: Int) -> Bool {
  0 <= stack < board.stacks.size
    and @is_booked()
    and @is_between_cues()
    and @is_up_to_date()
    and @picture_count == board.pictures.size
    and @timing == board.timing
    and @first_projector == board.first_projector(stack)
    and @trays.size == board.stacks[stack].size
    and every tray in @trays { tray.capacity == board.tray_size }
}

// Whether the earlier orders and the equipment are as they were, and each new fade is on the cue.
spec fn StackPlan.adds_orders_for(self, cue: Cue, before: StackPlan) -> Bool {
  @timing == before.timing
    and @first_projector == before.first_projector
    and @trays.size == before.trays.size
    and (every index, tray in @trays { tray.capacity == before.trays[index].capacity })
    and @orders.size >= before.orders.size
    and every index, order in @orders {
      if index < before.orders.size {
        order == before.orders[index]
      } else {
        order.at <= cue.at and is_on_cue(order, cue)
      }
    }
}

// Whether the orders are just those for these trays, which are numbered from `first`.
spec fn are_booked(trays: [Tray], orders: [Order], first: Int, timing: Timing) -> Bool {
  (every order in orders {
    first <= order.projector < first + trays.size and -timing.warmup <= order.at
  }) and every index, tray in trays { is_booked(tray, orders_for(orders, first + index), timing) }
}

// Whether a projector's orders keep their pace, bring its last slide to the gate, and leave its
// lamp as the booking says.
pub spec fn is_booked(tray: Tray, orders: [Order], timing: Timing) -> Bool {
  gate = tray.gate() else return tray.timing == timing and orders.is_empty()
  order = orders.last() else return false
  tray.timing == timing
    and is_paced(orders, timing)
    and (every each in orders { each.command is not :home(_) })
    and slot_after(orders) == tray.slides.size - 1
    and order.command is :fade(level, length)
    and if level > 0 {
      gate.light == :lit(level)
    } else {
      gate.light is :dark_from(dark) and dark == order.at + max(length, timing.afterglow)
    }
}

// Orders that are added for one projector come after its own, and leave the others' alone.
proof fn only_one_has_orders(before: StackPlan, plan: StackPlan, index: Int) {
  require before.orders.is_prefix_of(plan.orders)
  require every order in plan.orders[before.orders.size..] {
    order.projector == plan.first_projector + index
  }

  claim orders_for(plan.orders, plan.first_projector + index)
    == orders_for(before.orders, plan.first_projector + index) + plan.orders[before.orders.size..]
  claim every other in plan.first_projector..plan.first_projector + plan.trays.size {
    other == plan.first_projector + index
      or orders_for(plan.orders, other) == orders_for(before.orders, other)
  }
}

proof fn joined_are_booked(stacks: [StackPlan], timing: Timing) {
  require every index, stack in stacks {
    stack.is_booked()
      and stack.timing == timing
      and stack.first_projector == stacks[..index].sum(each => each.trays.size)
  }

  claim stacks.flat_map(stack => stack.trays).size == stacks.sum(stack => stack.trays.size)
  claim are_booked(
    stacks.flat_map(stack => stack.trays),
    stacks.flat_map(stack => stack.orders),
    0,
    timing,
  )

  if stacks.last() is some(stack) {
    earlier = stacks[..stacks.size - 1]
    joined_are_booked(earlier, timing)
    two_are_booked(
      earlier.flat_map(each => each.trays),
      earlier.flat_map(each => each.orders),
      stack.trays,
      stack.orders,
      timing,
    )
  }
}

proof fn two_are_booked(
  trays: [Tray],
  orders: [Order],
  more_trays: [Tray],
  more: [Order],
  timing: Timing,
) {
  require are_booked(trays, orders, 0, timing), are_booked(more_trays, more, trays.size, timing)

  claim are_booked(trays + more_trays, orders + more, 0, timing)
}

// Sorting by time leaves each projector's own orders as they were.
pub proof fn sorting_keeps_turns(sorted: [Order], orders: [Order], number: Int, timing: Timing) {
  require is_permutation(sorted, orders), sorted.sorted((a, b) => a.at < b.at)
  require is_paced(orders_for(orders, number), timing)

  claim orders_for(sorted, number) == orders_for(orders, number)

  permutation_sorted(orders_for(sorted, number), orders_for(orders, number), (a, b) => a.at < b.at)
}

proof fn whole_plan_plays(planned: Plan, stacks: [StackPlan], board: Storyboard) {
  require stacks.size == board.stacks.size,
    every number, stack in stacks { stack.is_for(board, number) }
  require planned.trays == stacks.flat_map(stack => stack.trays),
    planned.track.lead_in == board.timing.warmup,
    not planned.track.loops
  require is_permutation(planned.track.orders, stacks.flat_map(stack => stack.orders))
  require planned.track.orders.sorted((a, b) => a.at < b.at)

  claim planned.trays.size == board.first_projector(board.stacks.size)
  claim planned.is_booked_on(board)
  claim every number, tray in planned.trays {
    tray.slides.size <= board.tray_size and every now: Int {
      projector_at(planned.track, board.timing, board.tray_size, number, tray.slides.size, now)
        is not none
    }
  }

  joined_are_booked(stacks, board.timing)
  prove every tray in planned.trays { tray.capacity == board.tray_size }
  prove every number, tray in planned.trays {
    is_booked(tray, orders_for(planned.track.orders, number), board.timing)
  } by {
    sorting_keeps_turns(
      planned.track.orders,
      stacks.flat_map(stack => stack.orders),
      number,
      board.timing,
    )
  }

  prove every number, tray in planned.trays {
    every now: Int {
      projector_at(planned.track, board.timing, board.tray_size, number, tray.slides.size, now)
        is not none
    }
  } by {
    pacing.none_is_refused(
      planned.track, board.timing, board.tray_size, number, tray.slides.size, now,
    )
  }
}
