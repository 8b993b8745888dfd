// Gives each slide to a projector, and works out when every lamp and motor has to start.
//
// This is interval scheduling. A picture keeps a projector busy from the time that it's lit until
// the lamp has gone dark, the tray has moved and the lamp has warmed again. If the picture comes
// back while it's still in a gate, that projector shows it again, which is how an animation outruns
// the trays. So a picture never keeps two projectors busy, and when the cues are taken in order of
// time, the stack only runs out if more pictures need one at the same moment than it has, or if its
// trays fill up. proofs/demand.stet defines that need, and proofs/pacing.stet the waits between
// orders.
part proofs/gates, proofs/orders

import ./clock { Time }
import ./projector { Command, Timing }
import ./proofs/demand { cuts_in, is_impossible, needs_projector, free_from, pictures_in_need }
import ./proofs/pacing { is_paced, slot_after }
import ./proofs/playback { projector_at }
import ./storyboard { Cue, PictureId, Slide, Storyboard, cues_on, is_scene, level_in }
import ./track { Order, Track, orders_for }
import ./tray { Booking, Tray }

pub data Plan {
  trays: List<Tray>,  // by projector
  track: Track,
}

// Each projector's pictures, slot by slot.
pub fn Plan.loading(self) -> List<List<PictureId>> {
  @trays.map(tray => tray.slides.map(slide => slide.picture))
}

// Whether every lamp has been faded out.
pub fn Plan.is_dark(self) -> Bool { @trays.all(tray => tray.ready_at() is not none) }

pub type Problem =
  | overlap(line: Size)               // the stack is still busy with the cue on that line
  | too_many_slides                   // the scene has more slides than the stack has projectors
  | all_lit(PictureId)                // each projector has a slide of this scene or the one before
  | too_soon(PictureId, until: Size)  // a projector is changing its slide, and won't be in time
  | trays_full(PictureId)             // the projectors that could take it have no slots left

pub data Trouble { cue: Cue, problem: Problem }

// Fits the cues at exactly their times, or fails with the first one that doesn't fit.
pub fn plan(board: Storyboard) -> Plan fails Trouble {
  proved require board.is_well_formed()

  // The cue that's reported is the first impossible one, unless trays are full before that.
  claim if succeeds {
    every index in 0..board.cues.size { not is_impossible(board, index) }
  }

  claim if fails Trouble(trouble) {
    any index, cue in board.cues {
      cue == trouble.cue
        and (is_impossible(board, index) or trouble.problem is :trays_full(_))
        and every earlier in 0..index { not is_impossible(board, earlier) }
    }
  }

  // Full trays, like any other problem, are only reported if `fit` has found them for that cue.
  claim if fails Trouble(trouble) {
    any StackPlan.fit(_, cue) failed problem { cue == trouble.cue and problem == trouble.problem }
  }

  // Each projector has a tray that fits, and never refuses an order.
  claim if succeeds {
    result.trays.size == board.first_projector(board.stacks.size)
      and every number, tray in result.trays {
        tray.slides.size <= board.tray_size and every now: Int {
          projector_at(result.track, board.timing, board.tray_size, number, tray.slides.size, now)
            is not none
        }
      }
  }

  claim if succeeds { result.is_booked_on(board) }

  // No fade is shifted or stretched: each has just the time and length of a cue for its stack.
  claim if succeeds {
    every order in result.track.orders { is_on_a_cue(order, board) }
  }

  var stacks = List<StackPlan>(), first_projector = 0
  for index, stack in board.stacks {
    invariant stacks.size == index and first_projector == board.first_projector(index)
    invariant first_projector == stacks.sum(each => each.trays.size)
    invariant every number, each in stacks {
      each.is_for(board, number) and each.orders.is_empty() and each.fitted.is_empty()
    }

    trays = List.filled(stack.size, Tray(board.timing, board.tray_size))
    stacks.push(StackPlan {
      timing: board.timing,
      first_projector,
      trays,
      picture_count: proof_only(board.pictures.size),
    })

    first_projector += stack.size
  }

  for index, cue in board.cues {
    invariant every earlier in 0..index { not is_impossible(board, earlier) }
    invariant every number, each in stacks { each.fitted == cues_on(board.cues[..index], number) }
    invariant stacks.size == board.stacks.size
      and every number, each in stacks { each.is_for(board, number) }
    invariant every each in stacks {
      every order in each.orders { is_on_a_cue(order, board) }
    }

    stacks[cue.stack].fit(cue) catch problem { fail Trouble { cue, problem } }
  }

  var orders = stacks.flat_map(stack => stack.orders)
  orders.sort_by_int(order => order.at)
  planned = Plan {
    trays: stacks.flat_map(stack => stack.trays),
    track: Track { lead_in: board.timing.warmup, orders, end: board.end },
  }

  proof whole_plan_plays(planned, stacks, board)
  planned
}

spec fn is_on_a_cue(order: Order, board: Storyboard) -> Bool {
  order.command is not :fade(_, _) or any cue in board.cues {
    is_on_cue(order, cue)
      and board.first_projector(cue.stack) <= order.projector < board.first_projector(cue.stack + 1)
  }
}

spec fn is_on_cue(order: Order, cue: Cue) -> Bool {
  if order.command is :fade(_, length) { order.at == cue.at and length == cue.fade } else { true }
}

type StackPlan {
  timing: Timing,
  first_projector: Size,
  trays: List<Tray>,
  orders: List<Order> = [],
  last_cue: Cue? = none,
  fitted: ProofOnly<List<Cue>> = proof_only([]),  // the stack's cues so far
  picture_count: ProofOnly<Size>,                 // in the whole storyboard
}

fn StackPlan.fit(edit self, cue: Cue) fails Problem {
  proved require @is_booked(),
    @is_between_cues(),
    @is_up_to_date(),
    is_scene(cue.scene, @picture_count)

  claim if succeeds { @is_booked() and @is_between_cues() and @is_up_to_date() }
  claim if succeeds {
    @fitted == old @fitted + [cue] and @picture_count == old @picture_count
  }

  // The lamps are sent to the cue's levels, by fades that start at exactly its time.
  claim if succeeds { @adds_orders_for(cue, old self) and @is_set_to(cue.scene) }

  // A cue is refused just when it's impossible, or this loading has no slot for it.
  claim if succeeds {
    not cuts_in(cue, old @fitted) and not (old self).is_crowded_by(cue)
  }

  claim if fails Problem(problem) {
    @has_problem(problem, cue) and @has_history_of(old self) and @adds_orders_for(cue, old self)
  }

  if @last_cue is some(last) and cue.at < last.at + last.length { fail :overlap(last.line) }

  proof scene_is_in_need(@fitted, cue, @timing, @picture_count)
  if cue.scene.size > @trays.size { fail :too_many_slides }

  // This comes first, so that a new slide can't take the place of one that the scene has too.
  for index in 0..@trays.size {
    invariant @is_booked() and @adds_orders_for(cue, old self)
    invariant @has_history_of(old self)
    invariant every number, tray in @trays {
      picture_in(tray) == picture_in(old @trays[number])
        and follows(tray, if number < index { @fitted + [cue] } else { @fitted }, @timing)
    }

    invariant every order in @orders {
      order.at < cue.at or order.projector < @first_projector + index
    }

    @fade_gate(index, cue)
  }

  for index, slide in cue.scene {
    invariant @has_history_of(old self) and @has_gates_for(@fitted + [cue], cue.scene[index..])
    invariant @is_booked() and @adds_orders_for(cue, old self)

    if not @trays.any(tray => tray.gate()?.picture == slide.picture) { @bring_in(slide, cue) }
  }

  proof enough_gates(@trays, @fitted + [cue], @timing, @picture_count)
  @last_cue = cue
  @fitted = proof_only(@fitted + [cue])
}

// Whether each of the scene's slides is in a gate, and each lamp was last sent to its slide's
// level.
spec fn StackPlan.is_set_to(self, scene: [Slide]) -> Bool {
  (every slide in scene { is_in_a_gate(@trays, slide.picture) }) and every tray in @trays {
    if tray.gate() is some(gate) { lamp_level(gate) == level_in(scene, gate.picture) } else { true }
  }
}

// Whether what's said of a cue is true.
spec fn StackPlan.has_problem(self, problem: Problem, cue: Cue) -> Bool {
  match problem {
    :overlap(line) => cuts_in(cue, @fitted) and @fitted.last()?.line == line
    :too_many_slides | :all_lit(_) | :too_soon(_, _) => @is_crowded_by(cue)
    :trays_full(_) => is_out_of_slots(@trays, cue.at)
  }
}

// Whether no tray can take a slide at that time, and one whose lamp is out has no slot left.
spec fn is_out_of_slots(trays: [Tray], at: Time) -> Bool {
  (every tray in trays { not tray.can_load(at) }) and any tray in trays {
    tray.slides.size == tray.capacity and tray.ready_at() is not none
  }
}

// Fades the slide that's in a projector's gate to the level that the cue wants for it.
fn StackPlan.fade_gate(edit self, index: Size, cue: Cue) {
  proved require @is_booked(), index < @trays.size
  proved require every order in @orders {
    order.at < cue.at or order.projector != @first_projector + index
  }

  proved require @is_ready_for(cue), follows(@trays[index], @fitted, @timing)

  // The order matches the booking, and starts at exactly the cue's time.
  claim @is_booked() and @adds_orders_for(cue, old self) and @has_history_of(old self)
  claim follows(@trays[index], @fitted + [cue], @timing)
    and picture_in(@trays[index]) == picture_in(old @trays[index])
  claim every other, tray in @trays { other == index or tray == old @trays[other] }
  claim every order in @orders[old @orders.size..] { order.projector == @first_projector + index }

  gate = @trays[index].gate() else return
  wanted = level_in(cue.scene, gate.picture)
  current = if gate.light is :lit(level) { level } else { 0 }
  if wanted != current {
    @trays[index].fade(wanted, cue.at, cue.fade)
    @order(cue.at, index, :fade(wanted, cue.fade))
    prove @is_booked() by { only_one_has_orders(old self, self, index) }
  }
}

fn StackPlan.bring_in(edit self, slide: Slide, cue: Cue) fails Problem {
  proved require @is_booked(), @is_midway_through(cue)
  proved require cue.scene.has(slide), not is_in_a_gate(@trays, slide.picture)

  // The orders allow for the afterglow, the travel and the warmup, and the fade is on the cue.
  claim if succeeds {
    @is_booked() and @adds_orders_for(cue, old self) and @has_history_of(old self)
  }

  claim if succeeds {
    @is_midway_through(cue) and is_in_a_gate(@trays, slide.picture)
  }

  // It only pushes out a picture that no longer needs a projector.
  claim if succeeds {
    every index, tray in old @trays {
      tray.slides.is_empty()
        or picture_in(@trays[index]) == picture_in(tray)
        or not needs_projector(@fitted + [cue], @timing, picture_in(tray))
    }
  }

  claim if fails Problem(problem) { @has_problem(problem, cue) and identical(self, old self) }

  index = choose_tray(@trays, cue.at) else fail @why_none_is_free(slide.picture, cue)

  // The tray moves as soon as it may, and the lamp warms as late as it may.
  if @trays[index].gate()?.light is some(:dark_from(dark)) { @order(dark, index, :advance) }
  @order(cue.at - @timing.warmup, index, :warm)
  @order(cue.at, index, :fade(slide.level, cue.fade))
  @trays[index].load(slide.picture, slide.level, cue.at)
  prove @is_booked() by { only_one_has_orders(old self, self, index) }
}

fn StackPlan.order(edit self, at: Int, index: Size, command: Command) {
  @orders.push(Order { at, projector: @first_projector + index, command })
}

// Returns the emptiest of the trays that can show a new slide at that time, so that they fill
// evenly.
fn choose_tray(trays: [Tray], at: Time) -> Size? {
  claim (result is none) == trays.all(tray => not tray.can_load(at))
  claim if result is some(index) { index < trays.size and trays[index].can_load(at) }

  var best: Size? = none
  for index, tray in trays {
    is_emptier = if best is some(other) {
      tray.slides.size < trays[other].slides.size
    } else {
      true
    }

    if is_emptier and tray.can_load(at) { best = index }
  }

  best
}

fn StackPlan.why_none_is_free(self, picture: PictureId, cue: Cue) -> Problem {
  proved require @is_booked(),
    @is_midway_through(cue),
    every tray in @trays { not tray.can_load(cue.at) }
  proved require (any slide in cue.scene { slide.picture == picture }),
    not is_in_a_gate(@trays, picture)

  claim @has_problem(result, cue)

  // A slide that this cue fades out is no help, since it would stay longer if the cue were later.
  in_use = cue.scene + (@last_cue?.scene else [])
  idle = @trays.filter(tray => tray.gate() is some(gate) and level_in(in_use, gate.picture) == 0)

  spec cues = @fitted + [cue]
  prove every tray in idle { tray.ready_at() is not none }
  prove if not idle.any(tray => tray.ready_at() is some(time) and time <= cue.at) {
    @is_crowded_by(cue)
  } by {
    too_few_gates(@trays, cues, @timing, @picture_count, picture)
  }

  if idle.is_empty() { return :all_lit(picture) }

  // If any is ready in time, it was only passed over for being full.
  is_any_ready = idle.any(tray => tray.ready_at() is some(time) and time <= cue.at)
  soonest = idle.filter(tray => not tray.is_full()).filter_map(tray => tray.ready_at()).min()
  if not is_any_ready and soonest is some(time) {
    :too_soon(picture, time)
  } else {
    :trays_full(picture)
  }
}

// Says which cue is in trouble and why, in the storyboard's own terms.
pub fn Trouble.describe(self, board: Storyboard) -> Text {
  stack = board.stacks[@cue.stack]
  reason = match @problem {
    :overlap(line) => {
      "it's busy with line {line} until at least {clock.format(board.end_of_line(line))}"
    }
    :too_many_slides => {
      "the scene has {@cue.scene.size} slides, and the stack has only "
        + stack.size.with_noun("projector", "projectors")
    }
    :all_lit(picture) => "{board.pictures[picture]} needs a projector, and all of them are lit"
    :too_soon(picture, ready) => {
      "no projector can have {board.pictures[picture]} ready until {clock.format(ready)}"
    }
    :trays_full(picture) =>
      "the projectors that are free for {board.pictures[picture]} have full trays"
  }

  "line {@cue.line}: the cue at {clock.format(@cue.at)} doesn't fit on {stack.name}: {reason}"
}
