// The steps of the proof that the planner's gates hold just the pictures that need a projector, so
// that it only runs out when any loading would.
part of planner

// Whether the gates are as the stack's cues so far have left them.
spec fn StackPlan.is_up_to_date(self) -> Bool {
  @last_cue == @fitted.last()
    and (@last_cue is none or @last_cue is some(cue) and is_scene(cue.scene, @picture_count))
    and @has_gates_for(@fitted, [])
}

// The same, for any cues, while some slides have yet to be brought in.
spec fn StackPlan.has_gates_for(self, cues: [Cue], to_come: [Slide]) -> Bool {
  are_distinct(@trays, @picture_count)
    and (every tray in @trays { follows(tray, cues, @timing) })
    and every picture in 0..@picture_count {
      not needs_projector(cues, @timing, picture)
        or is_in_a_gate(@trays, picture)
        or any slide in to_come { slide.picture == picture }
    }
}

// Whether the gates have been faded for a cue, whose new slides may have yet to be brought in.
spec fn StackPlan.is_midway_through(self, cue: Cue) -> Bool {
  @is_ready_for(cue)
    and are_distinct(@trays, @picture_count)
    and every tray in @trays { follows(tray, @fitted + [cue], @timing) }
}

// Whether this cue and the one before it have proper scenes.
spec fn StackPlan.is_ready_for(self, cue: Cue) -> Bool {
  @last_cue == @fitted.last()
    and (@last_cue is none or @last_cue is some(last) and is_scene(last.scene, @picture_count))
    and is_scene(cue.scene, @picture_count)
}

spec fn StackPlan.is_crowded_by(self, cue: Cue) -> Bool {
  pictures_in_need(@fitted + [cue], @timing, @picture_count).size > @trays.size
}

spec fn StackPlan.has_history_of(self, before: StackPlan) -> Bool {
  @fitted == before.fitted
    and @picture_count == before.picture_count
    and @last_cue == before.last_cue
}

// Whether the slide in a tray's gate is lit as the last cue asks, or frees its projector when it
// should.
spec fn follows(tray: Tray, cues: [Cue], timing: Timing) -> Bool {
  gate = tray.gate() else return true
  cue = cues.last() else return false
  free_from(cues, timing, gate.picture) == ready_time(tray, timing)
    and lamp_level(gate) == level_in(cue.scene, gate.picture)
}

spec fn ready_time(tray: Tray, timing: Timing) -> Int? {
  gate = tray.gate() else return 0
  :dark_from(dark) = gate.light else return none
  dark + timing.travel + timing.warmup
}

spec fn lamp_level(gate: Booking) -> Int {
  if gate.light is :lit(level) { level } else { 0 }
}

// The picture in a tray's gate, or -1 for none.
spec fn picture_in(tray: Tray) -> Int {
  if tray.gate() is some(gate) { gate.picture } else { -1 }
}

spec fn is_in_a_gate(trays: [Tray], picture: Int) -> Bool {
  any tray in trays { picture_in(tray) == picture }
}

spec fn are_distinct(trays: [Tray], picture_count: Int) -> Bool {
  every index, tray in trays {
    picture_in(tray) < picture_count and every other in 0..trays.size {
      other == index or picture_in(tray) < 0 or picture_in(trays[other]) != picture_in(tray)
    }
  }
}

proof fn enough_gates(trays: [Tray], cues: [Cue], timing: Timing, picture_count: Int) {
  require every picture in 0..picture_count {
    not needs_projector(cues, timing, picture) or is_in_a_gate(trays, picture)
  }

  claim pictures_in_need(cues, timing, picture_count).size <= trays.size

  pigeonhole(
    pictures_in_need(cues, timing, picture_count),
    picture => picture,
    trays.map(tray => picture_in(tray)),
  )
}

proof fn too_few_gates(
  trays: [Tray],
  cues: [Cue],
  timing: Timing,
  picture_count: Int,
  picture: Int,
) {
  require are_distinct(trays, picture_count), 0 <= picture < picture_count
  require every tray in trays {
    picture_in(tray) >= 0 and needs_projector(cues, timing, picture_in(tray))
  }

  require needs_projector(cues, timing, picture), not is_in_a_gate(trays, picture)

  claim pictures_in_need(cues, timing, picture_count).size > trays.size

  pictures = trays.map(tray => picture_in(tray)) + [picture]
  all_are_counted(pictures, cues, timing, picture_count)
}

proof fn scene_is_in_need(earlier: [Cue], cue: Cue, timing: Timing, picture_count: Int) {
  require is_scene(cue.scene, picture_count)

  claim pictures_in_need(earlier + [cue], timing, picture_count).size >= cue.scene.size

  all_are_counted(
    cue.scene.map(slide => Int(slide.picture)),
    earlier + [cue],
    timing,
    picture_count,
  )
}

proof fn all_are_counted(pictures: [Int], cues: [Cue], timing: Timing, picture_count: Int) {
  require pictures.all_distinct(picture => picture)
  require every picture in pictures {
    0 <= picture < picture_count and needs_projector(cues, timing, picture)
  }

  claim pictures_in_need(cues, timing, picture_count).size >= pictures.size

  prove every picture in pictures { range_list(0, picture_count)[picture] == picture }

  pigeonhole(pictures, picture => picture, pictures_in_need(cues, timing, picture_count))
}
