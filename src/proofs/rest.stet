// The proof that a projector at rest acts like one that has just been set up.
part of projector

// Whether the two differ at most in that this one's lamp has stayed warm, or in what's left of a
// fade or a move that's over.
pub spec fn Projector.is_like(self, other: Projector) -> Bool {
  @has_equipment_of(other)
    and @slot == other.slot
    and @travel_left == other.travel_left
    and (@way_home == other.way_home or (@slot == 0 and @travel_left == 0))
    and (@warmup_left == other.warmup_left or @is_warm())
    and @heat == other.heat
    and @dimmer.to == other.dimmer.to
    and @dimmer.left == other.dimmer.left
    and (@dimmer.left == 0 or @dimmer == other.dimmer)
}

pub spec fn Projector.has_equipment_of(self, other: Projector) -> Bool {
  @timing == other.timing and @tray_size == other.tray_size and @slide_count == other.slide_count
}

// Whether the two have the same slide in the gate, and throw the same light through it.
pub spec fn Projector.looks_like(self, other: Projector) -> Bool {
  @slot == other.slot and @level() == other.level() and @glow() == other.glow()
}

pub proof fn obeys_alike(unit: Projector, other: Projector, command: Command) {
  require unit.is_like(other)

  claim if other.after_command(command) is some(next) {
    unit.after_command(command) is some(own) and own.is_like(next)
  }
}

pub proof fn ticks_alike(unit: Projector, other: Projector) {
  require unit.is_like(other)

  claim unit.after_tick().is_like(other.after_tick())
}
