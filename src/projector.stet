// One projector: a tray with a slow motor, and a lamp that's slow to warm up and to go dark.
part proofs/changeover, proofs/rest

import ./clock { Span }

// A lamp's brightness, in thousandths.
pub const full = 1000
pub type Level = Int where 0 <= it <= full

// When the dimmer drops, most of the light goes at once. One part in this many lingers.
const lingering_share = 4

pub data Timing {
  travel: Span,     // for the tray to move on by one slot
  warmup: Span,     // for a lamp that was off to be ready to shine
  afterglow: Span,  // for a lamp that was at full to stop glowing
}

// How long after it starts to fade out a lamp is sure to be dark.
pub fn Timing.time_to_dark(self, fade: Span) -> Span { max(fade, @afterglow) }

// A tray is round, so it can go home to its first slot either way.
pub type Way = forward | backward

pub type Command =
  | advance            // switch the lamp off, and move the tray on to its next slide
  | warm               // switch the lamp on, too low to be seen
  | fade(Level, Span)  // move the dimmer evenly to a level
  | home(Way)          // switch the lamp off, and move the tray by one slot toward its first

// Why a projector refused a command.
pub type Fault = lamp_glowing | lamp_cold | tray_moving | tray_finished

// Returns the level of a fade that has `left` of its ticks still to go.
pub fn fade_level(from: Level, to: Level, length: Span, left: Size) -> Level {
  require left <= length

  claim min(from, to) <= result <= max(from, to)
  claim if left == 0 { result == to }

  to + (from - to) * left / length
}

type Dimmer { from: Level = 0, to: Level = 0, length: Span = 1, left: Size = 0 }
  where left <= length

fn Dimmer.level(self) -> Level {
  if @left == 0 { @to } else { fade_level(@from, @to, @length, @left) }
}

pub type Projector {
  pub readonly timing: Timing,
  pub readonly tray_size: Size,
  pub readonly slide_count: Size,
  pub readonly slot: Size = 0,  // in the gate or on its way there, counted from 0
  pub readonly travel_left: Size = 0,
  pub readonly way_home: Way? = none,      // if the tray's latest move was toward home
  pub readonly warmup_left: Size? = none,  // none while the lamp is off
  dimmer: Dimmer = Dimmer {},
  heat: Size = 0,  // a level times the ticks of afterglow, so that it drops by `full` in each tick
}
  // A tray never moves while its lamp is visibly glowing.
  claim if @is_moving() { @glow() == 0 }

  // The motor takes the lamp's supply, and only a warm lamp gives light.
  claim if @is_moving() { @warmup_left is none }
  claim if not @is_warm() { @heat == 0 and @dimmer.from == 0 and @dimmer.to == 0 }
  claim @heat <= full * @timing.afterglow

// Returns a projector with its lamp off and its first slide in the gate.
pub fn Projector.new(timing: Timing, tray_size: Size, slide_count: Size) -> Projector {
  Projector { timing, tray_size, slide_count }
}

// A tray on its way home doesn't stop between slots.
pub fn Projector.is_moving(self) -> Bool {
  @travel_left > 0 or (@way_home is not none and @slot != 0)
}

pub fn Projector.is_warm(self) -> Bool { @warmup_left == 0 }

// The level that the dimmer is at.
pub fn Projector.level(self) -> Level { @dimmer.level() }

// How bright the lamp looks, which is more than its level while it cools.
pub fn Projector.glow(self) -> Level {
  claim result >= @level()
  claim (result == 0) == (@level() == 0 and @heat == 0)

  max(@level(), @heat.ceil_div(lingering_share * @timing.afterglow))
}

// Whether it's at its first slot and free to move, with nothing under way. Its lamp may be warm.
pub fn Projector.is_at_rest(self) -> Bool {
  @slot == 0
    and not @is_moving()
    and @is_dark()
    and @dimmer.left == 0
    and @warmup_left is none | some(0)
}

// Starts on a command. One that can't be obeyed safely is refused, and never put off until later.
pub fn Projector.obey(edit self, command: Command) fails Fault {
  claim if fails { identical(self, old self) }

  // The slide in the gate only changes in the dark.
  claim if @slot != old @slot { (old self).glow() == 0 }

  // Only on its way home does a tray go backward, or to an empty slot.
  claim if @slot != old @slot and command is not :home(_) {
    @slot == old @slot + 1 and @slot < @slide_count
  }

  is_next_step = @travel_left == 0 and command is :home(way) and @way_home == way
  if @is_moving() and not is_next_step { fail :tray_moving }
  match command {
    :advance => {
      if not @is_dark() { fail :lamp_glowing }
      if @slot + 1 >= @slide_count { fail :tray_finished }
      @move_to(@slot + 1)
      @way_home = none
    }
    :home(way) => {
      if not @is_dark() { fail :lamp_glowing }
      if @slot == 0 { fail :tray_finished }
      @move_to(match way {
        :backward => @slot - 1
        :forward => if @slot + 1 < @tray_size { @slot + 1 } else { 0 }
      })

      @way_home = way
    }
    :warm => if @warmup_left is none { @warmup_left = @timing.warmup }
    :fade(to, length) => {
      if not @is_warm() { fail :lamp_cold }
      @dimmer = Dimmer { from: @level(), to, length, left: length }
    }
  }
}

// Whether the lamp gives no light, and isn't about to.
fn Projector.is_dark(self) -> Bool { @glow() == 0 and @dimmer.to == 0 }

fn Projector.move_to(edit self, slot: Size) {
  proved require @is_dark()

  @slot = slot
  @travel_left = @timing.travel
  @warmup_left = none
  @dimmer = Dimmer {}
}

// Lets one tick pass.
pub fn Projector.tick(edit self) {
  claim @slot == old @slot

  if @travel_left > 0 { @travel_left -= 1 }
  if @warmup_left is some(left) and left > 0 { @warmup_left = left - 1 }
  if @dimmer.left > 0 { @dimmer.left -= 1 }
  @heat = max(@heat - full, @dimmer.level() * @timing.afterglow)
}

// These two are for claims, which can't call a method that edits.
pub fn Projector.after_command(self, command: Command) -> Projector? {
  var next = self
  next.obey(command) catch _ { return none }
  next
}

pub fn Projector.after_tick(self) -> Projector {
  var next = self
  next.tick()
  next
}
