// One projector's tray as the planner fills it, with the time for which each slide is booked.
import ./clock { Span, Time }
import ./projector { Level, Timing }
import ./storyboard { PictureId, TraySize }

// What a slide's lamp was last told to do.
pub type Light = lit(Level) | dark_from(Size)

// A slide stays in the gate until the tray moves on, and may be shown many times meanwhile.
pub data Booking { picture: PictureId, first_shown: Time, light: Light }

pub type Tray {
  pub readonly timing: Timing,
  pub readonly capacity: TraySize,
  pub readonly slides: List<Booking> = [],
}
  claim @slides.size <= @capacity

  // Between two slides there's time for the lamp to go dark, the tray to move and the lamp to warm.
  claim every slot in 1..@slides.size {
    @slides[slot - 1].light is :dark_from(dark)
      and dark + @timing.travel + @timing.warmup <= @slides[slot].first_shown
  }

pub fn Tray.new(timing: Timing, capacity: TraySize) -> Tray { Tray { timing, capacity } }

// The slide that's in the gate after all the cues so far.
pub fn Tray.gate(self) -> Booking? { @slides.last() }

pub fn Tray.is_full(self) -> Bool { @slides.size == @capacity }

// The first time at which another slide could be shown, or none while this one is lit. A tray's
// first slide is put in the gate by hand, and its lamp warms before 0:00.
pub fn Tray.ready_at(self) -> Int? {
  gate = @gate() else return 0
  :dark_from(dark) = gate.light else return none
  dark + @timing.travel + @timing.warmup
}

pub fn Tray.can_load(self, at: Time) -> Bool {
  not @is_full() and @ready_at() is some(ready) and ready <= at
}

// Books the next slot for a picture that's first shown at `at`.
pub fn Tray.load(edit self, picture: PictureId, level: Level, at: Time) {
  require @can_load(at)

  claim @slides == old @slides + [Booking { picture, first_shown: at, light: :lit(level) }]

  @slides.push(Booking { picture, first_shown: at, light: :lit(level) })
}

// Notes that the slide in the gate starts to fade to a level.
pub fn Tray.fade(edit self, level: Level, at: Time, fade: Span) {
  require not @slides.is_empty()

  // A slide that's faded out holds its projector for as long as a change of slide takes, and no
  // longer.
  claim if level == 0 {
    @ready_at() == at + max(fade, @timing.afterglow) + @timing.travel + @timing.warmup
  } else {
    @ready_at() is none
  }

  dark = at + @timing.time_to_dark(fade)
  @slides[@slides.size - 1].light = if level > 0 { :lit(level) } else { :dark_from(dark) }
}
