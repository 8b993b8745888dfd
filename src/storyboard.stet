// What a storyboard is and means: the equipment that there is, and what to show when.
import ./clock { Span, Time }
import ./projector { Level, Timing }

pub type Extent = Int where 1 <= it <= 9999  // in pixels
pub type Offset = Int where 0 <= it <= 9999
pub type TraySize = Int where 1 <= it <= 999
pub type StackSize = Int where 1 <= it <= 99

// A position in Storyboard.pictures.
pub type PictureId = Size

// Projectors that are aimed at the same part of the screen.
pub data Stack { name: Text, size: StackSize, x: Offset = 0, y: Offset = 0 }

pub data Slide { picture: PictureId, level: Level }

pub data Cue {
  line: Size,
  stack: Size,
  at: Time,
  fade: Span,          // a cut is a fade of one tick
  length: Span,        // how long it keeps the stack from taking another cue
  scene: List<Slide>,  // all that the stack shows once the fade is over
}

// Whether a cue finishes by the clock's last tick. Any cue of one tick is excused, since it may be
// a cut, which is fully up in its own tick. The reader still refuses a late dissolve or step of one
// tick, but a Cue doesn't tell those from a cut.
pub spec fn Cue.is_on_the_clock(self) -> Bool { @length == 1 or @at + @length <= clock.max_ticks }

// The time that an animation's steps cover, and how long one round of them takes. The steps are
// cues like any others, so this only tells the track where to look for repeats. `end` is the
// `end_of_line` of the animation's line, kept here to save a search of all the cues.
pub data Animation { at: Time, end: Size, round: Span }

pub data Storyboard {
  slide_width: Extent = 480,
  slide_height: Extent = 320,
  timing: Timing = Timing { travel: 120, warmup: 30, afterglow: 40 },
  tray_size: TraySize = 80,
  stacks: List<Stack> = [],
  pictures: List<Text> = [],         // file names
  cues: List<Cue> = [],              // in order of time, and then of line
  animations: List<Animation> = [],  // in order of time
  end: Size = 0,                     // the last tick of the show, or the next showing's 0:00
  loop_line: Size? = none,           // the line that has the show repeat
}

pub fn Storyboard.loops(self) -> Bool { @loop_line is not none }

// When a line's cue has finished. For an animation that's all of its steps, and so `Animation.end`.
pub fn Storyboard.end_of_line(self, line: Size) -> Size {
  claim every cue in @cues { cue.line != line or cue.at + cue.length <= result }
  claim result == 0 or any cue in @cues { cue.line == line and cue.at + cue.length == result }

  var end = 0
  for cue in @cues {
    if cue.line == line { end = max(end, cue.at + cue.length) }
  }

  end
}

// The bank's projectors are numbered stack by stack from 0.
pub spec fn Storyboard.first_projector(self, stack: Int) -> Int {
  @stacks[..stack.clamp(0, @stacks.size)].sum(each => each.size)
}

// What the planner and the rehearsal rely on.
pub spec fn Storyboard.is_well_formed(self) -> Bool {
  @has_sound_cues() and every later in 0..@cues.size {
    every earlier in 0..later { @cues[earlier].at <= @cues[later].at }
  }
}

pub spec fn Storyboard.has_sound_cues(self) -> Bool {
  every cue in @cues {
    cue.stack < @stacks.size
      and cue.fade <= cue.length
      and cue.at + cue.length <= @end
      and is_scene(cue.scene, @pictures.size)
  }
}

// Whether the slides are different pictures of the storyboard's, and none is dimmed to nothing.
pub spec fn is_scene(scene: [Slide], picture_count: Int) -> Bool {
  scene.all_distinct(slide => slide.picture)
    and every slide in scene { slide.picture < picture_count and slide.level > 0 }
}

// The level at which a scene shows a picture, which is 0 if it doesn't have it.
pub fn level_in(scene: [Slide], picture: PictureId) -> Level {
  scene.first_where(slide => slide.picture == picture)?.level else 0
}

// The planner, the rehearsal and their claims all go by `level_in`, so it has a claim of its own.
pub proof fn level_is_the_slides(scene: [Slide], picture: PictureId) {
  claim if scene.any(slide => slide.picture == picture) {
    any slide in scene {
      slide.picture == picture and slide.level == level_in(scene, picture)
    }
  } else {
    level_in(scene, picture) == 0
  }
}

// The level at which the storyboard wants a stack to show a picture, once the tick `now` is over.
// The last cue that has begun fades evenly from the scene before it, starting in its own tick.
pub spec fn Storyboard.level_asked(self, stack: Int, picture: PictureId, now: Int) -> Int {
  begun = cues_on(@cues.filter(cue => cue.at <= now), stack)
  cue = begun.last() else return 0
  from = if begun.size > 1 { level_in(begun[begun.size - 2].scene, picture) } else { 0 }
  to = level_in(cue.scene, picture)
  to + (from - to) * max(cue.at + cue.fade - 1 - now, 0) / cue.fade
}

pub spec fn cues_on(cues: [Cue], stack: Int) -> [Cue] { cues.filter(cue => cue.stack == stack) }
