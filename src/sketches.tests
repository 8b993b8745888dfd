// Small generated shows for tests. They have few pictures and tight times, so that pictures come
// back and projectors are often only just in time.
import ./clock

pub type Ticks = Int where 1 <= it <= 6
pub type Gap = Int where 0 <= it <= 12
pub type Projectors = Int where 1 <= it <= 4
pub type Name = a | b | c | d | e
pub type Percent = Int where 1 <= it <= 100
pub type Scene = black | one(Name) | pair(Name, Name, Percent)

// A dissolve, which starts `gap` ticks after the one before it has finished.
pub data Step { gap: Gap, fade: Ticks, scene: Scene }

pub data Sketch {
  travel: Ticks,
  warmup: Ticks,
  afterglow: Ticks,
  projectors: Projectors,
  steps: List<Step>,
}

pub fn Sketch.start_of(self, index: Size) -> Int {
  @steps[..index].sum(step => step.gap + step.fade) + @steps[index].gap
}

pub fn Scene.percent_of(self, name: Name) -> Int {
  match self {
    :one(first) | :pair(first, _, _) if first == name => 100
    :pair(_, second, percent) if second == name => percent
    else => 0
  }
}

pub const first_cue_line = 5

pub fn Sketch.storyboard_text(self) -> Text {
  var text = "travel {clock.format(@travel)}\nwarmup {clock.format(@warmup)}\n"
  text.add("afterglow {clock.format(@afterglow)}\nstack s {@projectors}\n")
  for index, step in @steps {
    shown = Name.all.filter(name => step.scene.percent_of(name) > 0)
    slides = shown.map(name => "{name.name}@{step.scene.percent_of(name)}%")
    scene = if shown.is_empty() { "black" } else { slides.join("+") }
    text.add("{clock.format(@start_of(index))} s dissolve {clock.format(step.fade)} {scene}\n")
  }

  text
}
