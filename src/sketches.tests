// Small generated shows for tests. They have few pictures and tight times, so that pictures come
// back and projectors are often only just in time.
import random
import ./clock
import ./planner { Trouble }
import ./storyboard { Storyboard, TraySize }
import ./storyboard_read

pub type Ticks = Int where 1 <= it <= 6
pub type Gap = Int where -2 <= it <= 12
pub type Projectors = Int where 1 <= it <= 4
pub type Stacks = List<Projectors> where 1 <= it.size <= 3
pub type Rounds = Int where 1 <= it <= 2
pub type Name = a | b | c | d | e
pub type Percent = Int where 1 <= it <= 100
pub type Scene = black | one(Name) | pair(Name, Name, Percent)
pub type Scenes = List<Scene> where 1 <= it.size <= 3
pub type Action = cut(Scene) | dissolve(Ticks, Scene) | animate(Ticks, Rounds, Scenes)

// A line of the storyboard. It starts `gap` ticks after its stack's last line has finished, so a
// negative gap makes them overlap, but never before the line above it.
pub data Line { stack: u8, gap: Gap, action: Action }

pub data Sketch {
  travel: Ticks,
  warmup: Ticks,
  afterglow: Ticks,
  stacks: Stacks,
  lines: List<Line>,
}

// Generated sketches have the odd cases, but few of them are long enough to load a picture twice or
// to fill a tray. So there are busy ones too, which are made from a seed.
pub type Drawn = odd(Sketch) | busy(seed: u32)

pub fn Drawn.sketch(self) -> Sketch {
  match self {
    :odd(sketch) => Sketch { ..sketch, lines: copy sketch.lines.first_items(12) }
    :busy(seed) => busy_sketch(seed)
  }
}

fn busy_sketch(seed: u32) -> Sketch {
  var rng = random.new(seed)
  Sketch {
    travel: 1 + rng.below(4),
    warmup: 1 + rng.below(4),
    afterglow: 1 + rng.below(6),
    stacks: List.filled_by(1 + rng.below(3), _ => Projectors(2 + rng.below(3))),
    lines: List.filled_by(20, _ => any_line(edit rng)),
  }
}

fn any_line(edit rng: random.Rng) -> Line {
  action: Action = match rng.below(5) {
    0 | 1 => :cut(any_scene(edit rng))
    2 | 3 => :dissolve(1 + rng.below(6), any_scene(edit rng))
    else => {
      scenes = List.filled_by(1 + rng.below(3), _ => any_scene(edit rng))
      :animate(1 + rng.below(6), 1 + rng.below(2), scenes)
    }
  }

  Line { stack: u8(rng.below(6)), gap: rng.below(14) - 1, action }
}

fn any_scene(edit rng: random.Rng) -> Scene {
  (first, second) = (Name.all[rng.below(5)], Name.all[rng.below(5)])
  match rng.below(6) {
    0 => :black
    1 => :pair(first, second, 1 + rng.below(100))
    else => :one(first)
  }
}

// A cut, a dissolve or one step of an animation. `line` is its position in Sketch.lines.
pub data Step { line: Size, stack: Size, at: Size, fade: Ticks, length: Ticks, scene: Scene }

// Works out the steps without the storyboard's reader, in order of time and then of line.
pub fn Sketch.steps(self) -> List<Step> {
  var steps = List<Step>(), free_at = List.filled(@stacks.size, 0), start = 0
  for index, line in @lines {
    stack = Int(line.stack) % @stacks.size
    start = max(start, free_at[stack] + line.gap)
    step = Step { line: index, stack, at: start, fade: 1, length: 1, scene: :black }
    match line.action {
      :cut(scene) => steps.push(Step { ..step, scene })
      :dissolve(fade, scene) => steps.push(Step { ..step, fade, length: fade, scene })
      :animate(length, rounds, scenes) => for turn in 0..rounds * scenes.size {
        scene = scenes[turn % scenes.size]
        steps.push(Step { ..step, at: start + turn * length, length, scene })
      }
    }

    free_at[stack] = steps[steps.size - 1].at + steps[steps.size - 1].length
  }

  steps.sorted_by(step => (step.at, step.line))
}

// The level at which a stack should show a picture once the tick `now` is over.
pub fn level_wanted(steps: [Step], stack: Size, name: Name, now: Int) -> Int {
  var level = 0
  for step in steps {
    if step.stack != stack or step.at > now { continue }
    target = 10 * step.scene.percent_of(name)
    level = target + (level - target) * max(step.at + step.fade - 1 - now, 0) / step.fade
  }

  level
}

pub fn Scene.percent_of(self, name: Name) -> Int {
  match self {
    :one(first) | :pair(first, _, _) if first == name => 100
    :pair(_, second, percent) if second == name => percent
    else => 0
  }
}

pub fn Scene.names(self) -> List<Name> { Name.all.filter(name => @percent_of(name) > 0) }

fn Scene.spelling(self) -> Text {
  slides = @names().map(name => "{name.name}@{@percent_of(name)}%")
  if slides.is_empty() { "black" } else { slides.join("+") }
}

fn Action.spelling(self) -> Text {
  match self {
    :cut(scene) => "cut {scene.spelling()}"
    :dissolve(fade, scene) => "dissolve {clock.format(fade)} {scene.spelling()}"
    :animate(step, rounds, scenes) =>
      "animate {clock.format(step)} x{rounds} {scenes.map(scene => scene.spelling()).join(" ")}"
  }
}

// The storyboard's line for the first of Sketch.lines.
pub fn Sketch.first_cue_line(self) -> Int { 4 + @stacks.size }

pub fn Sketch.storyboard_text(self) -> Text {
  var text = "travel {clock.format(@travel)}\nwarmup {clock.format(@warmup)}\n"
  text.add("afterglow {clock.format(@afterglow)}\n")
  for stack, projectors in @stacks { text.add("stack s{stack} {projectors}\n") }

  steps = @steps()
  for index, line in @lines {
    first = steps.first_where(step => step.line == index) else panic("each line has a step")
    text.add("{clock.format(first.at)} s{first.stack} {line.action.spelling()}\n")
  }

  text
}

// Returns the sketch with a last line for each stack, which takes it to black, as a loop needs.
pub fn Sketch.ending_in_black(self) -> Sketch {
  var sketch = self
  for stack, projectors in @stacks {
    sketch.lines.push(Line { stack: u8(stack), gap: 0, action: :dissolve(projectors, :black) })
  }

  sketch
}

// Tries the sketch, takes out the line that's in trouble, and so on until none is or none is left.
// `attempt` returns that line's number in `storyboard_text`.
pub fn Sketch.without_troubled_lines(self, attempt: fn(Sketch) -> Int?) -> Sketch {
  var sketch = self
  while not sketch.lines.is_empty() and attempt(sketch) is some(line) {
    _ = sketch.lines.remove(line - sketch.first_cue_line())
  }

  sketch
}

pub const usual_slots = 80

pub fn Sketch.board(self, slots: TraySize) -> Storyboard {
  Storyboard { ..storyboard_read.parse(@storyboard_text()), tray_size: slots }
}

// What the planner reports, with trays of this size.
pub fn Sketch.trouble(self, slots: TraySize) -> Trouble? {
  plan = planner.plan(@board(slots)) catch Trouble(trouble) { return trouble }
  expect plan.loading().all(tray => tray.size <= slots)
  none
}

// Returns the sketch without the lines that the planner can't fit.
pub fn Sketch.fitted(self, slots: TraySize = usual_slots) -> Sketch {
  @without_troubled_lines(sketch => sketch.trouble(slots)?.cue.line)
}
