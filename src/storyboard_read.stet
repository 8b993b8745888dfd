// Reads a storyboard from its text. README.md has the format.
import ./clock { Span, Time }
import ./projector { Level, full }
import ./storyboard {
  Animation, Cue, Extent, Offset, PictureId, Slide, Stack, StackSize, Storyboard, TraySize,
  is_scene, level_in,
}

pub data Mistake { line: Size, message: Text }

Mistake is Shown {
  fn text(self) -> Text { "line {@line}: {@message}" }
}

type Reader {
  board: Storyboard = Storyboard {},
  line: Size = 0,
  settings_seen: Set<Text> = Set(),
  picture_ids: Map<Text, PictureId> = Map(),
  latest_time: Time = 0,
  has_ended: Bool = false,
}
  claim @board.has_sound_cues()
  claim every cue in @board.cues { cue.is_on_the_clock() }
  claim every _, picture in @picture_ids { picture < @board.pictures.size }

pub fn parse(text: Str) -> Storyboard fails Mistake {
  claim never panics
  claim terminates
  claim if succeeds { result.is_well_formed() }
  claim if succeeds {
    every cue in result.cues { cue.is_on_the_clock() }
  }

  var reader = Reader {}
  for line in text.trim_prefix("\u{feff}").lines() {
    reader.line += 1

    // Some editors show a lone CR as a line's end, so a comment could hide a cue after it.
    if line.trim().has('\r') {
      fail reader.mistake("there's a CR inside the line, and only LF or CR LF can end one")
    }

    words = line.cut('#').0.words().list()
    first = words.first() else continue
    if first[0].is_digit() { reader.read_cue(words) } else { reader.read_setting(words) }
  }

  if reader.board.cues.is_empty() {
    fail Mistake { line: max(reader.line, 1), message: "the storyboard has no cues" }
  }

  // An animation's steps can come after the cues on later lines, for other stacks.
  reader.board.cues.sort_by_int(cue => cue.at)
  take reader.board
}

fn Reader.mistake(self, message: Str) -> Mistake { Mistake { line: @line, message } }

fn Reader.runs_past_clock(self, what: Str) -> Mistake {
  @mistake("the {what} runs past {clock.format(clock.max_ticks)}")
}

fn Reader.read_setting(edit self, words: [Str]) {
  if not @board.cues.is_empty() {
    fail @mistake("after the first cue, each line starts with a time")
  }

  match words {
    ["slide", size] => {
      (width, height) = parse_pair(size, 'x') else (0, 0)
      (some(slide_width), some(slide_height)) = (Extent.of(width), Extent.of(height))
        else fail @mistake("expected a size such as 480x320, with sides from 1 to 9999")

      @board.slide_width = slide_width
      @board.slide_height = slide_height
    }
    ["travel", span] => @board.timing.travel = @read_span(span)
    ["warmup", span] => @board.timing.warmup = @read_span(span)
    ["afterglow", span] => @board.timing.afterglow = @read_span(span)
    ["tray", slots] => {
      @board.tray_size = TraySize.of(slots.parse_digits(10) else 0)
        else fail @mistake("a tray holds from 1 to 999 slides")
    }
    ["stack", name, size] => return @add_stack(name, size, "0,0")
    ["stack", name, size, "at", place] => return @add_stack(name, size, place)
    ["stack", ..] => fail @mistake("expected `stack NAME PROJECTORS`, and perhaps `at X,Y`")
    else => {
      fail @mistake(
        "expected a time, or slide, travel, warmup, afterglow or tray and a value, or "
          + "`stack NAME PROJECTORS`"
      )
    }
  }

  if @settings_seen.has(words[0]) { fail @mistake("{words[0]} is set twice") }
  @settings_seen.add(words[0])
}

fn Reader.add_stack(edit self, name: Str, size_text: Str, place: Str) {
  if @find_stack(name) is not none { fail @mistake("there's already a stack named {name}") }
  size = StackSize.of(size_text.parse_digits(10) else 0)
    else fail @mistake("a stack has from 1 to 99 projectors")

  (left, top) = parse_pair(place, ',') else (-1, -1)
  (some(x), some(y)) = (Offset.of(left), Offset.of(top))
    else fail @mistake("expected a place such as 480,0, with numbers from 0 to 9999")

  @board.stacks.push(Stack { name, size, x, y })
}

fn Reader.find_stack(self, name: Str) -> Size? {
  @board.stacks.find_where(stack => stack.name == name)
}

fn parse_pair(text: Str, separator: u8) -> (Int, Int)? {
  require separator < 128

  (first, second) = text.cut(separator)
  (try first.parse_digits(10), try (try second).parse_digits(10))
}

fn Reader.read_span(self, text: Str) -> Span {
  Span.of(clock.parse(text) else 0) else fail @mistake(
    "{text} isn't a length of time, in whole hundredths of a second from 0.01 up"
  )
}

fn Reader.read_cue(edit self, words: [Str]) {
  at = clock.parse(words[0])
    else fail @mistake("{words[0]} isn't a time such as 1:30.25, in whole hundredths of a second")

  if @has_ended { fail @mistake("the show has already ended") }
  if at < @latest_time {
    fail @mistake("{words[0]} is earlier than the cue before it")
  }

  @latest_time = at

  match words[1..] {
    ["end"] => @end_show(at)
    ["loop"] => @loop_show(at)
    [stack, "cut", scene] => @add_cue(stack, at, 1, 1, scene)
    [stack, "dissolve", span, scene] => {
      fade = @read_span(span)
      if at + fade > clock.max_ticks { fail @runs_past_clock("dissolve") }
      @add_cue(stack, at, fade, fade, scene)
    }
    [stack, "animate", span, rounds, _, ..] => {
      @add_animation(stack, at, @read_span(span), rounds, words[5..])
    }
    else => {
      fail @mistake(
        "expected `end` or `loop`, or a stack and then `cut SCENE`, `dissolve LENGTH SCENE` or "
          + "`animate STEP xROUNDS SCENE...`"
      )
    }
  }
}

fn Reader.end_show(edit self, at: Time) {
  if @board.cues.first_where(cue => cue.at + cue.length > at) is some(cue) {
    fail @mistake("the show ends before the cue on line {cue.line} has finished")
  }

  @board.end = at
  @has_ended = true
}

fn Reader.loop_show(edit self, at: Time) {
  @end_show(at)
  for index, stack in @board.stacks {
    last = @board.cues.last_where(cue => cue.stack == index) else continue
    if not last.scene.is_empty() {
      fail @mistake("the show can't loop, since the last scene on {stack.name} isn't black")
    }
  }

  @board.loop_line = @line
}

fn Reader.add_animation(edit self, stack: Str, at: Time, step: Span, count: Str, scenes: [Str]) {
  rounds = count.strip_prefix("x")?.parse_digits(10) else 0
  if rounds < 1 {
    fail @mistake("expected a number of rounds, such as x3, in place of {count}")
  }

  if rounds > (clock.max_ticks - at) / step / scenes.size { fail @runs_past_clock("animation") }

  for index in 0..rounds * scenes.size {
    @add_cue(stack, at + index * step, 1, step, scenes[index % scenes.size])
  }

  round = step * scenes.size
  @board.animations.push(Animation { at, end: at + rounds * round, round })
}

fn Reader.add_cue(edit self, stack_name: Str, at: Time, fade: Span, length: Span, scene_text: Str) {
  require fade <= length
  proved require length == 1 or at + length <= clock.max_ticks

  stack = @find_stack(stack_name) else fail @mistake("there's no stack named {stack_name}")
  scene = @read_scene(scene_text)
  @board.cues.push(Cue { line: @line, stack, at, fade, length, scene })
  @board.end = max(@board.end, at + max(length, @board.timing.afterglow))
}

// Reads `black`, or slides such as valley.png+title.png@60%.
fn Reader.read_scene(edit self, text: Str) -> List<Slide> {
  claim if succeeds { is_scene(result, @board.pictures.size) }

  var scene = List<Slide>()
  if text == "black" { return scene }

  for part in text.split('+') {
    (name, level) = @read_slide(part)
    picture = @picture_ids.get_or_insert(name, @board.pictures.size)
    if picture == @board.pictures.size { @board.pictures.push(name) }
    if level_in(scene, picture) > 0 { fail @mistake("{name} is in the scene twice") }
    scene.push(Slide { picture, level })
  }

  scene
}

fn Reader.read_slide(self, text: Str) -> (Text, Level) {
  var name = text, percent = 100
  if text.strip_suffix("%")?.cut_last('@') is some((before, some(digits))) {
    name = before
    percent = digits.parse_digits(10) else 0
  }

  if name.is_empty() { fail @mistake("a picture's name is missing") }
  if not (1 <= percent <= 100) { fail @mistake("a slide's brightness is from 1% to 100%") }
  (name, percent * full / 100)
}
