// A projection booth for tests, which has nothing to go on but loading.txt and cues.bin. It reads
// them with code of its own, so a slip that the program makes in both writing and reading a track
// shows here.
import ./clock { Span }
import ./projector { Command, Level, Projector, Timing }

// A projector, with the name of its stack and of the picture in each slot.
pub data Unit { stack: Text, slides: List<Text>, projector: Projector }

pub fn Unit.picture(self) -> Text? { @slides.get(@projector.slot) }

// Fills the trays as the lists say. `period` is the time from one showing of a loop to the next.
pub fn load(lists: Str, timing: Timing, tray_size: Size, period: Size? = none) -> List<Unit> {
  paragraphs = lists.split_text("\n\n").list()
  var heading = "Set every tray to slot 1 before the track starts."
  if period is some(ticks) {
    heading.add("\nThe show repeats every {clock.format(ticks)}. Use trays of exactly {tray_size} ")
    heading.add(if tray_size == 1 { "slot." } else { "slots." })
  }

  expect paragraphs[0] == heading

  var units = List<Unit>()
  for paragraph in paragraphs[1..] {
    lines = paragraph.lines()
    ["Projector", number, place, _, "of", _, count, _] =
      lines[0].words().list() else panic("that isn't a projector's heading")

    expect number.to_int() == units.size + 1 and count.to_int() == lines.size - 1

    var slides = List<Text>()
    for line in lines[1..] {
      [slot, picture] = line.words().list() else panic("that isn't a slot")
      expect slot.to_int() == slides.size + 1
      slides.push(picture)
    }

    projector = Projector(timing, tray_size, slides.size)
    units.push(Unit { stack: place.trim_prefix("("), slides, projector })
  }

  units
}

fn varints_in(body: [u8]) -> List<Int> {
  var numbers = List<Int>(), number = 0, shift = 0
  for byte in body {
    number += Int(byte % 128) << shift
    shift += 7
    if byte >= 128 { continue }
    numbers.push(number)
    (number, shift) = (0, 0)
  }

  expect shift == 0
  numbers
}

fn is_order(word: Int, opcodes: Int) -> Bool { word % opcodes is 1..=4 | 8 | 9 }

// The projectors that have had orders in these words, the latest first.
fn by_rank(words: [Int], opcodes: Int) -> List<Int> {
  var projectors = List<Int>()
  for word in reverse words {
    if is_order(word, opcodes) { projectors.push_unique(word / opcodes) }
  }

  projectors
}

// The next word of a far repeat.
fn far_copy(words: [Int], distance: Int, opcodes: Int) -> Int {
  word = words[words.size - distance]
  if not is_order(word, opcodes) { return word }

  (then, now) = (by_rank(words[..words.size - distance], opcodes), by_rank(words, opcodes))
  rank = then.find(word / opcodes) else then.size + word / opcodes
  (now.get(rank) else rank - now.size) * opcodes + word % opcodes
}

// Returns the track's lead-in and then its words, with their repeats written out.
fn numbers_in(body: [u8], opcodes: Int) -> List<Int> {
  varints = varints_in(body)
  var numbers: List<Int> = [varints[0]], at = 1
  while at < varints.size {
    word = varints[at]
    if word == 5 {
      for _ in 0..varints[at + 1] {
        numbers.push(far_copy(numbers[1..], varints[at + 2], opcodes))
      }

      at += 2
    } else if word % opcodes == 7 {
      operand = word / opcodes
      for _ in 0..operand / 256 { numbers.push(numbers[numbers.size - 1 - operand % 256]) }
    } else {
      numbers.push(word)
    }

    at += 1
  }

  numbers
}

// Plays a track to its end, or a loop for some showings, and calls `watch` after each tick. Returns
// the last tick.
pub fn play(track: [u8], edit units: [Unit], watch: fn(Int, [Unit]), showings: Int? = none) -> Int {
  expect track.starts_with(if showings is none { "CUE1" } else { "LOOP" })

  opcodes = if showings is none { 8 } else { 10 }
  numbers = numbers_in(track[4..], opcodes)
  var now = -numbers[0]
  for _ in 0..(showings else 1) {
    var level: Level = 1000, length: Span = 1
    for word in numbers[1..] {
      operand = word / opcodes
      var command: Command? = none
      match word % opcodes {
        0 => for _ in 0..operand { pass_tick(edit now, edit units, watch) }
        1 => command = :advance
        2 => command = :warm
        3 => command = :fade(level, length)
        4 => command = :fade(0, length)
        5 => length = operand
        6 => level = operand
        8 => command = :home(:forward)
        else => command = :home(:backward)
      }

      if command is some(given) { expect units[operand].projector.obey(given) succeeds }
    }
  }

  if showings is none { pass_tick(edit now, edit units, watch) }
  now - 1
}

fn pass_tick(edit now: Int, edit units: [Unit], watch: fn(Int, [Unit])) {
  for edit unit in units { unit.projector.tick() }
  watch(now, units)
  now += 1
}
