// The cue track: all the projectors' commands, in a few bytes for each second of the show.
// TRACK-FORMAT.md describes its bytes.
part far_repeats

import leb128
import ./clock { Span }
import ./projector { Command, Level, full }
import ./storyboard { Animation }

// A command for one of the bank's projectors, which are numbered stack by stack from 0. The first
// lamps are warmed before 0:00, so the time may be negative.
pub data Order { at: Int, projector: Size, command: Command }

pub data Track {
  lead_in: Span,        // how long before 0:00 it starts
  orders: List<Order>,  // in order of time
  end: Int,             // its last tick, or the tick in which it starts again
  loops: Bool = false,
}

pub spec fn Track.is_in_order(self) -> Bool {
  every later in 0..@orders.size {
    -@lead_in <= @orders[later].at
      and every earlier in 0..later { @orders[earlier].at <= @orders[later].at }
  } and (not @loops or (-@lead_in < @end and every order in @orders { order.at < @end }))
}

// The time that the track is at in the tick `now`. A loop goes through its times again and again.
pub spec fn Track.time_at(self, now: Int) -> Int {
  decreases max(now - @end + 1, 0)

  claim if now >= -@lead_in { result >= -@lead_in }
  claim if @loops and @period() > 0 { result < @end } else { result == now }

  if @loops and now >= @end and @period() > 0 { @time_at(now - @period()) } else { now }
}

// The time from one showing of a loop to the next.
pub spec fn Track.period(self) -> Int { @lead_in + @end }

// One projector's orders.
pub spec fn orders_for(orders: [Order], projector: Int) -> [Order] {
  orders.filter(order => order.projector == projector)
}

// The opcodes count from 0, in this order, so the order is part of the format.
type Opcode =
  | wait
  | advance
  | warm
  | fade_up
  | fade_out
  | set_length
  | set_level
  | near_repeat
  | home_forward
  | home_backward

table Form | signature: Str | opcode_count: Size {
  once     | "CUE1"         | 8
  looping  | "LOOP"         | 10
}

const repeat_reach = 256
const shortest_repeat = 4  // A shorter one may take more bytes than it saves.

const far_repeat_word = 5
const least_far_gain = 8  // It has to stand for this many more words than a near repeat would.

fn Form.word_of(self, opcode: Opcode, operand: Size) -> Size {
  require Int(opcode) < @opcode_count

  operand * @opcode_count + Int(opcode)
}

fn Form.split_word(self, word: Size) -> (Opcode, Size) {
  (Opcode.all[word % @opcode_count], word / @opcode_count)
}

// The animations, in order of time, only say where to look for far repeats. A track has none
// unless they make it shorter, so that it stays as earlier builds wrote it.
pub fn encode(track: Track, animations: [Animation] = []) -> List<u8> {
  form: Form = if track.loops { :looping } else { :once }
  words = to_words(form, track)
  folded = fold_repeats(form, words, RoundFinder(form, track.lead_in, words, animations))
  bytes = to_bytes(form, track.lead_in, folded)
  if not folded.has(far_repeat_word) { return bytes }

  plain = to_bytes(form, track.lead_in, fold_repeats(form, words))
  if bytes.size < plain.size { bytes } else { plain }
}

fn to_bytes(form: Form, lead_in: Span, words: [Size]) -> List<u8> {
  var bytes = copy form.signature.bytes
  leb128.put(edit bytes, u64(lead_in))
  for word in words { leb128.put(edit bytes, u64(word)) }
  bytes
}

// Returns none if the bytes aren't a cue track.
pub fn decode(bytes: [u8]) -> Track? {
  claim if result is some(track) { track.is_in_order() }

  form = try Form.all.first_where(each => bytes.starts_with(each.signature))
  body = bytes[form.signature.size..]
  var at = 0, words = List<Size>()
  lead_in = try Span.of(try leb128.read(body, edit at))
  while at < body.size { words.push(try Size.of(try leb128.read(body, edit at))) }
  from_words(form, lead_in, try unfold_repeats(form, words))
}

fn to_words(form: Form, track: Track) -> List<Size> {
  var words = List<Size>(), now = -track.lead_in
  var level: Level = full, length: Span = 1
  for order in track.orders {
    if order.at != now { words.push(form.word_of(:wait, order.at - now)) }
    now = order.at

    opcode: Opcode = match order.command {
      :advance => :advance
      :warm => :warm
      :home(:forward) => :home_forward
      :home(:backward) => :home_backward
      :fade(to, span) => {
        if replace(edit length, span) != span { words.push(form.word_of(:set_length, span)) }
        if to > 0 and replace(edit level, to) != to { words.push(form.word_of(:set_level, to)) }
        if to > 0 { :fade_up } else { :fade_out }
      }
    }

    words.push(form.word_of(opcode, order.projector))
  }

  if track.end != now { words.push(form.word_of(:wait, track.end - now)) }
  words
}

fn from_words(form: Form, lead_in: Span, words: [Size]) -> Track? {
  claim if result is some(track) { track.is_in_order() }

  var orders = List<Order>(), now = -lead_in
  var level: Level = full, length: Span = 1
  for word in words {
    invariant -lead_in <= now and every order in orders { -lead_in <= order.at <= now }

    (opcode, operand) = form.split_word(word)
    order = Order { at: now, projector: operand, command: :advance }
    match opcode {
      :wait => now = try now.checked_add(operand)
      :advance => orders.push(order)
      :warm => orders.push(Order { ..order, command: :warm })
      :home_forward => orders.push(Order { ..order, command: :home(:forward) })
      :home_backward => orders.push(Order { ..order, command: :home(:backward) })
      :fade_up => orders.push(Order { ..order, command: :fade(level, length) })
      :fade_out => orders.push(Order { ..order, command: :fade(0, length) })
      :set_length => length = try Span.of(operand)
      :set_level => level = try Level.of(operand)
      :near_repeat => panic("repeats have been unfolded")
    }
  }

  loops = form == :looping
  if loops and now == (orders.last()?.at else -lead_in) { return none }
  Track { lead_in, orders, end: now, loops }
}

// Replaces runs of words that have just been seen, or were in an earlier round of an animation. A
// repeat may reach into its own output, so one stands for all but the first round or two.
fn fold_repeats(form: Form, words: [Size], take rounds: RoundFinder? = none) -> List<Size> {
  var folded = List<Size>(), at = 0
  while at < words.size {
    var near = Repeat {}
    for distance in 1..=min(at, repeat_reach) {
      repeat = repeat_from(words, at, distance)
      if repeat.count > near.count { near = repeat }
    }

    far = if edit rounds is some(finder) { finder.repeat_at(at) } else { Repeat {} }
    if far.count >= near.count + least_far_gain {
      folded.extend([far_repeat_word, far.count, far.distance])
      at += far.count
    } else if near.count >= shortest_repeat {
      folded.push(form.word_of(:near_repeat, near.count * repeat_reach + near.distance - 1))
      at += near.count
    } else {
      folded.push(words[at])
      at += 1
    }
  }

  folded
}

fn unfold_repeats(form: Form, folded: [Size]) -> List<Size>? {
  var words = List<Size>(), rest = folded
  var ranks = Ranks { form }, ranked_words = List<Size>()  // only as far as a far repeat has needed
  while rest.first() is some(word) {
    rest = rest[1..]
    if word == far_repeat_word {
      [count, distance, ..] = rest else return none
      if not (1 <= distance <= words.size) { return none }
      rest = rest[2..]
      for _ in 0..count {
        for latest in words[ranked_words.size..] { ranked_words.push(ranks.note(latest)) }
        words.push(ranks.numbered(ranked_words[words.size - distance]))
      }
    } else if form.split_word(word) is (:near_repeat, operand) {
      distance = operand % repeat_reach + 1
      if distance > words.size { return none }
      for _ in 0..operand / repeat_reach { words.push(words[words.size - distance]) }
    } else {
      words.push(word)
    }
  }

  words
}
