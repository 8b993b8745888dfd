// A track's orders as words, each of which is an opcode and an operand. TRACK-FORMAT.md says what
// they mean.
import ../clock { Span }
import ../projector { Level, full }
import ../track { Order, Track }

// The opcodes count from 0, in this order, so the order is part of the format.
pub type Opcode =
  | wait
  | advance
  | warm
  | fade_up
  | fade_out
  | set_length
  | set_level
  | near_repeat
  | home_forward
  | home_backward

// Whether the operand is a projector.
pub fn Opcode.is_order(self) -> Bool { self is not :wait | :set_length | :set_level | :near_repeat }

pub table Form | signature: Str | opcode_count: Size {
  once         | "CUE1"         | 8
  looping      | "LOOP"         | 10
}

pub fn Form.word_of(self, opcode: Opcode, operand: Size) -> Size {
  require Int(opcode) < @opcode_count

  operand * @opcode_count + Int(opcode)
}

pub fn Form.split_word(self, word: Size) -> (Opcode, Size) {
  (Opcode.all[word % @opcode_count], word / @opcode_count)
}

pub fn to_words(form: Form, track: Track) -> List<Size> {
  var words = List<Size>(), now = -track.lead_in
  var level: Level = full, length: Span = 1
  for order in track.orders {
    if order.at != now { words.push(form.word_of(:wait, order.at - now)) }
    now = order.at

    opcode: Opcode = match order.command {
      :advance => :advance
      :warm => :warm
      :home(:forward) => :home_forward
      :home(:backward) => :home_backward
      :fade(to, span) => {
        if replace(edit length, span) != span { words.push(form.word_of(:set_length, span)) }
        if to > 0 and replace(edit level, to) != to { words.push(form.word_of(:set_level, to)) }
        if to > 0 { :fade_up } else { :fade_out }
      }
    }

    words.push(form.word_of(opcode, order.projector))
  }

  if track.end != now { words.push(form.word_of(:wait, track.end - now)) }
  words
}

pub fn from_words(form: Form, lead_in: Span, words: [Size]) -> Track? {
  claim if result is some(track) { track.is_in_order() }

  var orders = List<Order>(), now = -lead_in
  var level: Level = full, length: Span = 1
  for word in words {
    invariant -lead_in <= now and every order in orders { -lead_in <= order.at <= now }

    (opcode, operand) = form.split_word(word)
    order = Order { at: now, projector: operand, command: :advance }
    match opcode {
      :wait => now = try now.checked_add(operand)
      :advance => orders.push(order)
      :warm => orders.push(Order { ..order, command: :warm })
      :home_forward => orders.push(Order { ..order, command: :home(:forward) })
      :home_backward => orders.push(Order { ..order, command: :home(:backward) })
      :fade_up => orders.push(Order { ..order, command: :fade(level, length) })
      :fade_out => orders.push(Order { ..order, command: :fade(0, length) })
      :set_length => length = try Span.of(operand)
      :set_level => level = try Level.of(operand)
      :near_repeat => panic("repeats have been unfolded")
    }
  }

  loops = form == :looping
  if loops and now == (orders.last()?.at else -lead_in) { return none }
  Track { lead_in, orders, end: now, loops }
}
