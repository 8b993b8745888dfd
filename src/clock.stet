// The show's clock, which ticks a hundred times a second.

pub const ticks_per_second = 100

// 99:59:59.99, the last time that the clock can show.
pub const max_ticks = 100 * 3600 * ticks_per_second - 1

// A time in the show, counted from 0:00.
pub type Time = Int where 0 <= it <= max_ticks

// How long something takes. Nothing takes less than a tick.
pub type Span = Int where 1 <= it <= max_ticks

// Reads a time such as 7, 0.25, 1:30.5 or 1:02:03. One that falls between two ticks is refused,
// since rounding it would shift a cue.
pub fn parse(text: Str) -> Time? {
  (whole, fraction) = text.cut('.')
  fields = whole.split(':').list()
  if fields.size > 3 { return none }

  var seconds: Time = 0
  for index, field in fields {
    number = try Time.of(try field.parse_digits(10))
    if index > 0 and (field.size != 2 or number >= 60) { return none }
    seconds = try Time.of(seconds * 60 + number)
  }

  ticks = if fraction is some(digits) { try parse_fraction(digits) } else { 0 }
  Time.of(seconds * ticks_per_second + ticks)
}

// Returns the ticks that the digits after a decimal point stand for.
fn parse_fraction(digits: Str) -> Time? {
  if digits.is_empty() or digits.bytes.find_last_where(digit => digit != '0') is some(2..) {
    return none
  }

  Time.of(try digits.pad_end(2, '0').first_bytes(2).parse_digits(10))
}

// Writes a time as 1:30.50, or from the first hour on as 1:02:03.00.
pub fn format(ticks: Size) -> Text {
  seconds = ticks / ticks_per_second
  minutes = seconds / 60
  rest = "{(seconds % 60).zero_pad(2)}.{(ticks % ticks_per_second).zero_pad(2)}"
  if minutes < 60 {
    "{minutes}:{rest}"
  } else {
    "{minutes / 60}:{(minutes % 60).zero_pad(2)}:{rest}"
  }
}
