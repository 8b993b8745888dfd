// Adds up the light that the lamps throw on the screen, through tables of integers.
//
// A picture's bytes aren't proportional to light, so each goes through a table to an amount of
// light, and the sum goes back through another.
import ./picture { Color, Picture, color_by }
import ./projector { Level, full }

// An amount of light, where this much is the white of one lamp at full.
const white = 65_535

// The share of its full light that a lamp gives in one color, where this much is all of it.
const unit_gain = 65_536
type Gain = Int where 0 <= it <= unit_gain

// The sRGB curve. It's only worked out as the program is built.
fn srgb_light(byte: Int) -> u16 {
  value = F64(byte) / 255.0
  share = if value <= 0.04045 { value / 12.92 } else { ((value + 0.055) / 1.055).pow(2.4) }
  u16((share * F64(white)).round().to_int_clamped(0, white))
}

const light_table = List.filled_by(256, srgb_light)
const byte_table = nearest_bytes()

fn nearest_bytes() -> List<u8> {
  var bytes = List<u8>()
  for byte in 0..255 {
    bytes.grow_to((Int(light_table[byte]) + light_table[byte + 1]) / 2 + 1, u8(byte))
  }

  bytes.grow_to(white + 1, 255)
  bytes
}

pub inline fn from_byte(byte: u8) -> u16 { light_table[byte] }

pub inline fn to_byte(amount: u16) -> u8 { byte_table[amount] }

// A lamp follows an S-curve, so two that cross in a dissolve keep the same total of red. A cooler
// filament is redder, and loses these percentages of each color by the time that it goes out.
const green_loss = 45
const blue_loss = 85
const gain_table = List.filled_by(full + 1, gains_at)

fn gains_at(level: Int) -> [Gain; 3] {
  [gain_at(level, 0), gain_at(level, green_loss), gain_at(level, blue_loss)]
}

fn gain_at(level: Level, loss: Int) -> Gain {
  curve = unit_gain * level * level * (3 * full - 2 * level) / full.pow(3)
  curve - curve * loss * (full - level).pow(3) / (100 * full.pow(3))
}

fn through_slide(byte: u8, gain: Gain) -> u16 {
  u16((Int(from_byte(byte)) * gain + unit_gain / 2) / unit_gain)
}

// The color of a bare lamp.
pub fn lamp_color(glow: Level) -> Color {
  color_by(color => to_byte(through_slide(255, gain_table[glow][color])))
}

// The light of one projector: a slide, where its top left corner falls, and the glow of its lamp.
pub data Beam { slide: Size, x: Size, y: Size, glow: Level }

// The light that gets through a slide from one lamp, for each color and each byte.
type BeamTable = [[u16; 256]; 3]

fn beam_table(glow: Level) -> BeamTable {
  var table = [[u16(0); 256]; 3]
  for color, gain in gain_table[glow] {
    for byte in 0..256 { table[color][byte] = through_slide(u8(byte), gain) }
  }

  table
}

// Replaces the rows of `screen` that the beams fall on with the sum of their light. Where that's
// more than white, it's shown as white.
pub fn project(beams: [Beam], slides: [Picture], edit screen: Picture) {
  tables = beams.map(beam => beam_table(beam.glow))
  var sums = List.filled(3 * screen.width, u16(0))
  for y in 0..screen.height {
    var is_lit = false
    for index, beam in beams {
      slide = slides[beam.slide]
      if not (beam.y <= y < beam.y + slide.height) { continue }
      add_row(
        slide.row(y - beam.y),
        tables[index],
        edit sums[3 * beam.x..3 * (beam.x + slide.width)],
      )
      is_lit = true
    }

    if is_lit {
      write_row(sums, edit screen.rgb[y * sums.size..(y + 1) * sums.size])
      sums.fill(0)
    }
  }
}

fn add_row(row: [u8], table: BeamTable, edit sums: [u16]) {
  require sums.size == row.size

  for pixel in 0..row.size / 3 {
    for color in 0..3 {
      at = 3 * pixel + color
      sums[at] = sums[at].saturating_add(table[color][row[at]])
    }
  }
}

fn write_row(sums: [u16], edit row: [u8]) {
  require sums.size == row.size

  for at, sum in sums { row[at] = to_byte(sum) }
}
