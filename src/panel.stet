// The strip below the screen in a preview frame. It has the time, and shows each projector as a
// lamp inside the ring of its tray, with the number of its slot underneath.
import math { tau }
import ./bank { Station }
import ./clock
import ./light
import ./picture { Color, Picture }
import ./projector { Projector }

const cell_width = 40
const cell_height = 54
const clock_cells = 3
const lamp_radius = 9
const tray_radius = 15.0
const tray_marks = 12

// Neighboring stacks have different shades.
const stack_shades: [Color; 2] = [[38, 36, 42], [26, 25, 30]]
const text_color: Color = [170, 168, 176]
const still_tray: Color = [104, 102, 112]
const moving_tray: Color = [80, 220, 255]
const cold_lamp: Color = [8, 8, 10]
const warm_lamp: Color = [84, 22, 14]

// A lamp that glows is drawn at least this bright, so that it outshines one that's only warm.
const faintest_glow = 185

pub const least_width = clock_cells * cell_width

// The projectors go on to another row where the frame is too narrow for them.
pub fn height(width: Size, projector_count: Size) -> Size {
  require width >= least_width

  (clock_cells + projector_count).ceil_div(width / cell_width) * cell_height
}

// Draws the panel from the row `top` down.
pub fn draw(edit frame: Picture, top: Size, at: Size, stations: [Station]) {
  require frame.width >= least_width

  fill(edit frame, 0, top, frame.width, frame.height - top, stack_shades[1])
  draw_text(edit frame, least_width / 2, top + 22, clock.format(at))

  columns = frame.width / cell_width
  for index, station in stations {
    x = (clock_cells + index) % columns * cell_width
    y = top + (clock_cells + index) / columns * cell_height
    fill(edit frame, x, y, cell_width, cell_height, stack_shades[station.stack % 2])
    draw_projector(edit frame, x + cell_width / 2, y + 20, station.projector)
  }
}

fn draw_projector(edit frame: Picture, x: Int, y: Int, projector: Projector) {
  draw_disc(edit frame, x, y, lamp_radius, lamp_color(projector))

  // The ring turns by one mark as the tray moves by one slot.
  still_to_turn = F64(projector.travel_left) / F64(projector.timing.travel)
  direction = if projector.way_home == :backward { -1.0 } else { 1.0 }
  color = if projector.is_moving() { moving_tray } else { still_tray }
  for mark in 0..tray_marks {
    angle = tau * (F64(mark) - direction * still_to_turn) / F64(tray_marks)
    draw_disc(
      edit frame,
      x + pixels(tray_radius * angle.cos()),
      y + pixels(tray_radius * angle.sin()),
      1,
      color,
    )
  }

  if projector.slide_count > 0 { draw_text(edit frame, x, y + 21, "{projector.slot + 1}") }
}

fn pixels(distance: F64) -> Int { distance.round().to_int() else panic("a ring is small") }

// A lamp that's on but can't be seen on the screen is marked in dull red.
fn lamp_color(projector: Projector) -> Color {
  if projector.warmup_left is none { return cold_lamp }
  if projector.glow() == 0 { return warm_lamp }
  light.lamp_color(max(projector.glow(), faintest_glow))
}

fn fill(edit frame: Picture, left: Int, top: Int, width: Int, rows: Int, color: Color) {
  for y in top..top + rows {
    for x in left..left + width { frame.set(x, y, color) }
  }
}

fn draw_disc(edit frame: Picture, x: Int, y: Int, radius: Int, color: Color) {
  for down in -radius..=radius {
    reach = (radius * (radius + 1) - down * down).isqrt()
    fill(edit frame, x - reach, y + down, 2 * reach + 1, 1, color)
  }
}

// Each is five rows of three dots, from the top left.
const glyph_characters = "0123456789:."

const glyphs = [
  0b111_101_101_101_111,
  0b010_110_010_010_111,
  0b111_001_111_100_111,
  0b111_001_111_001_111,
  0b101_101_111_001_001,
  0b111_100_111_001_111,
  0b111_100_111_101_111,
  0b111_001_001_001_001,
  0b111_101_111_101_111,
  0b111_101_111_001_111,
  0b000_010_000_010_000,
  0b000_000_000_000_010,
]

const dot_size = 2

fn draw_text(edit frame: Picture, center: Int, top: Int, text: Str) {
  left = center - (4 * text.size - 1) * dot_size / 2
  for index, character in text.bytes {
    glyph = glyphs[glyph_characters.find(character) else panic("the panel only has numbers")]
    for dot in 0..15 {
      if (glyph >> (14 - dot)) & 1 == 0 { continue }
      x = left + (4 * index + dot % 3) * dot_size
      fill(edit frame, x, top + dot / 3 * dot_size, dot_size, dot_size, text_color)
    }
  }
}
