fn dot(color: Color) -> Picture { Picture { width: 1, height: 1, rgb: copy color[..] } }

// Projects dots of color on top of one another.
fn mix(lamps: [(Color, Level)]) -> Color {
  var screen = Picture.black(1, 1)
  beams = List.filled_by(lamps.size, slide => Beam { slide, x: 0, y: 0, glow: lamps[slide].1 })
  project(beams, lamps.map(lamp => dot(lamp.0)), edit screen)
  screen.get(0, 0)
}

test "one lamp at full shows its slide exactly" {
  for byte in 0..256 { expect mix([([u8(byte); 3], full)]) == [u8(byte); 3] }
}

test "a dark lamp adds nothing" (color: Color, other: Color) {
  expect mix([(color, full), (other, 0)]) == color
}

test "light is added, and not bytes" {
  expect mix([([128, 255, 0], full), ([128, 0, 40], full)]) == [176, 255, 40]
  expect mix([([250, 250, 250], full), ([250, 250, 250], full)]) == [255, 255, 255]
}

test "a dissolve between two equal slides holds its red, and is never brighter" {
  for level in 0..=full {
    [red, green, blue] = mix([([200; 3], level), ([200; 3], full - level)])
    expect red == 200 and 185 < blue <= green <= red
  }
}

test "a lamp never dims as its level rises" {
  for level in 0..full {
    for color in 0..3 {
      expect gain_table[level][color] <= gain_table[level + 1][color]
    }
  }
}

// The same sum in floating point, with no tables.
fn plain_pixel(beams: [Beam], slides: [Picture], x: Int, y: Int, color: Int) -> F64 {
  var sum = 0.0
  for beam in beams {
    slide = slides[beam.slide]
    if not (0 <= x - beam.x < slide.width and 0 <= y - beam.y < slide.height) { continue }
    value = F64(slide.get(x - beam.x, y - beam.y)[color]) / 255.0
    share = if value <= 0.04045 { value / 12.92 } else { ((value + 0.055) / 1.055).pow(2.4) }
    glow = F64(beam.glow) / 1000.0
    tint = 1.0 - [0.0, 0.45, 0.85][color] * (1.0 - glow).powi(3)
    sum += share * glow * glow * (3.0 - 2.0 * glow) * tint
  }

  255.0 * if sum <= 0.0031308 { 12.92 * sum } else { 1.055 * min(sum, 1.0).pow(1.0 / 2.4) - 0.055 }
}

type Shift = Int where 0 <= it <= 2

test "the tables match a plain sum to within a byte" (
  drawn: List<([u8; 12], Shift, Shift, Level)>,
) {
  lamps = drawn.first_items(5)
  slides = lamps.map(lamp => Picture { width: 2, height: 2, rgb: copy lamp.0[..] })
  beams = List.filled_by(lamps.size, slide => {
    Beam { slide, x: lamps[slide].1, y: lamps[slide].2, glow: lamps[slide].3 }
  })

  var screen = Picture.black(4, 4)
  project(beams, slides, edit screen)
  for at, byte in screen.rgb {
    expect (F64(byte) - plain_pixel(beams, slides, at / 3 % 4, at / 12, at % 3)).abs() < 1.0
  }
}
