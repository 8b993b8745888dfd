import random

fn grays(width: Size, values: [u8]) -> Picture {
  Picture {
    width,
    height: values.size / width,
    rgb: values.flat_map(value => List.filled(3, value)),
  }
}

test "a picture of another shape is centered on black" {
  expect to_slide(grays(1, [9]), 4, 2) == grays(4, [0, 9, 9, 0, 0, 9, 9, 0])
  expect to_slide(grays(2, [7, 9]), 2, 3) == grays(2, [0, 0, 7, 9, 0, 0])
}

test "shrinking averages light, and not bytes" {
  expect to_slide(grays(2, [0, 255, 255, 0]), 1, 1) == grays(1, [188])
  expect to_slide(grays(3, [255, 0, 0]), 2, 1) == grays(2, [213, 0])
}

type Side = Int where 1 <= it <= 30

test "a flat picture keeps its color, and reaches two opposite edges" (
  from: (Side, Side),
  to: (Side, Side),
  value: u8,
) {
  slide = to_slide(grays(from.0, List.filled(from.0 * from.1, value)), to.0, to.1)
  expect (slide.width, slide.height) == to
  expect slide.rgb.all(byte => byte == 0 or byte == value)

  (middle_x, middle_y) = ((to.0 - 1) / 2, (to.1 - 1) / 2)
  expect slide.get(0, middle_y)[0] == value and slide.get(to.0 - 1, middle_y)[0] == value
    or slide.get(middle_x, 0)[0] == value and slide.get(middle_x, to.1 - 1)[0] == value
}

type Small = Int where 1 <= it <= 4

// Cuts each old pixel into equal parts, so that each new one covers a whole number of them.
test "a pixel has the average light of what it covers, the same way up" (
  shape: (Small, Small),
  from: Small,
  to: Small,
  seed: u32,
) {
  var rng = random.new(seed)
  (width, height) = (shape.0 * from, shape.1 * from)
  picture = Picture {
    width,
    height,
    rgb: List.filled_by(3 * width * height, _ => u8(rng.below(256))),
  }

  slide = to_slide(picture, shape.0 * to, shape.1 * to)
  for at, byte in slide.rgb {
    (x, y) = (at / 3 % slide.width, at / 3 / slide.width)
    var total = 0
    for part in 0..from * from {
      covered = picture.get((x * from + part % from) / to, (y * from + part / from) / to)
      total += light.from_byte(covered[at % 3])
    }

    expect byte == light.to_byte(u16(total / (from * from)))
  }
}
