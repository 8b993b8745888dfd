fn grays(width: Size, values: [u8]) -> Picture {
  Picture {
    width,
    height: values.size / width,
    rgb: values.flat_map(value => List.filled(3, value)),
  }
}

test "a picture of another shape is centered on black" {
  expect to_slide(grays(1, [9]), 4, 2) == grays(4, [0, 9, 9, 0, 0, 9, 9, 0])
  expect to_slide(grays(2, [7, 9]), 2, 3) == grays(2, [0, 0, 7, 9, 0, 0])
}

test "shrinking averages light, and not bytes" {
  expect to_slide(grays(2, [0, 255, 255, 0]), 1, 1) == grays(1, [188])
  expect to_slide(grays(3, [255, 0, 0]), 2, 1) == grays(2, [213, 0])
}

type Side = Int where 1 <= it <= 30

test "a flat picture keeps its color, and reaches two opposite edges" (
  from: (Side, Side),
  to: (Side, Side),
  value: u8,
) {
  slide = to_slide(grays(from.0, List.filled(from.0 * from.1, value)), to.0, to.1)
  expect (slide.width, slide.height) == to
  expect slide.rgb.all(byte => byte == 0 or byte == value)

  (middle_x, middle_y) = ((to.0 - 1) / 2, (to.1 - 1) / 2)
  expect slide.get(0, middle_y)[0] == value and slide.get(to.0 - 1, middle_y)[0] == value
    or slide.get(middle_x, 0)[0] == value and slide.get(middle_x, to.1 - 1)[0] == value
}
