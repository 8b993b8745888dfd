import ./scheduler { show_of }

type Side = Int where 1 <= it <= 4

// Some stacks are aimed past the panel's least width.
type Across = Int where 0 <= it <= 5 or 117 <= it <= 122
type Down = Int where 0 <= it <= 5

// A slide that has only one of the three colors, with a different amount in each pixel.
fn ramp(width: Size, height: Size, color: Int) -> Picture {
  rgb = List.filled_by(3 * width * height, at => u8(if at % 3 == color { 100 + at } else { 0 }))
  Picture { width, height, rgb }
}

test "each stack's slide falls where the stack is aimed, with the panel below them all" (
  width: Side,
  height: Side,
  places: [(Across, Down); 3],
) {
  set_time_limit(120s)
  var text = "slide {width}x{height}\n"
  for color, (x, y) in places { text.add("stack s{color} 2 at {x},{y}\n") }
  for color in 0..3 { text.add("0 s{color} cut ramp{color}\n") }

  show = show_of(text)
  var bank = show.bank()
  bank.run_through(7)
  slides = List.filled_by(3, color => ramp(width, height, color))
  frame = draw(show.board, slides, Snapshot { at: 7, stations: bank.stations })

  right = max(places[0].0, max(places[1].0, places[2].0)) + width
  bottom = max(places[0].1, max(places[1].1, places[2].1)) + height
  expect frame.width == max(right, 120)
  for y in 0..bottom {
    for x in 0..frame.width {
      for color, (left, top) in places {
        is_inside = left <= x < left + width and top <= y < top + height
        expect frame.get(x, y)[color]
          == if is_inside { slides[color].get(x - left, y - top)[color] } else { 0 }
      }
    }
  }

  var below = Picture.black(frame.width, panel.height(frame.width, 6))
  panel.draw(edit below, 0, 7, bank.stations)
  expect frame.rgb[3 * frame.width * bottom..] == below.rgb
}
