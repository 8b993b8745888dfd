// Makes a slide of a picture: it's scaled to fit, and masked with black where its shape is
// different.
import ./light
import ./picture { Picture, color_by }
import ./storyboard { Extent }

pub fn to_slide(take picture: Picture, width: Extent, height: Extent) -> Picture {
  if picture.width == width and picture.height == height { return picture }

  fitted_width = min(width, (picture.width * height).ceil_div(picture.height))
  fitted_height = min(height, (picture.height * width).ceil_div(picture.width))
  left = (width - fitted_width) / 2
  top = (height - fitted_height) / 2

  // Each pixel gets the average light of the area that it covers.
  area = picture.width * picture.height
  var slide = Picture.black(width, height), sums = List.filled(3 * picture.width, 0)
  for y in 0..fitted_height {
    sums.fill(0)
    each_covered(y, fitted_height, picture.height, (row, share) => {
      add_light(picture.row(row), u32(share), edit sums)
    })

    for x in 0..fitted_width {
      var totals = [0; 3]
      each_covered(x, fitted_width, picture.width, (column, share) => {
        for color in 0..3 { totals[color] += share * sums[3 * column + color] }
      })

      slide.set(left + x, top + y, color_by(color => light.to_byte(u16(totals[color] / area))))
    }
  }

  slide
}

// A column's shares add up to the picture's height, so its sum is far too small to wrap.
fn add_light(row: [u8], share: u32, edit sums: [Int]) {
  require sums.size == row.size

  for at, byte in row { sums[at] +%= Int(share) * light.from_byte(byte) }
}

// Visits the old rows or columns that a new one covers, with shares that add up to `old_count`.
inline fn each_covered(index: Int, new_count: Int, old_count: Int, visit: fn(Int, Int)) {
  start = index * old_count
  end = start + old_count
  for covered in start / new_count..end.ceil_div(new_count) {
    visit(covered, min(end, (covered + 1) * new_count) - max(start, covered * new_count))
  }
}
