// The samples were written by another program. Each is 11 by 9, uses every filter, and has two IDAT
// chunks and one to skip. gray1, rgb16, indexed4 and gray_alpha8 are interlaced.
const samples = embed "../test/png/"

fn sample_file(name: Str) -> [u8] {
  samples.first_where(sample => sample.0 == "{name}.png")?.1 else panic("there's no such sample")
}

// What every sample holds for a channel of a pixel, cut down to a number of bits.
fn stored(x: Int, y: Int, channel: Int, bits: Int) -> Int {
  ((x * x * 2311 + y * y * y * 5003 + x * y * 907 + channel * 21_011 + x / 4 * 9000) % 65_536)
    >> (16 - bits)
}

fn gray(value: Int) -> Color { [u8(value); 3] }

fn stored_rgb(x: Int, y: Int) -> Color {
  [u8(stored(x, y, 0, 8)), u8(stored(x, y, 1, 8)), u8(stored(x, y, 2, 8))]
}

fn dimmed(color: Color, alpha: Int) -> Color {
  color_by(part => u8((F64(color[part]) * F64(alpha) / 255.0).round().to_int_clamped(0, 255)))
}

fn check_sample(name: Str, expected: fn(Int, Int) -> Color) {
  picture = decode(sample_file(name))
  expect (picture.width, picture.height) == (11, 9)
  for y in 0..9 {
    for x in 0..11 { expect picture.get(x, y) == expected(x, y) }
  }
}

test "gray pictures" {
  check_sample("gray1", (x, y) => gray(255 * stored(x, y, 0, 1)))
  check_sample("gray16", (x, y) => gray(stored(x, y, 0, 8)))
  check_sample("gray2", (x, y) => gray([0, 85, 0, 255][stored(x, y, 0, 2)]))  // 2 is transparent.
}

test "color pictures" {
  check_sample("rgb16", stored_rgb)
  check_sample("rgb8", (x, y) => if (x, y) == (1, 1) { gray(0) } else { stored_rgb(x, y) })
}

test "a palette, whose second color is transparent" {
  check_sample("indexed4", (x, y) => {
    index = u8(stored(x, y, 0, 4))
    if index == 1 { gray(0) } else { [index * 17, 255 - index, index] }
  })
}

test "alpha fades a picture to black" {
  check_sample("gray_alpha8", (x, y) => dimmed(gray(stored(x, y, 0, 8)), stored(x, y, 1, 8)))
  check_sample("rgb_alpha16", (x, y) => dimmed(stored_rgb(x, y), stored(x, y, 3, 8)))
}

test "a file that's cut short, damaged or of another type is refused" {
  file = sample_file("indexed4")
  expect decode("GIF89a and so on") fails :not_png
  for size in 8..file.size { expect decode(file[..size]) fails :cut_short }
  for at in 8..file.size {
    var damaged = copy file
    damaged[at] ^= 4
    expect decode(damaged) fails Unreadable(_)
  }
}

// Changes a byte of the header, and mends its checksum.
fn with_header_byte(file: [u8], at: Int, byte: u8) -> List<u8> {
  var changed = copy file
  changed[16 + at] = byte
  changed.store_be32(29, crc.crc32(0, changed[12..29]))
  changed
}

test "a header that claims a huge picture is refused, without making room for it" {
  wide = with_header_byte(sample_file("rgb_alpha16"), 0, 0x7f)
  expect decode(wide) fails :damaged
  expect decode(with_header_byte(wide, 4, 0x7f)) fails :damaged
}

test "any header is refused, or gives a picture of its size" {
  file = each(samples).1
  for at in 0..13 {
    for byte in 0..=17 {
      changed = with_header_byte(file, at, u8(byte))
      picture = decode(changed) catch _ { continue }
      expect changed.be32(16) == picture.width and changed.be32(20) == picture.height
    }
  }
}
