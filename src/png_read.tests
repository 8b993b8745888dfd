import ./deflate

// The samples were written by another program. Each is 11 by 9, uses every filter, and has two IDAT
// chunks and one to skip. gray1, rgb16, indexed4 and gray_alpha8 are interlaced.
const samples = embed "../test/png/"

fn sample_file(name: Str) -> [u8] {
  samples.first_where(sample => sample.0 == "{name}.png")?.1 else panic("there's no such sample")
}

// What every sample holds for a channel of a pixel, cut down to a number of bits.
fn stored(x: Int, y: Int, channel: Int, bits: Int) -> Int {
  ((x * x * 2311 + y * y * y * 5003 + x * y * 907 + channel * 21_011 + x / 4 * 9000) % 65_536)
    >> (16 - bits)
}

fn gray(value: Int) -> Color { [u8(value); 3] }

fn stored_rgb(x: Int, y: Int) -> Color {
  [u8(stored(x, y, 0, 8)), u8(stored(x, y, 1, 8)), u8(stored(x, y, 2, 8))]
}

fn dimmed(color: Color, alpha: Int) -> Color {
  color_by(part => u8((F64(color[part]) * F64(alpha) / 255.0).round().to_int_clamped(0, 255)))
}

fn check_sample(name: Str, expected: fn(Int, Int) -> Color) {
  picture = decode(sample_file(name))
  expect (picture.width, picture.height) == (11, 9)
  for y in 0..9 {
    for x in 0..11 { expect picture.get(x, y) == expected(x, y) }
  }
}

test "gray pictures" {
  check_sample("gray1", (x, y) => gray(255 * stored(x, y, 0, 1)))
  check_sample("gray16", (x, y) => gray(stored(x, y, 0, 8)))
  check_sample("gray2", (x, y) => gray([0, 85, 0, 255][stored(x, y, 0, 2)]))  // 2 is transparent.
}

test "color pictures" {
  check_sample("rgb16", stored_rgb)
  check_sample("rgb8", (x, y) => if (x, y) == (1, 1) { gray(0) } else { stored_rgb(x, y) })
}

test "a palette, whose second color is transparent" {
  check_sample("indexed4", (x, y) => {
    index = u8(stored(x, y, 0, 4))
    if index == 1 { gray(0) } else { [index * 17, 255 - index, index] }
  })
}

test "alpha fades a picture to black" {
  check_sample("gray_alpha8", (x, y) => dimmed(gray(stored(x, y, 0, 8)), stored(x, y, 1, 8)))
  check_sample("rgb_alpha16", (x, y) => dimmed(stored_rgb(x, y), stored(x, y, 3, 8)))
}

fn chunk_of(name: Str, body: [u8]) -> List<u8> {
  named = concat([name, body])
  concat([u32(body.size).be_bytes(), named, crc.crc32(0, named).be_bytes()])
}

// Makes a file with 8 bits in a sample. `extra` is the chunks that come before the pixels.
fn file_of(
  width: u8,
  height: u8,
  kind: Kind,
  extra: [u8],
  rows: [u8],
  interlace: u8 = 0,
) -> List<u8> {
  header = chunk_of("IHDR", [0, 0, 0, width, 0, 0, 0, height, 8, kind.code, 0, 0, interlace])
  concat([signature, header, extra, chunk_of("IDAT", deflate.compress(rows)), chunk_of("IEND", [])])
}

// Each pixel's pass, as the PNG standard draws it.
const adam7 = [
  "16462646", "77777777", "56565656", "77777777", "36463646", "77777777", "56565656", "77777777",
]

test "an interlaced photograph of any small size" {
  (width, height) = (each(1..=9), each(1..=9))
  var rows = List<u8>()
  for pass in "1234567".bytes {
    for y in 0..height {
      columns = List.filled_by(width, x => x).filter(x => adam7[y % 8][x % 8] == pass)
      if not columns.is_empty() { rows.push(0) }
      for x in columns { rows.extend(stored_rgb(x, y)) }
    }
  }

  picture = decode(file_of(u8(width), u8(height), :rgb, [], rows, interlace: 1))
  for y in 0..height {
    for x in 0..width { expect picture.get(x, y) == stored_rgb(x, y) }
  }
}

test "only the very color that's named is transparent" {
  clear = chunk_of("tRNS", [0, 1, 0, 2, 0, 3])
  expect decode(file_of(4, 1, :rgb, clear, [0, 1, 2, 3, 9, 2, 3, 1, 9, 3, 1, 2, 9])).rgb
    == [0, 0, 0, 9, 2, 3, 1, 9, 3, 1, 2, 9]
}

test "a palette's color may be partly transparent, and has to be in the palette" {
  extra = chunk_of("PLTE", [200, 100, 50, 1, 2, 3]) + chunk_of("tRNS", [51])
  expect decode(file_of(2, 1, :indexed, extra, [0, 0, 1])).rgb == [40, 20, 10, 1, 2, 3]
  expect decode(file_of(2, 1, :indexed, extra, [0, 0, 2])) fails :damaged
}

test "an unknown chunk is skipped only if its name allows that" {
  expect decode(file_of(1, 1, :gray, chunk_of("xtRa", []), [0, 7])).rgb == [7, 7, 7]
  expect decode(file_of(1, 1, :gray, chunk_of("XtRa", []), [0, 7])) fails :damaged
}

test "the Paeth filter breaks a tie to the left, and then upward" {
  for left in 0..8 {
    for above in 0..8 {
      for corner in 0..8 {
        nearest = [left, above, corner].min_by(value => (left + above - corner - value).abs())
        expect Int(paeth(u8(left), u8(above), u8(corner))) == nearest
      }
    }
  }
}

test "a file that's cut short, damaged or of another type is refused" {
  file = sample_file("indexed4")
  expect decode("GIF89a and so on") fails :not_png
  for size in 8..file.size { expect decode(file[..size]) fails :cut_short }
  for at in 8..file.size {
    var damaged = copy file
    damaged[at] ^= 4
    expect decode(damaged) fails Unreadable(_)
  }
}

// Changes a byte of the header, and mends its checksum.
fn with_header_byte(file: [u8], at: Int, byte: u8) -> List<u8> {
  var changed = copy file
  changed[16 + at] = byte
  changed.store_be32(29, crc.crc32(0, changed[12..29]))
  changed
}

test "a header that claims a huge picture is refused, without making room for it" {
  wide = with_header_byte(sample_file("rgb_alpha16"), 0, 0x7f)
  expect decode(wide) fails :damaged
  expect decode(with_header_byte(wide, 4, 0x7f)) fails :damaged
}

test "any header is refused, or gives a picture of its size" {
  file = each(samples).1
  for at in 0..13 {
    for byte in 0..=17 {
      changed = with_header_byte(file, at, u8(byte))
      picture = decode(changed) catch _ { continue }
      expect changed.be32(16) == picture.width and changed.be32(20) == picture.height
    }
  }
}
