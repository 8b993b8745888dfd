// Reads any kind of PNG file. What's transparent becomes black, since it throws no light.
import crc
import cursor
import ./inflate
import ./picture { Color, Picture, color_by }

pub const signature: [u8] = [0x89, 'P', 'N', 'G', '\r', '\n', 0x1a, '\n']

pub table Unreadable | message: Str {
  not_png            | "it isn't a PNG file"
  cut_short          | "the file is cut short"
  damaged            | "the file is damaged"
}

table Kind   | code: u8 | channels: Int | depths: [u8] {
  gray       | 0        | 1             | [1, 2, 4, 8, 16]
  rgb        | 2        | 3             | [8, 16]
  indexed    | 3        | 1             | [1, 2, 4, 8]
  gray_alpha | 4        | 2             | [8, 16]
  rgb_alpha  | 6        | 4             | [8, 16]
}

type Side = Int where 1 <= it < 1 << 31
type Depth = Int where 1 <= it <= 16

// A list has no room for more bytes than this, on any machine.
const most_bytes = 1 << 48

data Header { width: Side, height: Side, depth: Depth, kind: Kind, is_interlaced: Bool }
  where width * height <= most_bytes / 3, depth is 1 | 2 | 4 | 8 | 16

data Contents { header: Header, palette: [u8] = [], transparency: [u8] = [], stream: List<u8> = [] }

// Some of the pixels, on a grid. An interlaced file has seven of these, and any other has one.
data Pass { left: Int, top: Int, across: Int, down: Int }
  where 0 <= left < across <= 8, 0 <= top < down <= 8

const whole_passes: List<Pass> = [Pass { left: 0, top: 0, across: 1, down: 1 }]

const interlaced_passes: List<Pass> = [
  Pass { left: 0, top: 0, across: 8, down: 8 },
  Pass { left: 4, top: 0, across: 8, down: 8 },
  Pass { left: 0, top: 4, across: 4, down: 8 },
  Pass { left: 2, top: 0, across: 4, down: 4 },
  Pass { left: 0, top: 2, across: 2, down: 4 },
  Pass { left: 1, top: 0, across: 2, down: 2 },
  Pass { left: 0, top: 1, across: 1, down: 2 },
]

fn Header.columns_in(self, pass: Pass) -> Int {
  claim 0 <= result <= @width and pass.left + (result - 1) * pass.across < @width

  (@width - pass.left).ceil_div(pass.across)
}

fn Header.rows_in(self, pass: Pass) -> Int {
  claim 0 <= result <= @height and pass.top + (result - 1) * pass.down < @height

  if @columns_in(pass) == 0 { 0 } else { (@height - pass.top).ceil_div(pass.down) }
}

fn Header.bytes_for(self, pixels: Int) -> Int {
  claim if pixels >= 0 { 0 <= result <= 8 * pixels }

  (pixels * @kind.channels * @depth).ceil_div(8)
}

// The bytes of a pass. Each row starts with one that names its filter.
fn Header.size_of(self, pass: Pass) -> Int {
  claim never panics
  claim 0 <= result <= 3 * most_bytes

  rows = @rows_in(pass)
  row_size = 1 + @bytes_for(@columns_in(pass))
  prove 1 <= row_size <= 9 * @width
  prove rows * row_size <= 9 * (@width * @height)
  rows * row_size
}

pub fn decode(file: [u8]) -> Picture fails Unreadable {
  claim never panics
  claim terminates

  chunks = file.strip_prefix(signature) else fail :not_png
  contents = read_chunks(chunks) catch cursor.Error(_) { fail :cut_short }
  header = contents.header
  passes = if header.is_interlaced { interlaced_passes } else { whole_passes }
  sizes = passes.map(pass => header.size_of(pass))
  prove sizes.size <= 7 and every size in sizes { 0 <= size <= 3 * most_bytes }
  var rows = inflate.decompress(contents.stream, sizes.sum()) catch _ { fail :damaged }

  prove 3 * header.width * header.height <= most_bytes
  var picture = Picture.black(header.width, header.height), at = 0
  for index, pass in passes {
    invariant at == sizes[..index].sum()

    end = at + sizes[index]
    prove end == sizes[..index + 1].sum() <= sizes.sum()
    contents.place_pass(edit rows[at..end], pass, edit picture)
    at = end
  }

  picture
}

fn Contents.place_pass(self, edit rows: [u8], pass: Pass, edit picture: Picture) fails Unreadable {
  require rows.size == @header.size_of(pass)
  require picture.width == @header.width, picture.height == @header.height

  claim never panics

  var above = List.filled(@header.bytes_for(@header.columns_in(pass)), u8(0))
  for index in 0..@header.rows_in(pass) {
    at = index * (1 + above.size)
    filter = rows[at]
    edit row = rows[at + 1..at + 1 + above.size]
    unfilter(filter, edit row, above, @header.bytes_for(1))
    @place_row(row, pass, pass.top + index * pass.down, edit picture)
    above.copy_from(row)
  }
}

fn read_chunks(chunks: [u8]) -> Contents fails Unreadable | cursor.Error {
  var input = cursor.new(chunks)
  (first_name, first_body) = read_chunk(edit input)
  if first_name != "IHDR".bytes { fail Unreadable.damaged }

  var contents = Contents { header: parse_header(first_body) else fail Unreadable.damaged }
  loop {
    (name, body) = read_chunk(edit input)
    match name.utf8() else "" {
      "IEND" => return contents
      "IDAT" => contents.stream.extend(body)
      "PLTE" => contents.palette = body
      "tRNS" => contents.transparency = body
      // Only a chunk whose name starts in lower case may be skipped.
      else => if name[0] is not 'a'..='z' { fail Unreadable.damaged }
    }
  }
}

// Returns a chunk's name and body.
fn read_chunk(edit input: cursor.Cursor) -> ([u8], [u8]) fails Unreadable | cursor.Error {
  size = Int(input.be32())
  chunk = input.bytes(4 + size)
  if input.be32() != crc.crc32(0, chunk) { fail Unreadable.damaged }
  (chunk[..4], chunk[4..])
}

fn parse_header(body: [u8]) -> Header? {
  [depth, code, 0, 0, interlace] = try body.slice(8, body.size) else return none
  kind = try Kind.all.first_where(each => each.code == code)
  if not kind.depths.has(depth) or interlace > 1 { return none }

  width = try Side.of(try body.be32(0))
  height = try Side.of(try body.be32(4))
  if width * height > most_bytes / 3 { return none }
  Header { width, height, depth, kind, is_interlaced: interlace == 1 }
}

// Adds to each byte what its filter predicted from the bytes to its left and above it.
fn unfilter(filter: u8, edit row: [u8], above: [u8], pixel_size: Size) fails Unreadable {
  require above.size == row.size, pixel_size <= row.size

  match filter {
    0 => {}
    1 => for at in pixel_size..row.size { row[at] +%= row[at - pixel_size] }
    2 => for at in 0..row.size { row[at] +%= above[at] }
    3 => {
      for at in 0..pixel_size { row[at] +%= above[at] / 2 }
      for at in pixel_size..row.size { row[at] +%= u8((Int(row[at - pixel_size]) + above[at]) / 2) }
    }
    4 => {
      for at in 0..pixel_size { row[at] +%= above[at] }
      for at in pixel_size..row.size {
        row[at] +%= paeth(row[at - pixel_size], above[at], above[at - pixel_size])
      }
    }
    else => fail :damaged
  }
}

// Returns whichever neighbor is nearest to left + above - corner.
fn paeth(left: u8, above: u8, corner: u8) -> u8 {
  to_left = (Int(above) - corner).abs()
  to_above = (Int(left) - corner).abs()
  to_corner = (Int(left) + above - 2 * Int(corner)).abs()
  nearer = if to_above <= to_corner { above } else { corner }
  if to_left <= min(to_above, to_corner) { left } else { nearer }
}

fn Contents.place_row(self, row: [u8], pass: Pass, y: Size, edit picture: Picture)
    fails Unreadable {
  require row.size == @header.bytes_for(@header.columns_in(pass)), y < picture.height
  require picture.width == @header.width

  claim never panics

  // Most photographs are already in the picture's own form.
  if @header.kind == :rgb and @header.depth == 8 and @transparency.is_empty() and pass.across == 1 {
    picture.rgb[y * row.size..(y + 1) * row.size].copy_from(row)
    return
  }

  for column in 0..@header.columns_in(pass) {
    picture.set(pass.left + column * pass.across, y, @color_at(row, column))
  }
}

inline fn sample_at(row: [u8], index: Int, depth: Depth) -> Int {
  match depth {
    8 => Int(row[index])
    16 => Int(row.load_be16(2 * index))
    else => (Int(row[index * depth / 8]) >> (8 - depth - index * depth % 8)) & ((1 << depth) - 1)
  }
}

inline fn to_byte(sample: Int, depth: Depth) -> u8 {
  u8(if depth >= 8 { sample >> (depth - 8) } else { sample * 255 / ((1 << depth) - 1) })
}

inline fn Contents.color_at(self, row: [u8], column: Int) -> Color fails Unreadable {
  depth = @header.depth
  channels = @header.kind.channels
  first = column * channels
  red = sample_at(row, first, depth)
  green = if channels >= 3 { sample_at(row, first + 1, depth) } else { red }
  blue = if channels >= 3 { sample_at(row, first + 2, depth) } else { red }
  color = [to_byte(red, depth), to_byte(green, depth), to_byte(blue, depth)]

  match @header.kind {
    :indexed => {
      [r, g, b] = @palette.slice(3 * red, 3 * red + 3) else fail :damaged
      over_black([r, g, b], @transparency.get(red) else 255)
    }
    :gray_alpha | :rgb_alpha =>
      over_black(color, to_byte(sample_at(row, first + channels - 1, depth), depth))
    // These may name one color that stands for transparent.
    :gray => if @transparency.be16(0) == red { [0, 0, 0] } else { color }
    :rgb => {
      is_clear = @transparency.be16(0) == red
        and @transparency.be16(2) == green
        and @transparency.be16(4) == blue
      if is_clear { [0, 0, 0] } else { color }
    }
  }
}

fn over_black(color: Color, alpha: u8) -> Color {
  color_by(part => u8((Int(color[part]) * alpha + 127) / 255))
}
