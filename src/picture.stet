// A picture in memory.

// The pixels go row by row from the top, and each has a byte of sRGB for red, green and blue.
pub data Picture { width: Size, height: Size, rgb: List<u8> }
  where width > 0, height > 0, rgb.size == 3 * width * height

pub type Color = [u8; 3]

// Makes a color from a function of 0 for red, 1 for green and 2 for blue.
pub inline fn color_by(part: fn(Int) -> u8) -> Color { [part(0), part(1), part(2)] }

pub fn Picture.black(width: Size, height: Size) -> Picture {
  Picture { width, height, rgb: List.filled(3 * width * height, u8(0)) }
}

pub fn Picture.row(self, y: Size) -> [u8] { @rgb[3 * @width * y..3 * @width * (y + 1)] }

pub fn Picture.get(self, x: Size, y: Size) -> Color {
  row = @row(y)
  [row[3 * x], row[3 * x + 1], row[3 * x + 2]]
}

pub inline fn Picture.set(edit self, x: Size, y: Size, color: Color) {
  require x < @width

  at = 3 * (y * @width + x)
  @rgb[at..at + 3].copy_from(color)
}
