// Writes a picture as a PNG file.
import crc
import ./deflate
import ./picture { Picture }
import ./png_read { signature }

pub fn encode(picture: Picture) -> List<u8> {
  var header = List<u8>()
  header.put_be32(u32(picture.width))
  header.put_be32(u32(picture.height))
  header.extend([8, 2, 0, 0, 0])  // 8 bits each of red, green and blue, and not interlaced

  var file = copy signature
  add_chunk(edit file, "IHDR", header)
  add_chunk(edit file, "IDAT", deflate.compress(filtered_rows(picture)))
  add_chunk(edit file, "IEND", [])
  file
}

fn add_chunk(edit file: List<u8>, name: Str, body: [u8]) {
  file.put_be32(u32(body.size))
  file.extend(name)
  file.extend(body)
  file.put_be32(crc.crc32(crc.crc32(0, name), body))
}

// Stores each row as its difference from the one above.
fn filtered_rows(picture: Picture) -> List<u8> {
  up_filter = u8(2)
  stride = 1 + 3 * picture.width
  var rows = List.filled(stride * picture.height, up_filter)
  rows[1..stride].copy_from(picture.row(0))
  for y in 1..picture.height {
    subtract(picture.row(y), picture.row(y - 1), edit rows[y * stride + 1..(y + 1) * stride])
  }

  rows
}

simd fn subtract(row: [u8], above: [u8], edit out: [u8]) {
  require above.size == row.size, out.size == row.size

  for at in 0..row.size { out[at] = row[at] -% above[at] }
}
