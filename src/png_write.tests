import ./png_read

type Side = Int where 1 <= it <= 20

test "a picture reads back as it was written" (width: Side, height: Side, bytes: List<u8>) {
  rgb = List.filled_by(3 * width * height, at => bytes.get(at % 50) else 0)
  picture = Picture { width, height, rgb }
  expect png_read.decode(encode(picture)) == picture
}
