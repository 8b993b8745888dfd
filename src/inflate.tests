// The streams here were made by the zlib library.
import codec

fn bytes_of(hex: Str) -> List<u8> { codec.from_hex(hex) else panic("that isn't hex") }

const stored = bytes_of("7801010400fbff74726179046501c1")
const fixed = bytes_of("78dacbcf53482e4dd551c847a101538e0747")
const several_blocks = bytes_of("78da2acec94c495500000000ffff4baa54280631002794053e")

const dynamic = bytes_of(
  "78daddcc510e82500c44d181c24815a9149e69d2a4fb5fa6cfc43f77c0fd9c9c0c00a15a4ba827bd"
    + "34d8189a2661ac662aa88c5e16a4bba28558fe5839d315d91d05dfae7c866199fcae8dafc729eb6d"
    + "1fb7e77cd8fb6ffe00d2fa12da"
)

const far_match = bytes_of(
  "78daedc1b10d00000803205f75b789ff4f3ee1084c670b0000000000000000000000000000000000"
    + "0000000000000000000000e0c974f60091670355"
)

test "each kind of block is read" {
  expect decompress(stored, 4) == "tray".bytes
  expect decompress(fixed, 22) == "on cue, on cue, on cue".bytes
  expect decompress(several_blocks, 14) == "slide by slide".bytes
  expect decompress(dynamic, 340)
    == List.filled_by(300, i => u8(i * i / 7 % 11 * 3))
      + List.filled_by(40, i => u8(i * i * i % 23))
  expect decompress(far_match, 30_008) == concat(["lamp", List.filled(30_000, u8(0)), "lamp"])
}

test "a stream of another size is refused, without making room for it" {
  expect decompress(stored, each(0, 3, 5)) fails Damaged {}
  expect decompress(fixed, each(0, 21, 23, 1 << 50)) fails Damaged {}
}

test "a stream that's cut short anywhere is refused" {
  (stream, size) = each((stored, 4), (several_blocks, 14), (dynamic, 340))
  for end in 0..stream.size { expect decompress(stream[..end], size) fails Damaged {} }
}

test "a flipped bit is refused, unless it doesn't matter" {
  (stream, size) = each((stored, 4), (fixed, 22), (several_blocks, 14), (dynamic, 340))
  expected = decompress(stream, size)
  for bit in 0..stream.size * 8 {
    var damaged = copy stream
    damaged[bit / 8] ^= u8(1) << (bit % 8)
    found = decompress(damaged, size) catch _ { continue }
    expect found == expected
  }
}

test "noise is refused" (noise: List<u8>, size: u16) {
  expect decompress(concat([[0x78, 0x01], noise]), Int(size) + 1) fails Damaged {}
}
