test "the codes of RFC 1951's example" {
  expect codes_for([3, 3, 3, 3, 3, 2, 4, 4])
    == [0b010, 0b110, 0b001, 0b101, 0b011, 0, 0b0111, 0b1111]
  expect codes_for([1, 1, 15]) is none
}

test "each range starts where the one before it ends" {
  ranges = each(length_ranges[..28], distance_ranges[..])
  for index in 1..ranges.size {
    expect ranges[index].base == ranges[index - 1].base + (1 << ranges[index - 1].extra_bits)
  }

  expect (length_ranges[0].base, length_ranges[27].base, distance_ranges[29].base)
    == (3, 227, 24_577)
}

fn plain_adler32(bytes: [u8]) -> Int {
  var low = 1, high = 0
  for byte in bytes {
    low = (low + byte) % 65_521
    high = (high + low) % 65_521
  }

  high * 65_536 + low
}

test "the checksum matches a plain version" (bytes: List<u8>) {
  expect adler32(bytes) == plain_adler32(bytes)
}

test "the checksum's sums have room for the largest bytes" {
  bytes = List.filled(each(4095, 4096, 4097, 100_000), u8(255))
  expect adler32(bytes) == plain_adler32(bytes)
}
