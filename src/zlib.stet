// What reading and writing a zlib stream have in common (RFC 1950 and RFC 1951).

pub const max_code_bits = 15
pub type CodeBits = u8 where it <= max_code_bits

// Symbols below this one are bytes, and those above it are the lengths of matches.
pub const end_of_block = 256
pub const length_symbols = 29
pub const longest_match = 258

// The order in which a block's header gives the lengths of the code for its code lengths.
pub const header_order: [u8; 19] = [
  16, 17, 18, 0, 8, 7, 9, 6, 10, 5, 11, 4, 12, 3, 13, 2, 14, 1, 15,
]

// A symbol for a length or a distance stands for `base` plus the number in the bits that follow it.
pub data Range { base: Int where 1 <= it <= 24_577, extra_bits: Int where 0 <= it <= 13 }

pub const length_ranges: List<Range> = List.filled_by(length_symbols, length_range)
pub const distance_ranges: List<Range> = List.filled_by(30, distance_range)

fn length_range(index: Int) -> Range {
  if index < 4 { return Range { base: index + 3, extra_bits: 0 } }
  if index == length_symbols - 1 { return Range { base: longest_match, extra_bits: 0 } }
  extra_bits = index / 4 - 1
  Range { base: ((4 + index % 4) << extra_bits) + 3, extra_bits }
}

fn distance_range(index: Int) -> Range {
  if index < 2 { return Range { base: index + 1, extra_bits: 0 } }
  extra_bits = index / 2 - 1
  Range { base: ((2 + index % 2) << extra_bits) + 1, extra_bits }
}

// Returns each symbol's Huffman code, reversed so that its first bit is the lowest, or none if
// there are more codes than their lengths have room for.
pub fn codes_for(lengths: [CodeBits]) -> List<u16>? {
  claim if result is some(codes) { codes.size == lengths.size }

  var codes = List.filled(lengths.size, u16(0))
  var next = 0  // the first free code, padded with zeros to 16 bits
  for length in 1..=max_code_bits {
    for symbol in 0..lengths.size {
      if lengths[symbol] != length { continue }
      code = try u16.of(next)
      codes[symbol] = code.reverse_bits()
      next = Int(code) + (1 << (16 - length))
    }
  }

  codes
}

pub simd fn adler32(bytes: [u8]) -> u32 {
  modulus = 65_521
  var sum = 1, sum_of_sums = 0

  // A byte counts once for each byte from it to the end of its chunk, which needs no running total.
  // The sums stay under 255 * 4096 * 4097 / 2, so they never wrap, and `+%` only saves the guards.
  for chunk in bytes.chunks(4096) {
    var plain = u32(0), weighted = u32(0)
    for index, byte in chunk {
      plain +%= u32(byte)
      weighted +%= u32(byte) *% u32.wrap(chunk.size - index)
    }

    sum_of_sums = (sum_of_sums + sum * chunk.size + weighted) % modulus
    sum = (sum + plain) % modulus
  }

  u32(sum_of_sums * 65_536 + sum)
}
