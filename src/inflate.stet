// Decompresses a zlib stream whose size is known, as that of a PNG's pixels is.
import cursor/low_bits
import ./zlib { CodeBits, Range, end_of_block }

pub type Damaged {}

// No stream grows by more than this: two bits can stand for a match of 258 bytes.
const best_ratio = 1032

pub fn decompress(stream: [u8], size: Size) -> List<u8> fails Damaged {
  claim never panics
  claim terminates
  claim if succeeds { result.size == size }

  header = stream.be16(0) else fail Damaged {}
  is_deflate = (header & 0x8f20) == 0x0800 and header % 31 == 0
  if not is_deflate or size / best_ratio > stream.size { fail Damaged {} }

  var out = List.filled(size, u8(0)), filled: Size = 0
  var bits = Bits { bytes: stream, next: 2 }
  loop {
    decreases max(8 * stream.size + 1 - bits.position(), 0)

    if bits.next_whole_byte() > stream.size { fail Damaged {} }
    is_last = bits.read(1) == 1
    filled = match bits.read(2) {
      0 => copy_stored(edit bits, edit out, filled)
      1 => unpack_block(edit bits, fixed_codes, edit out, filled)
      2 => unpack_block(edit bits, read_codes(edit bits), edit out, filled)
      else => fail Damaged {}
    }

    if is_last { break }
  }

  if filled != size or stream.be32(bits.next_whole_byte()) != zlib.adler32(out) { fail Damaged {} }
  out
}

// Reads bits, lowest first. Past the end it reads zeros, and the stream then has no checksum.
type Bits {
  bytes: [u8],
  next: Int where 0 <= it <= 1 << 60,
  buffer: u64 = 0,
  count: Int where 0 <= it < 64 = 0,
}

// How many bits have been read.
spec fn Bits.position(self) -> Int { 8 * @next - @count }

// Leaves at least 56 bits in the buffer, which is enough for a whole match.
inline fn Bits.refill(edit self) {
  var next: Int = @next, count: Int = @count
  low_bits.refill_padded(@bytes, edit next, edit @buffer, edit count)
  (@next, @count) = (next, count)
}

inline fn Bits.pop(edit self, width: Int) -> Int {
  require 0 <= width <= zlib.max_code_bits, width <= @count

  number = Int(@buffer & ((u64(1) << width) - 1))
  @buffer >>= width
  @count -= width
  number
}

fn Bits.read(edit self, width: Int) -> Int {
  require 0 <= width <= zlib.max_code_bits

  claim @position() == (old self).position() + width and 0 <= result < 1 << width

  @refill()
  @pop(width)
}

fn Bits.next_whole_byte(self) -> Int { @next - @count / 8 }

// A Huffman code, as a table that's indexed by the next bits of the stream. An entry is 16 times a
// symbol plus the length of its code, or 0 if no code starts with those bits.
type Table { entries: List<u16> } where entries.size.is_power_of_two()

fn Table.new(lengths: [CodeBits]) -> Table fails Damaged {
  require lengths.size <= 288

  claim if succeeds {
    every entry in result.entries { entry / 16 < max(lengths.size, 1) }
  }

  codes = zlib.codes_for(lengths) else fail Damaged {}
  var entries = List.filled(1 << (lengths.max() else 0), u16(0))
  for symbol, length in lengths {
    if length == 0 { continue }
    for at in Int(codes[symbol])..entries.size by 1 << length {
      entries[at] = u16(symbol * 16 + length)
    }
  }

  Table { entries }
}

inline fn Bits.pop_symbol(edit self, table: Table) -> Int fails Damaged {
  entry = Int(table.entries[Int(@buffer & u64(table.entries.size - 1))])
  if entry == 0 { fail Damaged {} }
  _ = @pop(entry % 16)
  entry / 16
}

inline fn Bits.pop_in_range(edit self, ranges: [Range], index: Int) -> Int fails Damaged {
  range = ranges.get(index) else fail Damaged {}
  range.base + @pop(range.extra_bits)
}

data Codes { symbols: Table, distances: Table }

table fixed_length(symbol: Int) -> CodeBits {
  144..=255 => 9
  256..=279 => 7
  else      => 8
}

const fixed_codes = Codes {
  symbols: Table(List.filled_by(288, fixed_length)),
  distances: Table(List.filled(32, CodeBits(5))),
}

fn read_codes(edit bits: Bits) -> Codes fails Damaged {
  claim if succeeds { 0 <= bits.position() - (old bits).position() <= 10_000 }

  symbol_count = bits.read(5) + 257
  total = symbol_count + bits.read(5) + 1
  var header_lengths = [CodeBits(0); 19]
  for index, symbol in zlib.header_order[..bits.read(4) + 4] {
    invariant bits.position() == (old bits).position() + 14 + 3 * index

    header_lengths[symbol] = u8(bits.read(3))
  }

  header_table = Table(header_lengths)
  var lengths = List<CodeBits>()
  while lengths.size < total {
    invariant (old bits).position()
      <= bits.position()
      <= (old bits).position() + 80 + 22 * lengths.size

    bits.refill()
    match bits.pop_symbol(header_table) {
      16 => lengths.grow_by(3 + bits.pop(2), lengths.last() else fail Damaged {})
      17 => lengths.grow_by(3 + bits.pop(3), 0)
      18 => lengths.grow_by(11 + bits.pop(7), 0)
      length => lengths.push(u8(length))
    }
  }

  if lengths.size > total { fail Damaged {} }
  Codes { symbols: Table(lengths[..symbol_count]), distances: Table(lengths[symbol_count..]) }
}

// This and `unpack_block` add a block to `out` from `start` on, and return where it ends.
fn copy_stored(edit bits: Bits, edit out: [u8], start: Size) -> Size fails Damaged {
  at = bits.next_whole_byte()
  size = bits.bytes.le16(at) else fail Damaged {}
  stored = bits.bytes.slice(at + 4, at + 4 + size) else fail Damaged {}
  if bits.bytes.le16(at + 2) != ~size or stored.size > out.size - start { fail Damaged {} }

  out[start..start + stored.size].copy_from(stored)
  (bits.next, bits.buffer, bits.count) = (at + 4 + stored.size, 0, 0)
  start + stored.size
}

fn unpack_block(edit bits: Bits, codes: Codes, edit out: [u8], start: Size) -> Size fails Damaged {
  claim if succeeds { (old bits).position() <= bits.position() }

  var at = start
  loop {
    // Each turn adds a byte or more, so the position can't overflow even among the zeros past the
    // stream's end.
    invariant (old bits).position() <= bits.position() <= (old bits).position() + 56 * (at - start)

    bits.refill()
    symbol = bits.pop_symbol(codes.symbols)
    if symbol == end_of_block { return at }
    if symbol < end_of_block {
      if at >= out.size { fail Damaged {} }
      out[at] = u8(symbol)
      at += 1
    } else {
      length = bits.pop_in_range(zlib.length_ranges, symbol - end_of_block - 1)
      distance = bits.pop_in_range(zlib.distance_ranges, bits.pop_symbol(codes.distances))
      if distance > at or length > out.size - at { fail Damaged {} }
      for to in at..at + length { out[to] = out[to - distance] }
      at += length
    }
  }
}
