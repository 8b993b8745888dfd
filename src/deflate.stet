// Compresses rows of RGB pixels into a zlib stream, for speed more than size. The only match that
// it looks for is a pixel that repeats the one before it, which needs no hash table.
import cursor/low_bits
import ./zlib { CodeBits, end_of_block, longest_match, max_code_bits }

const match_distance = 3
const shortest_match = 8  // One 64-bit comparison finds it.
const block_size = 1 << 17
const symbol_count = end_of_block + 1 + zlib.length_symbols

// A token below 256 is a byte, and any other is 256 plus the length of a match.
const token_count = 256 + longest_match + 1
type Token = u16 where it < token_count

pub fn compress(bytes: [u8]) -> List<u8> {
  var out = low_bits.Writer.append_to([0x78, 0x01])
  var tokens = List.filled(min(bytes.size, block_size), Token(0))
  for start in 0..=bytes.size by block_size {
    block = bytes[start..min(start + block_size, bytes.size)]
    count = find_tokens(block, edit tokens)
    out.put(Int(block.size < block_size), 1)  // The last block is the short one, and may be empty.
    write_block(tokens[..count], edit out)
  }

  var stream = out.finish()
  stream.put_be32(zlib.adler32(bytes))
  stream
}

// Fills in the block's tokens, and returns how many there are.
fn find_tokens(block: [u8], edit tokens: [Token]) -> Size {
  require tokens.size >= block.size

  var at: Size = 0, count: Size = 0
  while at < block.size {
    if difference_at(block, at) == 0 {
      length = match_length(block, at)
      tokens[count] = u16(256 + length)
      at += length
    } else {
      tokens[count] = block[at]
      at += 1
    }

    count += 1
  }

  count
}

// Compares 8 bytes with those a pixel earlier. A byte of the result is 0 where they're equal. Too
// near an end of the block, they all count as different.
inline fn difference_at(block: [u8], at: Size) -> u64 {
  if at < match_distance or at + shortest_match > block.size { return u64.max_value() }
  block.load_le64(at) ^ block.load_le64(at - match_distance)
}

inline fn match_length(block: [u8], at: Size) -> Int {
  var length = shortest_match
  while length < longest_match {
    difference = difference_at(block, at + length)
    length += difference.trailing_zeros() / 8
    if difference != 0 { break }
  }

  min(length, longest_match)
}

// A token's symbol, and the number that follows the symbol's code.
data Spelling { symbol: Size, extra: Int = 0, extra_bits: Int = 0 }

const spellings = List.filled_by(token_count, spell)

fn spell(token: Int) -> Spelling {
  length = token - 256
  index = zlib.length_ranges.find_last_where(range => range.base <= length)
    else return Spelling { symbol: min(token, end_of_block) }

  // The one code for a distance is a single 0 bit, which goes at the end of the extra bits.
  range = zlib.length_ranges[index]
  Spelling {
    symbol: end_of_block + 1 + index,
    extra: length - range.base,
    extra_bits: range.extra_bits + 1,
  }
}

data Code { bits: u32, width: u8 where it <= 32 }

fn write_block(tokens: [Token], edit out: low_bits.Writer) {
  var token_uses = [0; token_count], symbol_uses = [0; symbol_count]
  for token in tokens { token_uses[token] += 1 }
  for token, uses_of_token in token_uses { symbol_uses[spellings[token].symbol] += uses_of_token }
  symbol_uses[end_of_block] = 1

  lengths = code_lengths(symbol_uses)
  codes = zlib.codes_for(lengths) else panic("a Huffman code has room for its symbols")
  write_header(lengths, edit out)

  var token_codes = [Code { bits: 0, width: 0 }; token_count]
  for token, spelling in spellings {
    length = lengths[spelling.symbol]
    bits = Int(codes[spelling.symbol]) + (spelling.extra << length)
    token_codes[token] = Code { bits: u32(bits), width: u8(spelling.extra_bits + length) }
  }

  for token in tokens { out.put(token_codes[token].bits, token_codes[token].width) }
  out.put(codes[end_of_block], lengths[end_of_block])
}

// Writes each code length as four plain bits, which costs about 150 bytes in a block.
fn write_header(lengths: [CodeBits], edit out: low_bits.Writer) {
  distance_lengths: [CodeBits] = [0, 0, 1]  // The third symbol is a distance of 3.
  out.put(2, 2)                             // The block has codes of its own.
  out.put(lengths.size - 257, 5)
  out.put(distance_lengths.size - 1, 5)
  out.put(zlib.header_order.size - 4, 4)
  for symbol in zlib.header_order {
    out.put(if symbol <= max_code_bits { 4 } else { 0 }, 3)
  }

  for length in lengths + distance_lengths { out.put(length.reverse_bits() >> 4, 4) }
}

// Returns the lengths of a Huffman code. If one is too long, the counts are evened out until none
// is.
fn code_lengths(counts: [Int]) -> List<CodeBits> {
  var weights = copy counts
  loop {
    depths = tree_depths(weights)
    if depths.all(depth => depth <= max_code_bits) { return depths.map(depth => CodeBits(depth)) }
    for edit weight in weights { weight = weight.ceil_div(2) }
  }
}

// Returns each symbol's depth in a Huffman tree, or 0 if it has no weight.
fn tree_depths(weights: [Int]) -> List<Int> {
  var leaves = List.filled_by(weights.size, symbol => symbol).filter(symbol => weights[symbol] > 0)
  leaves.sort_by_int(symbol => weights[symbol])

  // The leaves come first, and then the branches as they're made. Each part is in order of weight,
  // so the lightest node that has no parent yet is at the front of one or the other.
  var nodes = leaves.map(symbol => weights[symbol]), parents = List.filled(2 * leaves.size - 1, 0)
  var next_leaf = 0, next_branch = leaves.size
  while nodes.size < parents.size {
    var total = 0
    for _ in 0..2 {
      takes_leaf = next_leaf < leaves.size
        and (next_branch == nodes.size or nodes[next_leaf] <= nodes[next_branch])
      child = if takes_leaf { next_leaf } else { next_branch }
      if takes_leaf { next_leaf += 1 } else { next_branch += 1 }
      parents[child] = nodes.size
      total += nodes[child]
    }

    nodes.push(total)
  }

  var node_depths = List.filled(nodes.size, 0), depths = List.filled(weights.size, 0)
  for node in reverse 0..nodes.size - 1 { node_depths[node] = node_depths[parents[node]] + 1 }

  // A symbol that's alone still takes a bit.
  for leaf, symbol in leaves { depths[symbol] = max(node_depths[leaf], 1) }
  depths
}
