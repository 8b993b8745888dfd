import random
import ./inflate

fn reads_back(bytes: [u8]) -> Bool { inflate.decompress(compress(bytes), bytes.size) == bytes }

test "runs of pixels read back" (runs: List<([u8; 3], u8)>) {
  expect reads_back(runs.flat_map(((pixel, size)) => List.filled_by(size, at => pixel[at % 3])))
}

test "a match of every length reads back" {
  for size in 0..600 {
    expect reads_back(List.filled_by(size + 9, at => u8(if at < size { 7 } else { at % 9 })))
  }
}

test "noise reads back, at the edges of a block" {
  var rng = random.new(1)
  expect reads_back(
    List.filled_by(each(0, 1, block_size - 1, block_size, block_size + 1), _ => u8(rng.below(256)))
  )
}

test "a flat color takes almost nothing" {
  expect compress(List.filled_by(90_000, at => u8(at % 3))).size < 300
}

test "counts that would make a deep tree still get short codes that fill the space" {
  counts = List.filled_by(30, index => 1 << index)
  expect tree_depths(counts).max() == 29
  expect code_lengths(counts).sum(length => 1 << (15 - length)) == 1 << 15
}

test "common symbols get short codes" { expect code_lengths([5, 0, 1, 9, 1]) == [2, 0, 3, 1, 3] }
