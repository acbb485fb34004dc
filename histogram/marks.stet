// Counts eight levels of the histograms at once.
//
// A pixel's marks are a byte, with a bit for each of the eight levels that it reaches. They're
// added up as a circuit would do it: a count is a vector for each of its binary digits, and in each
// lane of those, bit j belongs to level j. So one operation works on 512 counts.

import ./tile { Row, lanes }

pub const level_count = 8

// The binary digits of some counts, from the ones upward.
pub type Digits<n> = [Row; n]

// A pixel's marks, by how far it's above the base. AVX-512 is quickest with a table that fills a
// vector, and narrower vectors with one of sixteen items.
const long_table = marks_by_excess<lanes>()
const short_table = marks_by_excess<16>()

fn marks_by_excess<n>() -> [u8; n] {
  var table = [u8(255); n]
  for excess in 0..level_count { table[excess] = u8((1 << excess) - 1) }
  table
}

// Sets bit j for each pixel that reaches level `base + 1 + j`.
pub inline fn of(pixels: Row, base: u8) -> Row {
  claim same as from_long_table

  if has_avx512() or not has_vectors() { return from_long_table(pixels, base) }
  var marks = [u8(0); lanes]
  for k in 0..lanes {
    marks[k] = short_table[min(pixels[k].saturating_sub(base), level_count)]
  }

  marks
}

inline fn from_long_table(pixels: Row, base: u8) -> Row {
  var marks = [u8(0); lanes]
  for k in 0..lanes {
    marks[k] = long_table[min(pixels[k].saturating_sub(base), level_count)]
  }

  marks
}

// Adds two digits to a third, and returns the carry.
inline fn add_digits(edit sum: Row, a: Row, b: Row = [u8(0); lanes]) -> Row {
  var carry = [u8(0); lanes]
  for k in 0..lanes { carry[k] = (a[k] & b[k]) | (sum[k] & (a[k] ^ b[k])) }
  for k in 0..lanes { sum[k] ^= a[k] ^ b[k] }
  carry
}

// Adds one row of marks to counts that go up to 255.
pub inline fn add_one(edit counts: Digits<8>, take marks: Row) {
  for digit in 0..8 { marks = add_digits(edit counts[digit], marks) }
}

// Adds eight rows, which is quicker since their carries are paired off on the way.
pub inline fn add_eight(edit counts: Digits<8>, take rows: [Row; 8]) {
  for i in 0..4 {
    rows[i] = add_digits(edit counts[0], rows[2 * i], rows[2 * i + 1])
  }

  for i in 0..2 {
    rows[i] = add_digits(edit counts[1], rows[2 * i], rows[2 * i + 1])
  }

  var carry = add_digits(edit counts[2], rows[0], rows[1])
  for digit in 3..8 { carry = add_digits(edit counts[digit], carry) }
}

// Returns each level's counts as ordinary bytes. In each lane, that transposes a square of bits.
pub inline fn by_level(take counts: Digits<8>) -> [Row; level_count] {
  swap_corners<4>(edit counts, 0x0f)
  swap_corners<2>(edit counts, 0x33)
  swap_corners<1>(edit counts, 0x55)
  counts
}

// In each square of 2 * side bits a side, swaps the two quarters that are off the diagonal.
inline fn swap_corners<side>(edit rows: [Row; 8], low: u8) {
  for i in 0..8 {
    if i & side == 0 {
      (a, b) = (rows[i], rows[i | side])
      for k in 0..lanes { rows[i][k] = (a[k] & low) | ((b[k] <<% side) & ~low) }
      for k in 0..lanes { rows[i | side][k] = ((a[k] >> side) & low) | (b[k] & ~low) }
    }
  }
}
