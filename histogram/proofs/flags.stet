// Why the circuit adds, one bit of one lane at a time.

part of flags

spec fn adds_up(a: u8, b: u8, c: u8, sum: u8, carry: u8) -> Bool {
  every j in 0..level_count {
    bit(sum, j) + 2 * bit(carry, j) == bit(a, j) + bit(b, j) + bit(c, j)
  }
}

proof fn full_adder(sum: u8, a: u8, b: u8) {
  claim adds_up(sum, a, b, sum ^ (a ^ b), (a & b) | (sum & (a ^ b)))
}

proof fn carry_moves_up(
  before: Digits<8>,
  counts: Digits<8>,
  carried: Row,
  carry: Row,
  digit: Int,
  k: Int,
  j: Int,
) {
  require 0 <= digit < 8, 0 <= k < lanes, 0 <= j < level_count
  require every other in 0..8 { other == digit or counts[other] == before[other] }
  require adds_up(before[digit][k], carried[k], 0, counts[digit][k], carry[k])
  claim count_of(counts, k, j) + (bit(carry[k], j) << (digit + 1))
    == count_of(before, k, j) + (bit(carried[k], j) << digit)
}

// What `swap_corners` leaves in row i, from that row's byte and its partner's.
spec fn swapped(own: u8, other: u8, i: Int, side: Int, low: u8) -> u8 {
  require 0 <= i < 8, 0 < side < 8

  if i & side == 0 {
    (own & low) | ((other <<% side) & ~low)
  } else {
    ((other >> side) & low) | (own & ~low)
  }
}

spec fn is_swapped(rows: [Row; 8], before: [Row; 8], k: Int, side: Int, low: u8) -> Bool {
  require 0 <= k < lanes, 0 < side < 8

  every i in 0..8 {
    rows[i][k] == swapped(before[i][k], before[i ^ side][k], i, side, low)
  }
}

proof fn transposes(
  digits: Digits<8>,
  first: [Row; 8],
  second: [Row; 8],
  third: [Row; 8],
  k: Int,
  j: Int,
) {
  require 0 <= k < lanes, 0 <= j < level_count
  require is_swapped(first, digits, k, 4, 0x0f),
    is_swapped(second, first, k, 2, 0x33),
    is_swapped(third, second, k, 1, 0x55)
  claim third[j][k] == count_of(digits, k, j)

  byte_from_bits(third[j][k])
  prove every d in 0..8 { bit(third[j][k], d) == bit(digits[d][k], j) } by {
    (j1, d1) = if (j ^ d) & 1 == 0 { (j, d) } else { (j ^ 1, d ^ 1) }
    (j2, d2) = if (j1 ^ d1) & 2 == 0 { (j1, d1) } else { (j1 ^ 2, d1 ^ 2) }
    (j3, d3) = if (j2 ^ d2) & 4 == 0 { (j2, d2) } else { (j2 ^ 4, d2 ^ 4) }
    prove j3 == d and d3 == j
    bit_moves(second[j][k], second[j ^ 1][k], j, d, 1, 0x55)
    bit_moves(first[j1][k], first[j1 ^ 2][k], j1, d1, 2, 0x33)
    bit_moves(digits[j2][k], digits[j2 ^ 4][k], j2, d2, 4, 0x0f)
  }
}

proof fn bit_moves(own: u8, other: u8, i: Int, j: Int, side: Int, low: u8) {
  require 0 <= i < 8, 0 <= j < 8
  require (side == 1 and low == 0x55) or (side == 2 and low == 0x33) or (side == 4 and low == 0x0f)
  claim bit(swapped(own, other, i, side, low), j)
    == if (i ^ j) & side == 0 { bit(own, j) } else { bit(other, j ^ side) } by bits
}

proof fn byte_from_bits(byte: u8) {
  claim byte
    == bit(byte, 0)
      + 2 * bit(byte, 1)
      + 4 * bit(byte, 2)
      + 8 * bit(byte, 3)
      + 16 * bit(byte, 4)
      + 32 * bit(byte, 5)
      + 64 * bit(byte, 6)
      + 128 * bit(byte, 7) by bits
}
