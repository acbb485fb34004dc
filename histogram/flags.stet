// Counts eight levels of the histograms at once.
//
// A pixel's flags are a byte, with a bit for each of the eight levels that it reaches. They're
// added up as a circuit would do it: a count is a vector for each of its binary digits, and in each
// lane of those, bit j belongs to level j. So one operation works on 512 counts.

part proofs/flags

import ./tile { Row, lanes }

pub const level_count = 8

// The binary digits of some counts, from the ones upward.
pub type Digits<n> = [Row; n]

pub spec fn bit(byte: u8, j: Int) -> Int {
  opaque

  claim 0 <= result <= 1

  if 0 <= j < 8 { (byte >> j) & 1 } else { 0 }
}

// Level j's count in lane k.
pub spec fn count_of(counts: Digits<8>, k: Int, j: Int) -> Int {
  require 0 <= k < lanes

  bit(counts[0][k], j)
    + 2 * bit(counts[1][k], j)
    + 4 * bit(counts[2][k], j)
    + 8 * bit(counts[3][k], j)
    + 16 * bit(counts[4][k], j)
    + 32 * bit(counts[5][k], j)
    + 64 * bit(counts[6][k], j)
    + 128 * bit(counts[7][k], j)
}

// A pixel's flags, by how far it's above the base. AVX-512 is quickest with a table that fills a
// vector, and narrower vectors with one of sixteen items.
const long_table = flags_by_excess<lanes>()
const short_table = flags_by_excess<16>()

fn flags_by_excess<n>() -> [u8; n] {
  var table = [u8(255); n]
  for excess in 0..level_count { table[excess] = u8((1 << excess) - 1) }
  table
}

// Sets bit j for each pixel that reaches level `base + 1 + j`.
pub inline fn of(pixels: Row, base: u8) -> Row {
  claim same as from_long_table
  claim every k in 0..lanes { is_flagged(result[k], pixels[k], base) }

  if has_avx512() or not has_vectors() { return from_long_table(pixels, base) }
  var flags = [u8(0); lanes]
  for k in 0..lanes {
    flags[k] = short_table[min(pixels[k].saturating_sub(base), level_count)]
  }

  flags
}

pub spec fn is_flagged(flags: u8, pixel: u8, base: u8) -> Bool {
  every j in 0..level_count {
    bit(flags, j) == if pixel >= base + 1 + j { 1 } else { 0 }
  }
}

inline fn from_long_table(pixels: Row, base: u8) -> Row {
  claim every k in 0..lanes { is_flagged(result[k], pixels[k], base) }

  var flags = [u8(0); lanes]
  for k in 0..lanes {
    flags[k] = long_table[min(pixels[k].saturating_sub(base), level_count)]
  }

  flags
}

// Adds two digits to a third, and returns the carry.
inline fn add_digits(edit sum: Row, a: Row, b: Row = [u8(0); lanes]) -> Row {
  claim every k in 0..lanes { adds_up((old sum)[k], a[k], b[k], sum[k], result[k]) } by {
    full_adder((old sum)[k], a[k], b[k])
  }

  var carry = [u8(0); lanes]
  for k in 0..lanes { carry[k] = (a[k] & b[k]) | (sum[k] & (a[k] ^ b[k])) }
  for k in 0..lanes { sum[k] ^= a[k] ^ b[k] }
  carry
}

// Adds one row of flags to counts that go up to 255.
pub inline fn add_one(edit counts: Digits<8>, take flags: Row) {
  claim every k in 0..lanes {
    every j in 0..level_count {
      count_of(counts, k, j) == (count_of(old counts, k, j) + bit(flags[k], j)) % 256
    }
  }

  carry_from<0>(edit counts, flags)
}

// Adds eight rows, which is quicker since their carries are paired off on the way.
pub inline fn add_eight(edit counts: Digits<8>, take rows: [Row; 8]) {
  claim every k in 0..lanes {
    every j in 0..level_count {
      count_of(counts, k, j) == (count_of(old counts, k, j) + flagged(rows, 8, k, j)) % 256
    }
  }

  add_pairs<4>(edit counts[0], edit rows)
  add_pairs<2>(edit counts[1], edit rows)
  add_pairs<1>(edit counts[2], edit rows)
  carry_from<3>(edit counts, rows[0])
}

// The number of the first n rows that have bit j set in lane k.
pub spec fn flagged(rows: [Row; 8], n: Int, k: Int, j: Int) -> Int {
  require 0 <= k < lanes, n <= 8
  claim 0 <= result <= max(n, 0)

  if n <= 0 { 0 } else { flagged(rows, n - 1, k, j) + bit(rows[n - 1][k], j) }
}

// Adds the first n pairs of rows to a digit, and leaves their carries in the first n rows.
inline fn add_pairs<n>(edit sum: Row, edit rows: [Row; 8]) {
  claim every k in 0..lanes {
    every j in 0..level_count {
      bit(sum[k], j) + 2 * flagged(rows, n, k, j)
        == bit((old sum)[k], j) + flagged(old rows, 2 * n, k, j)
    }
  }

  for i in 0..n {
    invariant every k in 0..lanes {
      every j in 0..level_count {
        bit(sum[k], j) + 2 * flagged(rows, i, k, j)
          == bit((old sum)[k], j) + flagged(old rows, 2 * i, k, j)
      }
    }

    rows[i] = add_digits(edit sum, rows[2 * i], rows[2 * i + 1])
  }
}

// Adds a row of carries to one digit, and on through those above it.
inline fn carry_from<first>(edit counts: Digits<8>, take carry: Row) {
  claim every k in 0..lanes {
    every j in 0..level_count {
      count_of(counts, k, j) == (count_of(old counts, k, j) + (bit(carry[k], j) << first)) % 256
    }
  }

  spec added = carry
  for digit in first..8 {
    // Nothing is lost: what isn't in the count yet is in the carry.
    invariant every k in 0..lanes {
      every j in 0..level_count {
        count_of(counts, k, j) + (bit(carry[k], j) << digit)
          == count_of(old counts, k, j) + (bit(added[k], j) << first)
      }
    }

    spec (before, carried) = (counts, carry)
    carry = add_digits(edit counts[digit], carry)
    prove every k in 0..lanes {
      every j in 0..level_count {
        count_of(counts, k, j) + (bit(carry[k], j) << (digit + 1))
          == count_of(before, k, j) + (bit(carried[k], j) << digit)
      }
    } by {
      carry_moves_up(before, counts, carried, carry, digit, k, j)
    }
  }
}

// Returns each level's counts as ordinary bytes. In each lane, that transposes a square of bits.
pub inline fn by_level(take counts: Digits<8>) -> [Row; level_count] {
  claim every k in 0..lanes {
    every j in 0..level_count { result[j][k] == count_of(counts, k, j) }
  }

  spec digits = counts
  swap_corners<4>(edit counts, 0x0f)
  spec first = counts
  swap_corners<2>(edit counts, 0x33)
  spec second = counts
  swap_corners<1>(edit counts, 0x55)
  prove every k in 0..lanes {
    every j in 0..level_count { counts[j][k] == count_of(digits, k, j) }
  } by {
    transposes(digits, first, second, counts, k, j)
  }

  counts
}

// In each square of 2 * side bits a side, swaps the two quarters that are off the diagonal.
inline fn swap_corners<side>(edit rows: [Row; 8], low: u8) {
  claim every i in 0..8 {
    every k in 0..lanes {
      rows[i][k] == swapped((old rows)[i][k], (old rows)[i ^ side][k], i, side, low)
    }
  }

  for i in 0..8 {
    invariant every row in 0..8 {
      every k in 0..lanes {
        rows[row][k]
          == if row & ~side < i {
            swapped((old rows)[row][k], (old rows)[row ^ side][k], row, side, low)
          } else {
            (old rows)[row][k]
          }
      }
    }

    if i & side == 0 {
      spec before = rows
      (a, b) = (rows[i], rows[i | side])
      prove i | side == i + side
        and i ^ side == i + side
        and (i + side) ^ side == i
        and (i + side) & side != 0

      prove every row in 0..8 { (row & ~side == i) == (row == i or row == i + side) }

      prove a == (old rows)[i] and b == (old rows)[i + side]
      for k in 0..lanes { rows[i][k] = (a[k] & low) | ((b[k] <<% side) & ~low) }
      for k in 0..lanes { rows[i | side][k] = ((a[k] >> side) & low) | (b[k] & ~low) }
      prove every row in 0..8 { row == i or row == i + side or rows[row] == before[row] }
      prove every k in 0..lanes { rows[i][k] == swapped(a[k], b[k], i, side, low) }
      prove every k in 0..lanes {
        rows[i + side][k] == swapped(b[k], a[k], i + side, side, low)
      }
    }
  }
}
