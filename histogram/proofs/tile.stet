// Why a tile is written in the right place, and why `row_sums` has room in its bytes.

part of tile

proof fn one_more_row(
  band: [u8],
  before: [u8],
  first: [u8],
  medians: Tile,
  width: Int,
  x: Int,
  y: Int,
  row: Int,
) {
  spec start = (y + row) * width + x
  spec end = start + min(lanes, width - x)

  require 0 <= x < width,
    y >= 0,
    0 <= row < height,
    band.size == before.size,
    y + row < band.size / width
  require is_written(before, first, medians, width, x, y, row)
  require every i in 0..band.size {
    band[i] == if start <= i < end { medians[row][i - start] } else { before[i] }
  }

  claim is_written(band, first, medians, width, x, y, row + 1)
}

// Read as one long row, a tile is 256 fours. This adds up one lane of the first `fours` of them.
spec fn lane_total(rows: Tile, lane: Int, fours: Int) -> Int {
  opaque

  decreases fours

  if not (0 < fours <= 256 and 0 <= lane < 4) { return 0 }
  lane_total(rows, lane, fours - 1) + rows[(fours - 1) / 16][(fours - 1) % 16 * 4 + lane]
}

spec fn is_small(rows: Tile) -> Bool {
  every i in 0..height {
    every k in 0..lanes { rows[i][k] < 16 }
  }
}

proof fn lane_total_is_bounded(rows: Tile, lane: Int, from: Int, to: Int) {
  require is_small(rows), 0 <= lane < 4, 0 <= from <= to <= 256
  decreases to - from
  claim 0 <= lane_total(rows, lane, to) - lane_total(rows, lane, from) <= 15 * (to - from)

  if from < to { lane_total_is_bounded(rows, lane, from, to - 1) }
}

// What lane k of row i holds, once each four is the sum of `span` of the original ones.
spec fn folded(whole: Tile, span: Int, i: Int, k: Int) -> Int {
  opaque

  four = 16 * i + k / 4
  lane_total(whole, k % 4, (four + 1) * span) - lane_total(whole, k % 4, four * span)
}

spec fn is_folded(whole: Tile, rows: Tile, count: Int, span: Int) -> Bool {
  count <= height and every i in 0..count {
    every k in 0..lanes { rows[i][k] == folded(whole, span, i, k) }
  }
}

spec fn is_halved(both: Row, first: Row, second: Row) -> Bool {
  every k in 0..lanes {
    from = k % 32 / 4 * 8 + k % 4
    both[k]
      == if k < 32 { first[from] +% first[from + 4] } else { second[from] +% second[from + 4] }
  }
}

proof fn starts_unfolded(whole: Tile) { claim is_folded(whole, whole, 16, 1) }

proof fn lanes_fold(whole: Tile, count: Int, span: Int, i: Int, k: Int) {
  spec from = k % 32 / 4 * 8 + k % 4

  require is_small(whole), 0 <= i < count, 0 <= k < lanes
  require (count == 8 and span == 1)
    or (count == 4 and span == 2)
    or (count == 2 and span == 4)
    or (count == 1 and span == 8)

  claim folded(whole, 2 * span, i, k)
    == folded(whole, span, 2 * i + k / 32, from) + folded(whole, span, 2 * i + k / 32, from + 4)
  claim folded(whole, 2 * span, i, k) < 256

  four = 16 * i + k / 4
  lane_total_is_bounded(whole, k % 4, four * (2 * span), (four + 1) * (2 * span))
}

proof fn folds(whole: Tile, before: Tile, rows: Tile, count: Int, span: Int) {
  require (count == 8 and span == 1)
    or (count == 4 and span == 2)
    or (count == 2 and span == 4)
    or (count == 1 and span == 8)
  require is_small(whole), is_folded(whole, before, 2 * count, span)
  require every i in 0..count { is_halved(rows[i], before[2 * i], before[2 * i + 1]) }
  claim is_folded(whole, rows, count, 2 * span)

  prove every i in 0..count {
    every k in 0..lanes { rows[i][k] == folded(whole, 2 * span, i, k) }
  } by {
    lanes_fold(whole, count, span, i, k)
  }
}

spec fn total(rows: Tile, fours: Int) -> Int {
  lane_total(rows, 0, fours)
    + lane_total(rows, 1, fours)
    + lane_total(rows, 2, fours)
    + lane_total(rows, 3, fours)
}

proof fn fours_add_up(whole: Tile, i: Int, fours: Int) {
  require 0 <= i < height, 0 <= fours <= 16
  decreases fours
  claim whole[i][..4 * fours].sum() == total(whole, 16 * i + fours) - total(whole, 16 * i)

  if fours > 0 { fours_add_up(whole, i, fours - 1) }
}

proof fn ends_as_sums(whole: Tile, rows: Tile, i: Int) {
  require is_folded(whole, rows, 1, 16), 0 <= i < height
  claim rows[0][4 * i] + rows[0][4 * i + 1] + rows[0][4 * i + 2] + rows[0][4 * i + 3]
    == whole[i].sum()

  fours_add_up(whole, i, 16)
}
