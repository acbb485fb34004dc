// Medians are found for a tile of pixels at a time. Each of a tile's rows is one vector, with a
// pixel in each lane.

part proofs/tile

import ./model { nearest }

pub const lanes = 64

// A taller tile has a wider spread of medians, and so needs more levels of the histograms. A
// shorter one spends more of its time on starting each level.
pub const height = 16

// How many pixels to the right of a tile the processor is asked to fetch. A tile touches too many
// rows at once for it to see the pattern by itself.
pub const lookahead = 3 * lanes

// A column or a row. A window can reach past a scan's border, but not this far.
pub type Position = Int where -(1 << 57) <= it <= 1 << 57

pub type Row = [u8; lanes]
pub type Tile = [Row; height]

pub inline fn blank() -> Tile { [[u8(0); lanes]; height] }

// Returns the items from `start` onward. Past either end, the nearest one is repeated.
pub inline fn lanes_from<T: Plain>(items: [T], start: Position) -> [T; lanes] {
  require items.size > 0
  claim is_copy(result, items, start)

  if start < 0 or start > items.size - lanes { return lanes_past_ends(items, start) }
  var found = [items[0]; lanes]
  for k in 0..lanes { found[k] = items[start + k] }
  found
}

fn lanes_past_ends<T: Plain>(items: [T], start: Position) -> [T; lanes] {
  require items.size > 0
  claim is_copy(result, items, start)

  var found = [items[0]; lanes]
  copy_past_ends(items, start, edit found)
  found
}

pub simd fn copy_past_ends<T: Plain>(items: [T], start: Position, edit into: [T; lanes]) {
  require items.size > 0
  claim is_copy(into, items, start)

  (from, to) = ((-start).clamp(0, lanes), (items.size - start).clamp(0, lanes))
  (first, last) = (items[0], items[items.size - 1])
  for k in 0..lanes {
    into[k] = if u8(k) < u8(from) { first } else { last }
  }

  if from < to { into[from..to].copy_from(items[start + from..start + to]) }
}

inline spec fn is_copy<T: Exact>(found: [T], items: [T], start: Int) -> Bool {
  every k in 0..found.size { identical(found[k], items[nearest(start + k, items.size)]) }
}

// Writes a tile to a band whose rows are `width` long, with its top left corner at (x, y). What
// falls outside the band is left out.
pub inline fn write(medians: Tile, edit band: [u8], width: Size, x: Size, y: Size) {
  require x < width
  claim is_written(band, old band, medians, width, x, y, height)

  for row in 0..min(height, band.size / width - y) {
    spec before = band
    edit rest = band.chunk(y + row, width)[x..]
    if rest.size >= lanes {
      for k in 0..lanes { rest[k] = medians[row][k] }
      rest.prefetch(lookahead)
    } else {
      rest.copy_from(medians[row][..rest.size])
    }

    proof one_more_row(band, before, old band, medians, width, x, y, row)
  }
}

// The first `width` lanes of a tile as one list, a lane at a time.
pub spec fn listed(tile: Tile, width: Int) -> List<u8> {
  opaque

  require 0 <= width <= lanes
  claim result.size == height * width
  claim every i in 0..result.size { result[i] == tile[i % height][i / height] }

  range_list(0, height * width).map(i => tile[i % height][i / height])
}

// The pixel at (x, y) of a band.
pub spec fn at(band: [u8], width: Int, x: Int, y: Int) -> u8? {
  opaque

  band.get(y * width + x)
}

// The first `rows` rows of a tile are in the band, and its other pixels are as they were.
pub spec fn is_written(
  band: [u8],
  before: [u8],
  medians: Tile,
  width: Int,
  x: Int,
  y: Int,
  rows: Int,
) -> Bool {
  width > 0 and rows <= height and every v in 0..band.size / width {
    every u in 0..width {
      at(band, width, u, v)
        == if x <= u < x + lanes and y <= v < y + rows {
          some(medians[v - y][u - x])
        } else {
          at(before, width, u, v)
        }
    }
  }
}

// Adds 1 to each lane whose value is at least `least`. Counts wrap, so if what entered less what
// left is negative, it's held modulo 256 until the caller adds enough to bring it back in range.
pub inline fn count_in(edit counts: Row, values: Row, least: u8) {
  claim every k in 0..lanes {
    counts[k] == ((old counts)[k] + Int(values[k] >= least)).floor_mod(256)
  }

  for k in 0..lanes {
    counts[k] = if values[k] >= least { counts[k] +% 1 } else { counts[k] }
  }
}

pub inline fn count_out(edit counts: Row, values: Row, least: u8) {
  claim every k in 0..lanes {
    counts[k] == ((old counts)[k] - Int(values[k] >= least)).floor_mod(256)
  }

  for k in 0..lanes {
    counts[k] = if values[k] >= least { counts[k] -% 1 } else { counts[k] }
  }
}

// Adds up the first `width` lanes.
pub inline fn sum(counts: Row, width: Size) -> Int {
  claim if width <= lanes { result == counts[..width].sum() }

  var kept = [u8(0); lanes], total = 0
  for k in 0..lanes {
    kept[k] = if k < width { counts[k] } else { 0 }
  }

  for k in 0..lanes {
    invariant total == counts[..min(k, width)].sum()

    total += kept[k]
  }

  total
}

// Moves each item along by a distance, and fills the lanes that it leaves.
pub inline fn moved_right<T: Plain, n>(items: [T; n], distance: Size, fill: T) -> [T; n] {
  claim every k in 0..n {
    identical(result[k], if k >= distance { items[k - distance] } else { fill })
  }

  var moved = [fill; n]
  for k in 0..n {
    moved[k] = if k >= distance { items[k - distance] } else { fill }
  }

  moved
}

// Adds up each row. Sixteen lanes are added in a byte, so each has to be less than 16.
pub inline fn row_sums(take rows: Tile) -> [i32; height] {
  proved require every i in 0..height {
    every k in 0..lanes { rows[i][k] < 16 }
  }

  claim every i in 0..height { result[i] == rows[i].sum() }

  spec whole = rows
  proof starts_unfolded(whole)
  halve<8>(edit rows)
  spec eighths = rows
  proof folds(whole, whole, eighths, 8, 1)
  halve<4>(edit rows)
  spec quarters = rows
  proof folds(whole, eighths, quarters, 4, 2)
  halve<2>(edit rows)
  spec halves = rows
  proof folds(whole, quarters, halves, 2, 4)
  halve<1>(edit rows)
  proof folds(whole, halves, rows, 1, 8)
  all = rows[0]
  prove every i in 0..height {
    all[4 * i] + all[4 * i + 1] + all[4 * i + 2] + all[4 * i + 3] == whole[i].sum()
  } by {
    ends_as_sums(whole, rows, i)
  }

  var sums = [i32(0); height]
  for i in 0..height {
    sums[i] = i32(all[4 * i]) + i32(all[4 * i + 1]) + i32(all[4 * i + 2]) + i32(all[4 * i + 3])
  }

  sums
}

// Fits the first 2 * n rows into n.
inline fn halve<n>(edit rows: Tile) {
  claim every i in 0..n { is_halved(rows[i], (old rows)[2 * i], (old rows)[2 * i + 1]) }

  for i in 0..n { rows[i] = halved(rows[2 * i], rows[2 * i + 1]) }
}

// Fits two vectors into one, by adding each four lanes to the next four.
inline fn halved(first: Row, second: Row) -> Row {
  claim is_halved(result, first, second)

  var both = [u8(0); 2 * lanes], even = [u8(0); lanes], odd = [u8(0); lanes]
  for k in 0..lanes { both[k] = first[k] }
  for k in 0..lanes { both[lanes + k] = second[k] }
  for k in 0..lanes { even[k] = both[k / 4 * 8 + k % 4] }
  for k in 0..lanes { odd[k] = both[k / 4 * 8 + k % 4 + 4] }
  for k in 0..lanes { even[k] +%= odd[k] }
  even
}
