// Slides a window across a tile, for one level of the histograms.
//
// At each step to the right, the window's count gains the column that enters and loses the one that
// leaves. A running sum of those steps gives the count at every pixel of a row. One row further
// down, each of the two columns has gained a pixel and lost one, so a step differs only by the four
// pixels at the window's corners. Their running sum fits in bytes, whatever the radius is.
//
// A running sum across lanes is the costly part, so it's taken over pairs of steps, and for two
// rows at once. That's why the pixels are woven together, and the medians have to be unwoven.

part proofs/slide

import ./columns { Counts }
import ./model
import ./scan { Radius, Scan, window_area, window_side }
import ./tile { Position, Row, Tile, lanes }

// A step's corners add up to between -2 and 2, so the sum of a 64th might not fit in a byte.
pub const width = lanes - 1

// A row's even columns are in its first `half` lanes, and its odd ones are in the rest.
pub const half = lanes / 2

// The lane of a tile's last column, which is an even one.
pub const last_lane = (width - 1) / 2

// Signed bytes are slow to widen, so each row's sums are raised by this much.
const bias = 128

// How much that adds to a gain by a tile's last row.
pub const total_bias = bias * tile.height

// For each row, a window's median reaches the level if its count grows by more than this.
pub type Shortfalls = [Shortfall; tile.height]

// It's half of the window less the count, so it fits where the largest counts themselves don't.
type Shortfall = i32

claim every radius: Radius {
  window_area(radius) / 2 + total_bias <= Shortfall.max_value()
}

// A signed integer for how much a window's count has grown since the tile's left edge. Its
// arithmetic wraps, because an overflow test on each lane would cost more than the filter does. So
// choose the type by `largest_gain`.
pub trait Gain: Plain + Equal {
  const limit: Int

  wrap(n: Int) -> Self
    claim if fits(n, Self.limit) { result.value() == n }

  nearest(n: i32) -> Self
    claim result.value() == max(min(n, Self.limit), -Self.limit - 1)

  value(self) -> i32
    claim fits(result, Self.limit)
    claim Self.limit == i16.max_value() or Self.limit == i32.max_value()

  plus(self, other: Self) -> Self
    claim if fits(@value() + other.value(), Self.limit) {
      result.value() == @value() + other.value()
    }

  minus(self, other: Self) -> Self
    claim if fits(@value() - other.value(), Self.limit) {
      result.value() == @value() - other.value()
    }

  exceeds(self, other: Self) -> Bool
    claim result == (@value() > other.value())
}

inline spec fn fits(n: Int, limit: Int) -> Bool { -limit - 1 <= n <= limit }

pub i16 is Gain {
  limit = i16.max_value()

  inline fn wrap(n: Int) -> i16 { i16.wrap(n) }
  inline fn nearest(n: i32) -> i16 { i16(n.clamp(i16.min_value(), i16.max_value())) }
  inline fn value(self) -> i32 { self }
  inline fn plus(self, other: i16) -> i16 { self +% other }
  inline fn minus(self, other: i16) -> i16 { self -% other }
  inline fn exceeds(self, other: i16) -> Bool { self > other }
}

pub i32 is Gain {
  limit = i32.max_value()

  inline fn wrap(n: Int) -> i32 { i32.wrap(n) }
  inline fn nearest(n: i32) -> i32 { n }
  inline fn value(self) -> i32 { self }
  inline fn plus(self, other: i32) -> i32 { self +% other }
  inline fn minus(self, other: i32) -> i32 { self -% other }
  inline fn exceeds(self, other: i32) -> Bool { self > other }
}

// The gain at each pixel of a row, with the even columns' first and then the odd ones'.
pub type Gains<G: Gain> = [G; lanes]

// The column whose gain is in lane k.
pub inline spec fn column_in(k: Int) -> Int {
  if k < half { 2 * k } else { 2 * (k - half) + 1 }
}

// At most, each step adds a full column and takes away an empty one.
pub fn largest_gain(radius: Radius) -> Int { width * window_side(radius) + total_bias }

// For each of a tile's pixels, the four that change its step from that of the pixel above.
pub type Corners { top_left: Tile, top_right: Tile, bottom_left: Tile, bottom_right: Tile }

pub inline fn Corners.new() -> Corners {
  blank = tile.blank()
  Corners { top_left: blank, top_right: blank, bottom_left: blank, bottom_right: blank }
}

// Reads the corners of the tile at (x, y).
pub inline fn Corners.load(edit self, scan: Scan, radius: Radius, x: Size, y: Size) {
  claim @are_at(scan, radius, x, y)

  load_woven(scan, x - radius - 1, y - radius - 1, edit @top_left)
  load_woven(scan, x + radius, y - radius - 1, edit @top_right)
  load_woven(scan, x - radius - 1, y + radius, edit @bottom_left)
  load_woven(scan, x + radius, y + radius, edit @bottom_right)
}

// Each two rows become a vector of their even columns and one of their odd columns. In both, the
// upper row's pixels take turns with the lower row's.
simd fn load_woven(scan: Scan, x: Position, y: Position, edit woven: Tile) {
  claim is_woven(woven, scan, x, y, tile.height)

  scan.copy_block(x, y, edit woven)
  for i in 0..tile.height by 2 {
    spec before = woven
    var even = [u8(0); lanes], odd = [u8(0); lanes]
    for k in 0..lanes {
      even[k] = if k % 2 == 0 { woven[i][k] } else { woven[i + 1][k - 1] }
    }

    for k in 0..lanes {
      odd[k] = if k % 2 == 0 { woven[i][k + 1] } else { woven[i + 1][k] }
    }

    (woven[i], woven[i + 1]) = (even, odd)
    proof weaves_two_rows(woven, before, scan, x, y, i)
  }
}

// `across` leaves each row with its even columns first, and then its odd ones.
pub inline fn unweave(edit medians: Tile) {
  claim every i in 0..tile.height {
    every k in 0..lanes { medians[i][k] == (old medians)[i][k / 2 + k % 2 * half] }
  }

  for i in 0..tile.height {
    var row = [u8(0); lanes]
    for k in 0..lanes { row[k] = medians[i][k / 2 + k % 2 * half] }
    medians[i] = row
  }
}

// Raises each pixel whose median is at least `grey`, and returns their number. The gains start as
// those of the row above the tile, and end as those of its last row. The shortfalls start as those
// of the windows just left of it, and end as those of its last column.
pub inline fn across<G: Gain>(
  corners: Corners,
  grey: u8,
  edit edge_gains: Gains<G>,
  edit shortfalls: Shortfalls,
  edit medians: Tile,
) -> Int {
  spec start = Start.of<G>(corners, grey, old edge_gains, old shortfalls, old medians)

  // Nothing overflows, even with the bias.
  proved require start.has_room(G.limit)
  claim every k in 0..width { edge_gains[k].value() == start.gain(tile.height, k) }
  claim every i in 0..tile.height {
    model.wraps_to((old shortfalls)[i] - start.gain(i + 1, last_lane), shortfalls[i])
  }

  claim start.has_raised(medians, tile.height)
  claim result == range_list(0, width).sum(k => start.reached(tile.height, k))

  var gains = copy edge_gains, reached = [u8(0); lanes]
  var limits = [G.wrap(0); tile.height], last_gains = [G.wrap(0); tile.height]
  for i in 0..tile.height { shortfalls[i] +%= i32(bias * (i + 1)) }
  for i in 0..tile.height { limits[i] = G.nearest(shortfalls[i]) }

  prove every i in 0..tile.height {
    limits[i].value() == max(min(shortfalls[i], G.limit), -G.limit - 1)
  }

  proof slide_starts<G>(start, gains, last_gains, reached)
  for upper in 0..tile.height by 2 {
    (even, odd) = corners.running_sums(upper, grey)
    for j in 0..2 {
      invariant start.has_slid<G>(upper + j, gains, last_gains, reached, medians)

      spec before = (gains, last_gains, reached, medians)
      i = upper + j
      add_sums<G>(edit gains, even, odd, j)
      proof gains_move_down<G>(
        start, upper, j, even, odd, gains, before.0, before.1, before.2, before.3,
      )
      raise<G>(edit medians[i], edit reached, gains, limits[i], grey)
      last_gains[i] = last_gain(gains)
    }
  }

  for i in 0..tile.height { shortfalls[i] -%= last_gains[i].value() }
  for k in 0..lanes { edge_gains[k] = gains[k].minus(G.wrap(total_bias)) }
  tile.sum(reached, width)
}

// Adds the running sums of a pair's row j to the gains of the row above it.
inline fn add_sums<G: Gain>(edit gains: Gains<G>, even: Row, odd: Row, j: Size) {
  require j < 2
  claim are_added<G>(gains, old gains, even, odd, j)

  for k in 0..half { gains[k] = gains[k].plus(G.wrap(even[2 * k + j])) }
  for k in 0..half {
    gains[half + k] = gains[half + k].plus(G.wrap(odd[2 * k + j]))
  }
}

// Raises and counts each pixel of a row whose gain is over the limit.
inline fn raise<G: Gain>(
  edit medians: Row,
  edit reached: Row,
  gains: Gains<G>,
  limit: G,
  grey: u8,
) {
  claim are_raised<G>(medians, old medians, reached, old reached, gains, limit, grey)

  for k in 0..lanes {
    medians[k] = if gains[k].exceeds(limit) { max(medians[k], grey) } else { medians[k] }
    reached[k] = if gains[k].exceeds(limit) { reached[k] +% 1 } else { reached[k] }
  }
}

// The gain in a tile's last column.
pub inline fn last_gain<G: Gain>(gains: Gains<G>) -> G { gains[last_lane] }

// Returns a row's gains, from the columns that enter and leave at each step.
pub inline fn gains_from<G: Gain>(entering: Counts, leaving: Counts) -> Gains<G> {
  proved require every k in 0..lanes { lanes * max(entering[k], leaving[k]) <= G.limit }
  claim every k in 0..lanes {
    result[k].value() == net(entering, leaving, column_in(k) + 1)
  }

  var steps = [G.wrap(0); lanes], sums = [G.wrap(0); half], gains = [G.wrap(0); lanes]
  for k in 0..lanes { steps[k] = G.wrap(entering[k]).minus(G.wrap(leaving[k])) }
  prove every k in 0..lanes {
    steps[k].value() == net(entering, leaving, k + 1) - net(entering, leaving, k)
  }

  prove every from in 0..lanes + 1 {
    every to in from..lanes + 1 {
      -G.limit <= net(entering, leaving, to) - net(entering, leaving, from) <= G.limit
    }
  } by {
    net_is_bounded(entering, leaving, G.limit / lanes, from, to)
  }

  for k in 0..half { sums[k] = steps[2 * k].plus(steps[2 * k + 1]) }
  for power in 0..5 {
    invariant every k in 0..half {
      sums[k].value()
        == net(entering, leaving, 2 * k + 2)
          - net(entering, leaving, max(2 * k + 2 - (2 << power), 0))
    }

    earlier = tile.moved_right(sums, 1 << power, G.wrap(0))
    for k in 0..half { sums[k] = sums[k].plus(earlier[k]) }
  }

  prove every k in 0..half { sums[k].value() == net(entering, leaving, 2 * k + 2) }

  for k in 0..half { gains[k] = sums[k].minus(steps[2 * k + 1]) }
  for k in 0..half { gains[half + k] = sums[k] }
  gains
}

// Returns the running sums of the corners in two rows, woven as the pixels are, and biased.
inline fn Corners.running_sums(self, upper: Size, grey: u8) -> (Row, Row) {
  require upper + 1 < tile.height
  proved require upper % 2 == 0
  claim @are_sums(grey, upper, result.0, result.1)

  var odd_steps = [u8(0); lanes]
  @count(upper + 1, grey, edit odd_steps)
  var odd = copy odd_steps, even = [u8(0); lanes]
  @count(upper, grey, edit odd)
  proof steps_start(self, grey, upper, odd_steps, odd)
  for power in 0..5 {
    // Each pass doubles the number of columns in a lane's sum.
    invariant @are_partial_sums(grey, upper, odd, 2 << power)

    spec before = odd
    earlier = tile.moved_right(odd, 2 << power, 0)
    for k in 0..lanes { odd[k] +%= earlier[k] }
    proof sums_double(self, grey, upper, odd, before, 2 << power)
  }

  spec sums = odd
  for k in 0..lanes { odd[k] +%= bias }
  for k in 0..lanes { even[k] = odd[k] -% odd_steps[k] }
  proof bias_makes_room(self, grey, upper, sums, odd_steps, even, odd)
  (even, odd)
}

inline fn Corners.count(self, i: Size, grey: u8, edit counts: Row) {
  require i < tile.height
  claim every k in 0..lanes {
    counts[k] == ((old counts)[k] + @change(grey, i, k)).floor_mod(256)
  }

  tile.count_in(edit counts, @bottom_right[i], grey)
  tile.count_out(edit counts, @top_right[i], grey)
  tile.count_out(edit counts, @bottom_left[i], grey)
  tile.count_in(edit counts, @top_left[i], grey)
}
