// Why a slide's running sums fit their bytes, and why its gains are the true ones.

part of slide

// The first `rows` rows hold the pixels from (x, y), woven together.
spec fn is_woven(woven: Tile, scan: Scan, x: Int, y: Int, rows: Int) -> Bool {
  rows <= tile.height and every i in 0..rows {
    every k in 0..lanes {
      woven[i][k] == model.pixel(scan, x + k / 2 * 2 + i % 2, y + i / 2 * 2 + k % 2)
    }
  }
}

proof fn weaves_two_rows(woven: Tile, before: Tile, scan: Scan, x: Int, y: Int, i: Int) {
  require 0 <= i < tile.height, i % 2 == 0, is_woven(before, scan, x, y, i)
  require scan.holds_row(before[i], x, y + i), scan.holds_row(before[i + 1], x, y + i + 1)
  require every row in 0..i { woven[row] == before[row] }
  require every k in 0..lanes {
    woven[i][k] == if k % 2 == 0 { before[i][k] } else { before[i + 1][k - 1] }
  }

  require every k in 0..lanes {
    woven[i + 1][k] == if k % 2 == 0 { before[i][k + 1] } else { before[i + 1][k] }
  }

  claim is_woven(woven, scan, x, y, i + 2)
}

// These are the corners of the tile at (x, y).
pub spec fn Corners.are_at(self, scan: Scan, radius: Int, x: Int, y: Int) -> Bool {
  opaque

  is_woven(@top_left, scan, x - radius - 1, y - radius - 1, tile.height)
    and is_woven(@top_right, scan, x + radius, y - radius - 1, tile.height)
    and is_woven(@bottom_left, scan, x - radius - 1, y + radius, tile.height)
    and is_woven(@bottom_right, scan, x + radius, y + radius, tile.height)
}

// What the four corners in lane k of vector i add up to.
spec fn Corners.change(self, grey: u8, i: Int, k: Int) -> Int {
  require 0 <= i < tile.height, 0 <= k < lanes
  claim -2 <= result <= 2

  Int(@bottom_right[i][k] >= grey)
    - Int(@top_right[i][k] >= grey)
    - Int(@bottom_left[i][k] >= grey)
    + Int(@top_left[i][k] >= grey)
}

// The sum of those over a row's first n columns.
spec fn Corners.run(self, grey: u8, row: Int, n: Int) -> Int {
  opaque

  claim -2 * max(n, 0) <= result <= 2 * max(n, 0)

  if not (0 < n <= lanes and 0 <= row < tile.height) { return 0 }
  @run(grey, row, n - 1) + @change(grey, row / 2 * 2 + (n - 1) % 2, (n - 1) / 2 * 2 + row % 2)
}

// Each lane holds the low byte of a sum over the last `reach` columns, up to the end of its pair.
spec fn Corners.are_partial_sums(self, grey: u8, upper: Int, sums: Row, reach: Int) -> Bool {
  opaque

  every k in 0..lanes {
    (row, end) = (upper + k % 2, k / 2 * 2 + 2)
    sums[k] == (@run(grey, row, end) - @run(grey, row, max(end - reach, 0))).floor_mod(256)
  }
}

// Each sum is exact, apart from the one over a 64th column, which isn't used.
spec fn Corners.are_sums(self, grey: u8, upper: Int, even: Row, odd: Row) -> Bool {
  opaque

  (every k in 0..lanes {
    k / 2 * 2 + 1 > width or even[k] == bias + @run(grey, upper + k % 2, k / 2 * 2 + 1)
  })
    and every k in 0..lanes {
      k / 2 * 2 + 2 > width or odd[k] == bias + @run(grey, upper + k % 2, k / 2 * 2 + 2)
    }
}

proof fn steps_start(corners: Corners, grey: u8, upper: Int, odd_steps: Row, pairs: Row) {
  require 0 <= upper < tile.height, upper % 2 == 0
  require every k in 0..lanes {
    odd_steps[k] == corners.change(grey, upper + 1, k).floor_mod(256)
  }

  require every k in 0..lanes {
    pairs[k] == (odd_steps[k] + corners.change(grey, upper, k)).floor_mod(256)
  }

  claim corners.are_partial_sums(grey, upper, pairs, 2)
}

proof fn sums_double(corners: Corners, grey: u8, upper: Int, sums: Row, before: Row, reach: Int) {
  require reach > 0, reach % 2 == 0, corners.are_partial_sums(grey, upper, before, reach)
  require every k in 0..lanes {
    sums[k] == before[k] +% if k >= reach { before[k - reach] } else { 0 }
  }

  claim corners.are_partial_sums(grey, upper, sums, 2 * reach)

  unfold corners.are_partial_sums(grey, upper, before, reach)
}

proof fn bias_makes_room(
  corners: Corners,
  grey: u8,
  upper: Int,
  sums: Row,
  odd_steps: Row,
  even: Row,
  odd: Row,
) {
  require 0 <= upper < tile.height,
    upper % 2 == 0,
    corners.are_partial_sums(grey, upper, sums, lanes)
  require every k in 0..lanes {
    odd_steps[k] == corners.change(grey, upper + 1, k).floor_mod(256)
  }

  require every k in 0..lanes {
    odd[k] == sums[k] +% bias and even[k] == odd[k] -% odd_steps[k]
  }

  claim corners.are_sums(grey, upper, even, odd)
}

// What a slide starts from.
pub spec data Start {
  corners: Corners,
  grey: u8,
  gains: List<Int>,
  shortfalls: Shortfalls,
  medians: Tile,
}

pub spec fn Start.of<G: Gain>(
  corners: Corners,
  grey: u8,
  gains: Gains<G>,
  shortfalls: Shortfalls,
  medians: Tile,
) -> Start {
  opaque

  claim identical(result.corners, corners)
    and result.grey == grey
    and result.shortfalls == shortfalls
    and result.medians == medians
  claim every k in 0..lanes { result.gains.get(k) == gains[k].value() }

  Start { corners, grey, gains: gains.map(gain => Int(gain.value())), shortfalls, medians }
}

// The exact gain in lane k, once the slide has moved down some rows.
pub spec fn Start.gain(self, rows: Int, k: Int) -> Int {
  opaque

  if rows <= 0 { return @gains.get(k) else 0 }
  @gain(rows - 1, k) + @corners.run(@grey, rows - 1, column_in(k) + 1)
}

pub spec fn Start.has_room(self, limit: Int) -> Bool {
  (every i in 0..tile.height { @shortfalls[i] + total_bias <= Shortfall.max_value() })
    and every rows in 0..tile.height + 1 {
      every k in 0..width { -limit <= @gain(rows, k) <= limit - total_bias }
    }
}

pub inline spec fn Start.is_reached(self, i: Int, k: Int) -> Bool {
  0 <= i < tile.height and @gain(i + 1, k) > @shortfalls[i]
}

// How many of lane k's first rows reach the level.
pub spec fn Start.reached(self, rows: Int, k: Int) -> Int {
  opaque

  claim 0 <= result <= max(rows, 0)

  if rows <= 0 { 0 } else { @reached(rows - 1, k) + Int(@is_reached(rows - 1, k)) }
}

pub spec fn Start.has_raised(self, medians: Tile, rows: Int) -> Bool {
  every i in 0..tile.height {
    every k in 0..width {
      medians[i][k]
        == if i < rows and @is_reached(i, k) { max(@medians[i][k], @grey) } else { @medians[i][k] }
    }
  }
}

spec fn Start.are_gains<G: Gain>(self, rows: Int, gains: Gains<G>) -> Bool {
  every k in 0..width { gains[k].value() == @gain(rows, k) + bias * rows }
}

// What `across` has in hand after some rows.
spec fn Start.has_slid<G: Gain>(
  self,
  rows: Int,
  gains: Gains<G>,
  last_gains: [G; tile.height],
  reached: Row,
  medians: Tile,
) -> Bool {
  opaque

  rows <= tile.height
    and @are_gains<G>(rows, gains)
    and (every i in 0..rows {
      last_gains[i].value() == @gain(i + 1, last_lane) + bias * (i + 1)
    })
    and (every k in 0..width { reached[k] == @reached(rows, k) })
    and @has_raised(medians, rows)
}

proof fn slide_starts<G: Gain>(
  start: Start,
  gains: Gains<G>,
  last_gains: [G; tile.height],
  reached: Row,
) {
  require every k in 0..lanes { start.gains.get(k) == gains[k].value() and reached[k] == 0 }
  claim start.has_slid<G>(0, gains, last_gains, reached, start.medians)
}

spec fn are_added<G: Gain>(gains: Gains<G>, before: Gains<G>, even: Row, odd: Row, j: Int) -> Bool {
  0 <= j < 2 and every k in 0..lanes {
    gains[k]
      == before[k].plus(G.wrap(if k < half { even[2 * k + j] } else { odd[2 * (k - half) + j] }))
  }
}

proof fn gains_move_down<G: Gain>(
  start: Start,
  upper: Int,
  j: Int,
  even: Row,
  odd: Row,
  gains: Gains<G>,
  before: Gains<G>,
  last_gains: [G; tile.height],
  reached: Row,
  medians: Tile,
) {
  require 0 <= upper + j < tile.height, start.has_room(G.limit)
  require start.has_slid<G>(upper + j, before, last_gains, reached, medians)
  require start.corners.are_sums(start.grey, upper, even, odd),
    are_added<G>(gains, before, even, odd, j)
  claim start.are_gains<G>(upper + j + 1, gains)
}

spec fn are_raised<G: Gain>(
  medians: Row,
  lower: Row,
  reached: Row,
  fewer: Row,
  gains: Gains<G>,
  limit: G,
  grey: u8,
) -> Bool {
  every k in 0..lanes {
    if gains[k].value() > limit.value() {
      medians[k] == max(lower[k], grey) and reached[k] == fewer[k] +% 1
    } else {
      medians[k] == lower[k] and reached[k] == fewer[k]
    }
  }
}

// What the first n columns that enter add, less what the first n that leave take away.
pub spec fn net(entering: Counts, leaving: Counts, n: Int) -> Int {
  opaque

  claim n > 0 or result == 0

  if 0 < n <= lanes {
    net(entering, leaving, n - 1) + entering[n - 1] - leaving[n - 1]
  } else {
    0
  }
}

proof fn net_is_bounded(entering: Counts, leaving: Counts, most: Int, from: Int, to: Int) {
  require 0 <= from <= to <= lanes, every k in 0..lanes { max(entering[k], leaving[k]) <= most }
  decreases to - from
  claim -most * (to - from)
    <= net(entering, leaving, to) - net(entering, leaving, from)
    <= most * (to - from)

  if from < to { net_is_bounded(entering, leaving, most, from, to - 1) }
}

// The rest ties a slide's sums to the windows' true counts.

// How much a level grows from the window just left of x to the one n steps on, in row y.
pub inline spec fn true_gain(scan: Scan, radius: Int, grey: Int, x: Int, n: Int, y: Int) -> Int {
  model.count(scan, radius, grey, x - 1 + n, y) - model.count(scan, radius, grey, x - 1, y)
}

pub proof fn net_is_true(
  entering: Counts,
  leaving: Counts,
  scan: Scan,
  radius: Int,
  grey: Int,
  x: Int,
  n: Int,
  y: Int,
) {
  require 0 <= n <= lanes
  require every k in 0..lanes {
    entering[k] == model.column(scan, radius, grey, x + radius + k, y)
  }

  require every k in 0..lanes {
    leaving[k] == model.column(scan, radius, grey, x - radius - 1 + k, y)
  }

  decreases n
  claim net(entering, leaving, n) == true_gain(scan, radius, grey, x, n, y)

  if n > 0 {
    net_is_true(entering, leaving, scan, radius, grey, x, n - 1, y)
  }
}

proof fn run_is_true(
  corners: Corners,
  scan: Scan,
  radius: Int,
  grey: u8,
  x: Int,
  y: Int,
  row: Int,
  n: Int,
) {
  require corners.are_at(scan, radius, x, y), 0 <= row < tile.height, 0 <= n <= lanes
  decreases n
  claim corners.run(grey, row, n)
    == true_gain(scan, radius, grey, x, n, y + row)
      - true_gain(scan, radius, grey, x, n, y + row - 1)

  if n > 0 {
    run_is_true(corners, scan, radius, grey, x, y, row, n - 1)
    (left, right, top, bottom) =
      (x - radius - 2 + n, x + radius + n - 1, y + row - radius - 1, y + row + radius)

    model.step_down(scan, radius, grey, left, y + row)
  }
}

pub proof fn gain_is_true(
  start: Start,
  scan: Scan,
  radius: Int,
  x: Int,
  y: Int,
  rows: Int,
  k: Int,
) {
  require start.corners.are_at(scan, radius, x, y), 0 <= rows <= tile.height, 0 <= k < width
  require start.gains.get(k) == true_gain(scan, radius, start.grey, x, column_in(k) + 1, y - 1)
  decreases rows
  claim start.gain(rows, k)
    == true_gain(scan, radius, start.grey, x, column_in(k) + 1, y + rows - 1)

  if rows > 0 {
    gain_is_true(start, scan, radius, x, y, rows - 1, k)
    run_is_true(start.corners, scan, radius, start.grey, x, y, rows - 1, column_in(k) + 1)
  }
}

// `largest_gain` really is a bound, with room for the bias.
pub proof fn gain_is_bounded(scan: Scan, radius: Radius, grey: Int, x: Int, n: Int, y: Int) {
  spec most = largest_gain(radius) - total_bias

  require 0 <= n <= width

  claim -most <= true_gain(scan, radius, grey, x, n, y) <= most

  model.span_is_bounded(scan, radius, grey, x + radius, x + radius + n, y)
  model.span_is_bounded(scan, radius, grey, x - radius - 1, x - radius - 1 + n, y)
}
