// Why each side and lid is right when it's reused, however long ago it was left.

part of wide

// Half of the window at (x, y), less one level's count there.
inline spec fn shortfall(scan: Scan, radius: Int, grey: Int, x: Int, y: Int) -> Int {
  model.half(radius) - model.count(scan, radius, grey, x, y)
}

proof fn shortfall_fits(scan: Scan, radius: Radius, grey: Int, x: Int, y: Int) {
  claim -2_147_418_113 <= shortfall(scan, radius, grey, x, y) <= 2_147_418_112
  claim model.half(radius) == window_area(radius) / 2

  model.span_is_bounded(scan, radius, grey, x - radius, x + radius + 1, y)
}

spec fn is_unmoved(columns: Columns, before: Columns) -> Bool {
  identical(columns.scan, before.scan)
    and columns.radius == before.radius
    and columns.top == before.top
    and columns.is_loaded() == before.is_loaded()
}

spec fn Side.is_right(self, scan: Scan, radius: Int, grey: Int, top: Int) -> Bool {
  @corner == shortfall(scan, radius, grey, @x - 1, top - 1) and every i in 0..tile.height {
    @shortfalls[i] == shortfall(scan, radius, grey, @x - 1, top + i)
  }
}

// The side isn't past x, and it's either right or too far back to be reused.
spec fn Side.can_reach(self, scan: Scan, radius: Int, grey: Int, top: Int, x: Int) -> Bool {
  @x <= x and (@x < -radius or @is_right(scan, radius, grey, top))
}

spec fn are_sides(sides: [Side; 256], scan: Scan, radius: Int, top: Int, x: Int) -> Bool {
  opaque

  every grey in 0..256 { sides[grey].can_reach(scan, radius, grey, top, x) }
}

proof fn sides_move_on(sides: [Side; 256], scan: Scan, radius: Int, top: Int, x: Int) {
  require are_sides(sides, scan, radius, top, x)
  claim are_sides(sides, scan, radius, top, x + slide.width)
  claim every grey in 0..256 { sides[grey].x <= x }
}

proof fn one_side_changes(
  sides: [Side; 256],
  before: [Side; 256],
  scan: Scan,
  radius: Int,
  grey: u8,
  top: Int,
  x: Int,
) {
  require are_sides(before, scan, radius, top, x), sides[grey].can_reach(scan, radius, grey, top, x)
  require every other in 0..256 { other == grey or identical(sides[other], before[other]) }
  claim are_sides(sides, scan, radius, top, x)
}

// These are the true gains in row y, across the tile at x.
spec fn are_gains<G: Gain>(
  gains: Gains<G>,
  scan: Scan,
  radius: Int,
  grey: Int,
  x: Int,
  y: Int,
) -> Bool {
  opaque

  every k in 0..slide.width {
    gains[k].value() == slide.true_gain(scan, radius, grey, x, slide.column_in(k) + 1, y)
  }
}

spec fn is_lid<G: Gain>(lid: Lid<G>, scan: Scan, radius: Int, x: Int) -> Bool {
  lid.grey == 0
    or (lid.corner == shortfall(scan, radius, lid.grey, x - 1, lid.top - 1)
      and are_gains<G>(lid.gains, scan, radius, lid.grey, x, lid.top - 1))
}

spec fn are_lids<G: Gain>(lids: [Lid<G>], scan: Scan, radius: Int, first_x: Int) -> Bool {
  opaque

  every i in 0..lids.size {
    is_lid<G>(lids[i], scan, radius, first_x + i / lid_count * slide.width)
  }
}

proof fn one_lid_changes<G: Gain>(
  lids: [Lid<G>],
  before: [Lid<G>],
  scan: Scan,
  radius: Int,
  first_x: Int,
  at: Int,
) {
  require lids.size == before.size, 0 <= at < lids.size, are_lids<G>(before, scan, radius, first_x)
  require is_lid<G>(lids[at], scan, radius, first_x + at / lid_count * slide.width)
  require every other in 0..lids.size { other == at or identical(lids[other], before[other]) }
  claim are_lids<G>(lids, scan, radius, first_x)
}

proof fn side_and_lid_are_right<G: Gain>(
  sides: [Side; 256],
  lids: [Lid<G>],
  scan: Scan,
  radius: Int,
  grey: u8,
  top: Int,
  first_x: Int,
  first_lid: Int,
  x: Int,
) {
  spec at = first_lid + grey % lid_count

  require 0 <= first_lid <= lids.size - lid_count, first_lid % lid_count == 0
  require x == first_x + first_lid / lid_count * slide.width, sides[grey].x <= x
  require are_sides(sides, scan, radius, top, x + slide.width),
    are_lids<G>(lids, scan, radius, first_x)

  claim sides[grey].can_reach(scan, radius, grey, top, x)
  claim at / lid_count == first_lid / lid_count and is_lid<G>(lids[at], scan, radius, x)
}

spec fn Slider.is_for(self, strip: Scan, radius: Radius, first_x: Int, tiles_across: Int) -> Bool {
  identical(@columns.scan, strip)
    and @radius == radius
    and @columns.radius == radius
    and @first_x == first_x
    and @lids.size == tiles_across * lid_count
    and are_lids<G>(@lids, strip, radius, first_x)
}

// The strip is of these columns, and can go on from row `top`.
pub spec fn Strip.is_ready(
  self,
  scan: Scan,
  radius: Radius,
  left: Int,
  right: Int,
  top: Int,
) -> Bool {
  reached = @slider.columns.scan
  identical(@scan, scan)
    and @left == left
    and @right == right
    and @origin == max(left - radius - 1, 0)
    and slide.largest_gain(radius) < G.limit
    and reached.is_crop_of(scan, @origin, min(right + radius, scan.width))
    and @slider.is_for(reached, radius, left - @origin, (right - left).ceil_div(slide.width))
    and @slider.columns.top <= top
}

spec fn Slider.is_in_row(self, top: Int) -> Bool {
  @top == top and @columns.top == top and @columns.is_loaded()
}

// Everything is ready for a level of the tile at (x, top).
spec fn Slider.is_at_tile(self) -> Bool {
  scan = @columns.scan
  slide.largest_gain(@radius) < G.limit
    and @columns.radius == @radius
    and @is_in_row(@top)
    and @first_lid % lid_count == 0
    and @x == @first_x + @first_lid / lid_count * slide.width
    and @corners.are_at(scan, @radius, @x, @top)
    and are_sides(@sides, scan, @radius, @top, @x + slide.width)
    and are_lids<G>(@lids, scan, @radius, @first_x)
}

proof fn columns_fit(
  counts: columns.Counts,
  scan: Scan,
  radius: Radius,
  grey: Int,
  x: Int,
  y: Int,
) {
  require every k in 0..tile.lanes { counts[k] == model.column(scan, radius, grey, x + k, y) }
  claim every k in 0..tile.lanes { counts[k] <= 2 * radius + 1 } by {
    model.down_is_bounded(scan, grey, x + k, y - radius, y + radius + 1)
  }
}

proof fn nets_are_gains<G: Gain>(
  gains: Gains<G>,
  entering: columns.Counts,
  leaving: columns.Counts,
  scan: Scan,
  radius: Int,
  grey: Int,
  x: Int,
  y: Int,
) {
  require every k in 0..tile.lanes {
    entering[k] == model.column(scan, radius, grey, x + radius + k, y)
  }

  require every k in 0..tile.lanes {
    leaving[k] == model.column(scan, radius, grey, x - radius - 1 + k, y)
  }

  require every k in 0..tile.lanes {
    gains[k].value() == slide.net(entering, leaving, slide.column_in(k) + 1)
  }

  claim are_gains<G>(gains, scan, radius, grey, x, y)

  prove every k in 0..slide.width {
    gains[k].value() == slide.true_gain(scan, radius, grey, x, slide.column_in(k) + 1, y)
  } by {
    slide.net_is_true(entering, leaving, scan, radius, grey, x, slide.column_in(k) + 1, y)
  }
}

// The slide starts from the true counts to the left of the tile at (x, top), and works out the true
// gains.
spec fn is_true(start: slide.Start, left: Side, scan: Scan, radius: Int, x: Int, top: Int) -> Bool {
  opaque

  left.x == x
    and left.is_right(scan, radius, start.grey, top)
    and start.shortfalls == left.shortfalls
    and every rows in 0..tile.height + 1 {
      every k in 0..slide.width {
        start.gain(rows, k)
          == slide.true_gain(scan, radius, start.grey, x, slide.column_in(k) + 1, top + rows - 1)
      }
    }
}

proof fn slide_has_room<G: Gain>(
  start: slide.Start,
  left: Side,
  above: Gains<G>,
  scan: Scan,
  radius: Radius,
  x: Int,
  top: Int,
) {
  require slide.largest_gain(radius) < G.limit, start.corners.are_at(scan, radius, x, top)
  require left.x == x,
    left.is_right(scan, radius, start.grey, top),
    start.shortfalls == left.shortfalls
  require are_gains<G>(above, scan, radius, start.grey, x, top - 1)
  require every k in 0..tile.lanes { start.gains.get(k) == above[k].value() }
  claim is_true(start, left, scan, radius, x, top)
  claim start.has_room(G.limit)

  prove every rows in 0..tile.height + 1 {
    every k in 0..slide.width {
      start.gain(rows, k)
        == slide.true_gain(scan, radius, start.grey, x, slide.column_in(k) + 1, top + rows - 1)
    }
  } by {
    slide.gain_is_true(start, scan, radius, x, top, rows, k)
  }

  prove every rows in 0..tile.height + 1 {
    every k in 0..slide.width {
      -G.limit <= start.gain(rows, k) <= G.limit - slide.total_bias
    }
  } by {
    slide.gain_is_bounded(scan, radius, start.grey, x, slide.column_in(k) + 1, top + rows - 1)
  }

  prove every i in 0..tile.height { start.shortfalls[i] <= 2_147_418_112 } by {
    shortfall_fits(scan, radius, start.grey, x - 1, top + i)
  }
}

proof fn side_moves_right<G: Gain>(
  start: slide.Start,
  side: Side,
  left: Side,
  above: Gains<G>,
  scan: Scan,
  radius: Radius,
  x: Int,
  top: Int,
) {
  require is_true(start, left, scan, radius, x, top),
    are_gains<G>(above, scan, radius, start.grey, x, top - 1)
  require side.x == x + slide.width, side.corner == left.corner -% above[slide.last_lane].value()
  require every i in 0..tile.height {
    model.wraps_to(left.shortfalls[i] - start.gain(i + 1, slide.last_lane), side.shortfalls[i])
  }

  claim side.is_right(scan, radius, start.grey, top)

  shortfall_fits(scan, radius, start.grey, side.x - 1, top - 1)
  prove every i in 0..tile.height {
    side.shortfalls[i] == shortfall(scan, radius, start.grey, side.x - 1, top + i)
  } by {
    shortfall_fits(scan, radius, start.grey, side.x - 1, top + i)
  }
}

proof fn lid_moves_down<G: Gain>(
  start: slide.Start,
  lid: Lid<G>,
  left: Side,
  scan: Scan,
  radius: Radius,
  x: Int,
  top: Int,
) {
  require is_true(start, left, scan, radius, x, top)
  require lid.grey == start.grey,
    lid.top == top + tile.height,
    lid.corner == left.shortfalls[tile.height - 1]
  require every k in 0..slide.width { lid.gains[k].value() == start.gain(tile.height, k) }
  claim is_lid<G>(lid, scan, radius, x)
}

// The true medians of the tile at (x, top), in the order that `tile.listed` gives while they're
// woven.
spec fn true_medians(scan: Scan, radius: Int, x: Int, top: Int) -> List<u8> {
  opaque

  claim result.size == tile.height * slide.width
  claim every i in 0..result.size {
    result[i]
      == model.median(scan, radius, x + slide.column_in(i / tile.height), top + i % tile.height)
  }

  range_list(0, tile.height * slide.width).map(
    i => model.median(scan, radius, x + slide.column_in(i / tile.height), top + i % tile.height)
  )
}

proof fn slide_decides(
  start: slide.Start,
  left: Side,
  scan: Scan,
  radius: Radius,
  x: Int,
  top: Int,
  i: Int,
  k: Int,
) {
  require is_true(start, left, scan, radius, x, top), 0 <= i < tile.height, 0 <= k < slide.width
  claim start.is_reached(i, k)
    == (true_medians(scan, radius, x, top)[tile.height * k + i] >= start.grey)

  model.median_reaches(scan, radius, start.grey, x + slide.column_in(k), top + i)
}

proof fn lane_is_counted(
  start: slide.Start,
  left: Side,
  scan: Scan,
  radius: Radius,
  x: Int,
  top: Int,
  rows: Int,
  k: Int,
) {
  spec wanted = true_medians(scan, radius, x, top)

  require is_true(start, left, scan, radius, x, top), 0 <= rows <= tile.height, 0 <= k < slide.width
  decreases rows

  claim start.reached(rows, k)
    == search.reaching(wanted, start.grey, tile.height * k + rows)
      - search.reaching(wanted, start.grey, tile.height * k)

  if rows > 0 {
    lane_is_counted(start, left, scan, radius, x, top, rows - 1, k)
    slide_decides(start, left, scan, radius, x, top, rows - 1, k)
  }
}

proof fn lanes_are_counted(
  start: slide.Start,
  left: Side,
  scan: Scan,
  radius: Radius,
  x: Int,
  top: Int,
  n: Int,
) {
  require is_true(start, left, scan, radius, x, top), 0 <= n <= slide.width
  decreases n
  claim range_list(0, n).sum(k => start.reached(tile.height, k))
    == search.reaching(true_medians(scan, radius, x, top), start.grey, tile.height * n)

  if n > 0 {
    lanes_are_counted(start, left, scan, radius, x, top, n - 1)
    lane_is_counted(start, left, scan, radius, x, top, tile.height, n - 1)
  }
}

proof fn medians_are_raised(
  start: slide.Start,
  medians: Tile,
  left: Side,
  scan: Scan,
  radius: Radius,
  x: Int,
  top: Int,
) {
  spec wanted = true_medians(scan, radius, x, top)

  require is_true(start, left, scan, radius, x, top), start.has_raised(medians, tile.height)

  claim range_list(0, slide.width).sum(k => start.reached(tile.height, k))
    == search.reaching(wanted, start.grey, wanted.size)
  claim search.is_raised(
    tile.listed(medians, slide.width),
    tile.listed(start.medians, slide.width),
    wanted,
    start.grey,
  )

  lanes_are_counted(start, left, scan, radius, x, top, slide.width)
  prove every i in 0..wanted.size {
    start.is_reached(i % tile.height, i / tile.height) == (wanted[i] >= start.grey)
  } by {
    slide_decides(start, left, scan, radius, x, top, i % tile.height, i / tile.height)
  }
}

proof fn settled_tile(medians: Tile, woven: Tile, scan: Scan, radius: Int, x: Int, top: Int) {
  require tile.listed(woven, slide.width) == true_medians(scan, radius, x, top)
  require every i in 0..tile.height {
    every k in 0..tile.lanes { medians[i][k] == woven[i][k / 2 + k % 2 * slide.half] }
  }

  claim scan.are_medians(medians, radius, x, top, slide.width)

  prove every i in 0..tile.height {
    every k in 0..slide.width { medians[i][k] == model.median(scan, radius, x + k, top + i) }
  } by {
    lane = k / 2 + k % 2 * slide.half
    at = tile.height * lane + i
    prove lane < slide.width
      and slide.column_in(lane) == k
      and at / tile.height == lane
      and at % tile.height == i
  }
}

// A strip has every column that its windows reach, so cutting it out changes none of its medians.
proof fn strip_has_the_same_medians(
  medians: Tile,
  scan: Scan,
  strip: Scan,
  radius: Radius,
  origin: Int,
  left: Int,
  right: Int,
  x: Int,
  top: Int,
) {
  require 0 <= left <= x < right <= scan.width, origin == max(left - radius - 1, 0)
  require strip.is_crop_of(scan, origin, min(right + radius, scan.width))
  require strip.are_medians(medians, radius, x - origin, top, slide.width)
  claim scan.are_medians(medians, radius, x, top, min(slide.width, right - x))

  prove every i in 0..tile.height {
    every k in 0..min(slide.width, right - x) {
      medians[i][k] == model.median(scan, radius, x + k, top + i)
    }
  } by {
    model.crop_keeps_median(
      scan,
      strip,
      radius,
      origin,
      min(right + radius, scan.width),
      x + k,
      top + i,
    )
  }
}
