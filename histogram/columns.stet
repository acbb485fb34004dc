// A histogram for each column of a scan, of the rows that a window covers. They're kept for the row
// just above a row of tiles.
//
// Level g of a histogram counts the pixels whose grey is at least g. A level is only brought up to
// date when it's asked for, along with seven neighbors and for a block of 64 columns at once. It
// catches up on the rows that it missed, or is counted afresh if that's less work. Neither costs
// more than following every row would have, apart from its first use in a band.

part proofs/columns

import ./flags
import ./model
import ./scan { Level, Radius, Scan, window_side }
import ./tile { Position, Row, Tile, lanes }

// Neighboring levels are usually needed together, and eight cost little more to count than one.
const group_size = flags.level_count
const group_count = 256 / group_size

// A count may wrap on its way, as when rows enter a full column before others leave. The result is
// exact as long as the true count fits.
type Count = u16

// One level of 64 columns.
pub type Counts = [Count; lanes]

inline fn group_of(grey: Level) -> Int { (grey - 1) / group_size }

inline fn place_of(grey: Level) -> Int { (grey - 1) % group_size }

// How much a count has grown from the row above a tile to each of its rows.
pub type Growth = [i32; tile.height]

// Some levels of 64 columns, and the top of the tiles that they're right for. A block seldom needs
// more than a few of its groups, so the others have no levels stored.
type Group { levels: List<Counts>, top: Size } where levels.size == 0 or levels.size == group_size

// The pixels that enter and leave 64 columns on their way down the tiles, and their levels.
type Block { entering: Tile, leaving: Tile, groups: [Group; group_count] }

pub type Columns {
  pub readonly scan: Scan,
  pub readonly radius: Radius,
  pub readonly top: Size,
  blocks: List<Block>,
} where blocks.size == scan.width.ceil_div(lanes)
  // Each stored count is the true one, for the row where it was last used.
  claim are_right(@blocks, @scan, @radius, @top)
  claim every method { identical(@scan, old @scan) and @radius == old @radius }
  claim every method except [move_to] {
    @top == old @top and @is_loaded() == (old self).is_loaded()
  }

// The blocks hold the pixels that enter and leave on the way down the tiles at `top`.
pub spec fn Columns.is_loaded(self) -> Bool { are_loaded(@blocks, @scan, @radius, @top) }

// One level of column x, in the row above the tiles.
pub inline spec fn Columns.count(self, grey: Int, x: Int) -> Int {
  model.column(@scan, @radius, grey, x, @top - 1)
}

// One level of the columns in `from..to`, in row y.
inline spec fn Columns.span(self, grey: Int, from: Int, to: Int, y: Int) -> Int {
  model.span(@scan, @radius, grey, from, to, y)
}

// How much that has grown by the tiles' row i.
inline spec fn Columns.grown(self, grey: Int, from: Int, to: Int, i: Int) -> Int {
  @span(grey, from, to, @top + i) - @span(grey, from, to, @top - 1)
}

pub fn Columns.new(scan: Scan, radius: Radius) -> Columns {
  proved require window_side(radius) <= Count.max_value()
  claim identical(result.scan, scan) and result.radius == radius and result.top == 0

  blocks = List.filled_by(scan.width.ceil_div(lanes), _ => Block {
    entering: tile.blank(),
    leaving: tile.blank(),
    groups: [Group { levels: [], top: 0 }; group_count],
  })

  Columns { scan, radius, top: 0, blocks }
}

// Moves down to the tiles whose first row is `top`.
pub simd fn Columns.move_to(edit self, top: Size) {
  proved require top >= @top
  claim @top == top and @is_loaded()

  @top = top
  for number, edit block in @blocks {
    @scan.copy_block(number * lanes, top + @radius, edit block.entering)
    @scan.copy_block(number * lanes, top - @radius - 1, edit block.leaving)
  }
}

// Returns one level of the columns from x onward. Past either side, the nearest one is repeated.
pub inline fn Columns.counts_from(edit self, grey: Level, x: Position) -> Counts {
  claim every k in 0..lanes { result[k] == @count(grey, x + k) } by {
    model.column_repeats(@scan, @radius, grey, x + k, @top - 1)
  }

  last = @scan.width - 1
  number = x.clamp(0, last) / lanes
  var both = [u16(0); 2 * lanes]
  left = @level(grey, number)
  for k in 0..lanes { both[k] = left[k] }
  right = @level(grey, (x + lanes - 1).clamp(0, last) / lanes)
  for k in 0..lanes { both[lanes + k] = right[k] }
  tile.lanes_from(both.first_items(@scan.width - number * lanes), x - number * lanes)
}

// Adds up one level of the columns in `from..to`. Past either side, the nearest one is repeated.
// The largest windows' totals wrap around to negative numbers.
pub inline fn Columns.total(edit self, grey: Level, from: Position, to: Position) -> i32 {
  proved require 0 <= to - from <= max_side
  claim model.wraps_to(@span(grey, from, to, @top - 1), result)

  width = @scan.width
  proof model.edges_repeat(@scan, @radius, grey, from, to, @top - 1)
  spec outside = within(width, from, to)
  var total = i32(0)
  if max(from, 0) < min(to, width) { total = @total_inside(grey, max(from, 0), min(to, width)) }
  if from < 0 {
    total +%= @total_inside(grey, 0, 1) *% i32.wrap(min(to, 0) - from)
  }

  prove model.wraps_to(@span(grey, from, outside, @top - 1), total)

  if to > width {
    total +%= @total_inside(grey, width - 1, width) *% i32.wrap(to - max(from, width))
  }

  total
}

simd fn Columns.total_inside(edit self, grey: Level, from: Size, to: Size) -> i32 {
  require from < to <= @scan.width
  claim model.wraps_to(@span(grey, from, to, @top - 1), result)

  var sums = [i32(0); lanes / 2], total = i32(0)
  for number in from / lanes..to.ceil_div(lanes) {
    invariant model.is_congruent(
      sums.sum(),
      @span(grey, from, within(number * lanes, from, to), @top - 1),
    )

    counts = @level(grey, number)
    inside = lane_mask(from - number * lanes, to - number * lanes)
    var kept = [u16(0); lanes]
    for k in 0..lanes {
      kept[k] = if (inside >> k) & 1 == 1 { counts[k] } else { 0 }
    }

    spec before = sums
    for k in 0..lanes / 2 { sums[k] +%= i32(kept[2 * k]) + i32(kept[2 * k + 1]) }
    proof pairs_add_up(sums, before, kept, lanes / 2)
    proof kept_add_up(@scan, @radius, grey, @top - 1, kept, number * lanes, from, to, lanes)
  }

  for k in 0..lanes / 2 {
    invariant model.wraps_to(sums[..k].sum(), total)

    total +%= sums[k]
  }

  total
}

// Returns how much that total has grown by each of the tiles' rows.
pub inline fn Columns.growth(self, grey: Level, from: Position, to: Position) -> Growth {
  proved require @is_loaded(), 0 <= to - from <= max_side
  claim every i in 0..tile.height { model.wraps_to(@grown(grey, from, to, i), result[i]) }

  width = @scan.width
  var growth = [i32(0); tile.height], start = max(from, 0)
  while start < min(to, width) {
    invariant max(from, 0) <= start <= max(max(from, 0), min(to, width))
    invariant every i in 0..tile.height {
      model.wraps_to(@grown(grey, max(from, 0), start, i), growth[i])
    }

    end = min(start.round_down(lanes) + max_blocks * lanes, min(to, width))
    @add_growth(grey, start, end, 1, edit growth)
    start = end
  }

  if from < 0 { @add_growth(grey, 0, 1, min(to, 0) - from, edit growth) }

  if to > width {
    @add_growth(grey, width - 1, width, to - max(from, width), edit growth)
  }

  prove every i in 0..tile.height { model.wraps_to(@grown(grey, from, to, i), growth[i]) } by {
    edges_grow(self, grey, from, to, i)
  }

  growth
}

// No range of columns is longer than the widest window.
const max_side = 65_535

// Each block changes a lane by at most 1, so one that starts at this number stays below 16.
const max_blocks = 7

simd fn Columns.add_growth(
  self,
  grey: Level,
  from: Size,
  to: Size,
  copies: Int,
  edit growth: Growth,
) {
  require from < to <= @scan.width, to.ceil_div(lanes) - from / lanes <= max_blocks
  proved require @is_loaded(), 0 <= copies <= max_side
  claim every i in 0..tile.height {
    model.wraps_to((old growth)[i] + copies * @grown(grey, from, to, i), growth[i])
  }

  var changes = [[u8(max_blocks); lanes]; tile.height]
  for number in from / lanes..to.ceil_div(lanes) {
    invariant are_near(changes, number - from / lanes)
    invariant every i in 0..tile.height {
      changes[i].sum()
        == max_blocks * lanes + @change(grey, from, within(number * lanes, from, to), i)
    }

    // A column outside the range is counted from 0, so that what enters it cancels what leaves.
    inside = lane_mask(from - number * lanes, to - number * lanes)
    var least = [u8(0); lanes]
    for k in 0..lanes {
      least[k] = if (inside >> k) & 1 == 1 { grey } else { 0 }
    }

    block = @blocks[number]
    spec before = changes
    block.count_changes(least, edit changes)

    prove every i in 0..tile.height {
      changes[i].sum()
        == before[i].sum() + @change(
          grey,
          within(number * lanes, from, to),
          within(number * lanes + lanes, from, to),
          i,
        )
    } by {
      prove @scan.holds_row(block.entering[i], number * lanes, @top + @radius + i)
      prove @scan.holds_row(block.leaving[i], number * lanes, @top - @radius - 1 + i)
      changes_add_up(
        @scan,
        @radius,
        grey,
        @top + i,
        changes[i],
        before[i],
        number * lanes,
        from,
        to,
        lanes,
      )
    }
  }

  var sums = tile.row_sums(changes)
  for i in 0..tile.height { sums[i] -= max_blocks * lanes }
  for power in 0..4 {
    invariant every i in 0..tile.height {
      sums[i] == @grown(grey, from, to, i) - @grown(grey, from, to, max(i - (1 << power), -1))
    }

    earlier = tile.moved_right(sums, 1 << power, 0)
    for i in 0..tile.height { sums[i] +%= earlier[i] }
    prove every i in 0..tile.height {
      sums[i] == @grown(grey, from, to, i) - @grown(grey, from, to, max(i - (2 << power), -1))
    } by {
      model.span_is_bounded(@scan, @radius, grey, from, to, @top + i)
      model.span_is_bounded(@scan, @radius, grey, from, to, @top + max(i - (2 << power), -1))
      prove (to - from) * (2 * @radius + 1) <= max_blocks * lanes * max_side
    }
  }

  for i in 0..tile.height { growth[i] +%= sums[i] *% i32.wrap(copies) }
}

// Adds 1 for each pixel that enters, and takes 1 for each that leaves, if it's at least `least`.
inline fn Block.count_changes(self, least: Row, edit changes: Tile) {
  proved require are_near(changes, max_blocks - 1)
  claim every i in 0..tile.height {
    every k in 0..lanes {
      changes[i][k]
        == (old changes)[i][k] + Int(@entering[i][k] >= least[k]) - Int(@leaving[i][k] >= least[k])
    }
  }

  for i in 0..tile.height {
    count_change(edit changes[i], @entering[i], @leaving[i], least)
  }
}

inline fn count_change(edit changes: Row, entering: Row, leaving: Row, least: Row) {
  proved require every k in 0..lanes { 0 < changes[k] < 255 }
  claim every k in 0..lanes {
    changes[k] == (old changes)[k] + Int(entering[k] >= least[k]) - Int(leaving[k] >= least[k])
  }

  for k in 0..lanes { changes[k] +%= u8(entering[k] >= least[k]) }
  for k in 0..lanes { changes[k] -%= u8(leaving[k] >= least[k]) }
}

// Returns a bit for each lane that's in `from..to`.
inline fn lane_mask(from: Int, to: Int) -> u64 {
  require from < lanes, to > 0
  claim every k in 0..lanes { ((result >> k) & 1 == 1) == (from <= k < to) }

  (u64.max_value() <<% max(from, 0)) & (u64.max_value() >> max(lanes - to, 0))
}

// Brings a level of one block up to date, and returns it.
inline fn Columns.level(edit self, grey: Level, number: Size) -> Counts {
  require number < @blocks.size
  claim every k in 0..min(lanes, @scan.width - number * lanes) {
    result[k] == @count(grey, number * lanes + k)
  }

  edit group = @blocks[number].groups[group_of(grey)]
  if group.levels.is_empty() or group.top != @top {
    rows = Rows { scan: @scan, x: number * lanes, base: u8(group_of(grey) * group_size) }
    group.move_to(@top, @radius, rows)
  }

  group.levels[place_of(grey)]
}

simd fn Group.move_to(edit self, top: Size, radius: Radius, rows: Rows) {
  require rows.x < rows.scan.width
  proved require rows.base % group_size == 0, @top <= top
  proved require @levels.is_empty() or @holds(rows.scan, radius, rows.x, rows.base)
  claim @levels.size == group_size
  claim @top == top and @holds(rows.scan, radius, rows.x, rows.base)

  if @levels.is_empty() or top - @top > radius {
    @levels.clear()
    @levels.grow_to(group_size, [u16(0); lanes])
    spec zeros = @levels
    rows.add(top - radius - 1, top + radius, 1, edit @levels)
    proof counted_afresh(rows, radius, top, @levels, zeros)
  } else {
    rows.add(@top + radius, top + radius, 1, edit @levels)
    spec entered = @levels
    rows.add(@top - radius - 1, top - radius - 1, -1, edit @levels)
    proof caught_up(rows, radius, top, @levels, entered, old self)
  }

  @top = top
}

// The rows of the block that starts at x, to be counted for the group that's just above `base`.
data Rows { scan: Scan, x: Size, base: u8 }

// Adds the rows in `from..to`, or subtracts them if the sign is -1. An edge row is counted once for
// all of its repeats, so a radius costs nothing beyond the scan.
inline fn Rows.add(self, from: Int, to: Int, sign: Int, edit levels: [Counts]) {
  require @x < @scan.width, levels.size == group_size
  proved require @base % group_size == 0, from <= to, sign == 1 or sign == -1
  claim @has_added(levels, old levels, from, to, sign)

  height = @scan.height
  padded_from = unpadded_rows(@scan)
  end = min(to, padded_from)
  spec (first, padded, last) =
    (within(0, from, to), within(padded_from, from, to), within(height, from, to))
  for start in max(from, 0)..end by max_run {
    invariant @has_added(levels, old levels, first, within(start, first, padded), sign)

    @add_run(start, min(start + max_run, end), sign, edit levels)
  }

  for y in max(from, padded_from)..min(to, height) {
    invariant @has_added(levels, old levels, first, within(y, padded, last), sign)

    @add_copies(y, sign, edit levels)
  }

  if from < 0 {
    spec before = levels
    @add_copies(0, sign * (min(to, 0) - from), edit levels)
    proof copies_are_rows(self, levels, before, 0, from, first, sign)
  }

  prove @has_added(levels, old levels, from, last, sign)
  if to > height {
    spec before = levels
    @add_copies(height - 1, sign * (to - max(from, height)), edit levels)
    proof copies_are_rows(self, levels, before, height - 1, last, to, sign)
  }
}

// A block's spare lanes run on into the rows below it. Returns how many rows have enough of those.
fn unpadded_rows(scan: Scan) -> Size {
  if scan.stride >= lanes { scan.height - 1 } else { max(scan.height - lanes, 0) }
}

// This many rows can be counted in bytes, and eight at a time.
const max_run = 248

// The processor doesn't follow a stride as long as a row, so it's asked to fetch this far ahead.
const rows_ahead = 32

// A call in here would push the counts out of their registers.
simd fn Rows.add_run(self, from: Size, to: Size, sign: Int, edit levels: [Counts]) {
  require @x < @scan.width, to <= unpadded_rows(@scan), to - from <= max_run
  require levels.size == group_size
  proved require from <= to, sign == 1 or sign == -1
  claim @has_added(levels, old levels, from, to, sign)

  var digits = [[u8(0); lanes]; 8]
  rest = to - (to - from) % 8
  for y in from..rest by 8 {
    invariant @has_counted(digits, from, y)

    var rows = [[u8(0); lanes]; 8]
    for i in 0..8 { rows[i] = @flags_in(y + i) }

    spec before = digits
    flags.add_eight(edit digits, rows)
    proof counts_eight(self, digits, before, rows, from, y)
  }

  for y in rest..to {
    invariant @has_counted(digits, from, y)

    spec before = digits
    row = @flags_in(y)
    flags.add_one(edit digits, row)
    proof counts_one(self, digits, before, row, from, y)
  }

  counts = flags.by_level(digits)
  for j in 0..group_size { add_signed(edit levels[j], counts[j], sign) }
}

inline fn add_signed(edit level: Counts, counts: Row, sign: Int) {
  proved require sign == 1 or sign == -1
  claim is_sum(level, old level, counts, sign)

  for k in 0..lanes { level[k] +%= u16(counts[k]) *% u16.wrap(sign) }
}

inline fn Rows.flags_in(self, y: Size) -> Row {
  require @x < @scan.width, y < unpadded_rows(@scan)
  claim @are_flags(result, y)

  at = y * @scan.stride + @x
  var pixels = [u8(0); lanes]
  for k in 0..lanes { pixels[k] = @scan.pixels[at + k] }

  @scan.pixels.prefetch(at + lanes - 1 + rows_ahead * @scan.stride)
  flags.of(pixels, @base)
}

simd fn Rows.add_copies(self, y: Size, copies: Int, edit levels: [Counts]) {
  require levels.size == group_size
  proved require @base % group_size == 0
  claim @has_copied(levels, old levels, y, copies, group_size)

  row = tile.lanes_from(@scan.row(y), @x)
  for j in 0..group_size {
    prove @base | u8(j) == @base + j
    for k in 0..lanes {
      levels[j][k] +%= if row[k] > @base | u8(j) { u16.wrap(copies) } else { 0 }
    }
  }
}
