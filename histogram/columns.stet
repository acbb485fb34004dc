// A histogram for each column of a scan, of the rows that a window covers. They're kept for the row
// just above a row of tiles.
//
// Level g of a histogram counts the pixels whose grey is at least g. A level is only brought up to
// date when it's asked for, along with seven neighbors and for a block of 64 columns at once. It
// catches up on the rows that it missed, or is counted afresh if that's less work. Neither costs
// more than following every row would have, apart from its first use in a band.

import ./marks
import ./scan { Level, Radius, Scan, window_side }
import ./tile { Position, Row, Tile, lanes }

// Neighboring levels are usually needed together, and eight cost little more to count than one.
const group_size = marks.level_count
const group_count = 256 / group_size

// A count may wrap on its way, as when rows enter a full column before others leave. The result is
// exact as long as the true count fits.
type Count = u16

// One level of 64 columns.
pub type Counts = [Count; lanes]

inline fn group_of(grey: Level) -> Int { (grey - 1) / group_size }

inline fn place_of(grey: Level) -> Int { (grey - 1) % group_size }

// How much a count has grown from the row above a tile to each of its rows.
pub type Growth = [i32; tile.height]

// Some levels of 64 columns, and the top of the tiles that they're right for. A block seldom needs
// more than a few of its groups, so the others have no levels stored.
type Group { levels: List<Counts>, top: Size } where levels.size == 0 or levels.size == group_size

// The pixels that enter and leave 64 columns on their way down the tiles, and their levels.
type Block { entering: Tile, leaving: Tile, groups: [Group; group_count] }

pub type Columns { scan: Scan, radius: Radius, top: Size, blocks: List<Block> }
  where blocks.size == scan.width.ceil_div(lanes)

pub fn Columns.new(scan: Scan, radius: Radius) -> Columns {
  proved require window_side(radius) <= Count.max_value()

  blocks = List.filled_by(scan.width.ceil_div(lanes), _ => Block {
    entering: tile.blank(),
    leaving: tile.blank(),
    groups: [Group { levels: [], top: 0 }; group_count],
  })

  Columns { scan, radius, top: 0, blocks }
}

// Moves down to the tiles whose first row is `top`.
pub simd fn Columns.move_to(edit self, top: Size) {
  @top = top
  for number, edit block in @blocks {
    @scan.copy_block(number * lanes, top + @radius, edit block.entering)
    @scan.copy_block(number * lanes, top - @radius - 1, edit block.leaving)
  }
}

// Returns one level of the columns from x onward. Past either side, the nearest one is repeated.
pub inline fn Columns.counts_from(edit self, grey: Level, x: Position) -> Counts {
  last = @scan.width - 1
  number = x.clamp(0, last) / lanes
  var both = [u16(0); 2 * lanes]
  left = @level(grey, number)
  for k in 0..lanes { both[k] = left[k] }
  right = @level(grey, (x + lanes - 1).clamp(0, last) / lanes)
  for k in 0..lanes { both[lanes + k] = right[k] }
  tile.lanes_from(both.first_items(@scan.width - number * lanes), x - number * lanes)
}

// Adds up one level of the columns in `from..to`. Past either side, the nearest one is repeated.
// The largest windows' totals wrap around to negative numbers.
pub inline fn Columns.total(edit self, grey: Level, from: Position, to: Position) -> i32 {
  width = @scan.width
  var total = i32(0)
  if max(from, 0) < min(to, width) { total = @total_inside(grey, max(from, 0), min(to, width)) }
  if from < 0 {
    total +%= @total_inside(grey, 0, 1) *% i32.wrap(min(to, 0) - from)
  }

  if to > width {
    total +%= @total_inside(grey, width - 1, width) *% i32.wrap(to - max(from, width))
  }

  total
}

simd fn Columns.total_inside(edit self, grey: Level, from: Size, to: Size) -> i32 {
  require from < to <= @scan.width

  var sums = [i32(0); lanes / 2], total = i32(0)
  for number in from / lanes..to.ceil_div(lanes) {
    counts = @level(grey, number)
    inside = lane_mask(from - number * lanes, to - number * lanes)
    var kept = [u16(0); lanes]
    for k in 0..lanes {
      kept[k] = if (inside >> k) & 1 == 1 { counts[k] } else { 0 }
    }

    for k in 0..lanes / 2 { sums[k] +%= i32(kept[2 * k]) + i32(kept[2 * k + 1]) }
  }

  for k in 0..lanes / 2 { total +%= sums[k] }
  total
}

// Returns how much that total has grown by each of the tiles' rows.
pub inline fn Columns.growth(self, grey: Level, from: Position, to: Position) -> Growth {
  width = @scan.width
  var growth = [i32(0); tile.height], start = max(from, 0)
  while start < min(to, width) {
    end = min(start.round_down(lanes) + max_blocks * lanes, min(to, width))
    @add_growth(grey, start, end, 1, edit growth)
    start = end
  }

  if from < 0 { @add_growth(grey, 0, 1, min(to, 0) - from, edit growth) }
  if to > width {
    @add_growth(grey, width - 1, width, to - max(from, width), edit growth)
  }

  growth
}

// Each block changes a lane by at most 1, so one that starts at this number stays below 16.
const max_blocks = 7

simd fn Columns.add_growth(
  self,
  grey: Level,
  from: Size,
  to: Size,
  copies: Int,
  edit growth: Growth,
) {
  require from < to <= @scan.width, to.ceil_div(lanes) - from / lanes <= max_blocks

  var changes = [[u8(max_blocks); lanes]; tile.height]
  for number in from / lanes..to.ceil_div(lanes) {
    // A column outside the range is counted from 0, so that what enters it cancels what leaves.
    inside = lane_mask(from - number * lanes, to - number * lanes)
    var least = [u8(0); lanes]
    for k in 0..lanes {
      least[k] = if (inside >> k) & 1 == 1 { grey } else { 0 }
    }

    block = @blocks[number]
    for i in 0..tile.height {
      for k in 0..lanes { changes[i][k] +%= u8(block.entering[i][k] >= least[k]) }
      for k in 0..lanes { changes[i][k] -%= u8(block.leaving[i][k] >= least[k]) }
    }
  }

  var sums = tile.row_sums(changes)
  for i in 0..tile.height { sums[i] -= max_blocks * lanes }
  for power in 0..4 {
    earlier = tile.moved_right(sums, 1 << power, 0)
    for i in 0..tile.height { sums[i] +%= earlier[i] }
  }

  for i in 0..tile.height { growth[i] +%= sums[i] *% i32.wrap(copies) }
}

// Returns a bit for each lane that's in `from..to`.
inline fn lane_mask(from: Int, to: Int) -> u64 {
  require from < lanes, to > 0

  (u64.max_value() <<% max(from, 0)) & (u64.max_value() >> max(lanes - to, 0))
}

// Brings a level of one block up to date, and returns it.
inline fn Columns.level(edit self, grey: Level, number: Size) -> Counts {
  require number < @blocks.size

  edit group = @blocks[number].groups[group_of(grey)]
  if group.levels.is_empty() or group.top != @top {
    rows = Rows { scan: @scan, x: number * lanes, base: u8(group_of(grey) * group_size) }
    group.move_to(@top, @radius, rows)
  }

  group.levels[place_of(grey)]
}

simd fn Group.move_to(edit self, top: Size, radius: Radius, rows: Rows) {
  require rows.x < rows.scan.width
  claim @levels.size == group_size

  if @levels.is_empty() or top - @top > radius {
    @levels.clear()
    @levels.grow_to(group_size, [u16(0); lanes])
    rows.add(top - radius - 1, top + radius, 1, edit @levels)
  } else {
    rows.add(@top + radius, top + radius, 1, edit @levels)
    rows.add(@top - radius - 1, top - radius - 1, -1, edit @levels)
  }

  @top = top
}

// The rows of the block that starts at x, to be counted for the group that's just above `base`.
data Rows { scan: Scan, x: Size, base: u8 }

// Adds the rows in `from..to`, or subtracts them if the sign is -1. An edge row is counted once for
// all of its repeats, so a radius costs nothing beyond the scan.
inline fn Rows.add(self, from: Int, to: Int, sign: Int, edit levels: [Counts]) {
  require @x < @scan.width, levels.size == group_size

  height = @scan.height
  padded_from = unpadded_rows(@scan)
  end = min(to, padded_from)
  for start in max(from, 0)..end by max_run {
    @add_run(start, min(start + max_run, end), sign, edit levels)
  }

  for y in max(from, padded_from)..min(to, height) { @add_copies(y, sign, edit levels) }
  if from < 0 { @add_copies(0, sign * (min(to, 0) - from), edit levels) }
  if to > height {
    @add_copies(height - 1, sign * (to - max(from, height)), edit levels)
  }
}

// A block's spare lanes run on into the rows below it. Returns how many rows have enough of those.
fn unpadded_rows(scan: Scan) -> Size {
  if scan.stride >= lanes { scan.height - 1 } else { max(scan.height - lanes, 0) }
}

// This many rows can be counted in bytes, and eight at a time.
const max_run = 248

// The processor doesn't follow a stride as long as a row, so it's asked to fetch this far ahead.
const rows_ahead = 32

// A call in here would push the counts out of their registers.
simd fn Rows.add_run(self, from: Size, to: Size, sign: Int, edit levels: [Counts]) {
  require @x < @scan.width, to <= unpadded_rows(@scan), to - from <= max_run
  require levels.size == group_size

  var digits = [[u8(0); lanes]; 8]
  rest = to - (to - from) % 8
  for y in from..rest by 8 {
    var rows = [[u8(0); lanes]; 8]
    for i in 0..8 { rows[i] = @marks_in(y + i) }
    marks.add_eight(edit digits, rows)
  }

  for y in rest..to { marks.add_one(edit digits, @marks_in(y)) }
  counts = marks.by_level(digits)
  for j in 0..group_size {
    for k in 0..lanes { levels[j][k] +%= u16(counts[j][k]) *% u16.wrap(sign) }
  }
}

inline fn Rows.marks_in(self, y: Size) -> Row {
  require @x < @scan.width, y < unpadded_rows(@scan)

  at = y * @scan.stride + @x
  var pixels = [u8(0); lanes]
  for k in 0..lanes { pixels[k] = @scan.pixels[at + k] }

  @scan.pixels.prefetch(at + lanes - 1 + rows_ahead * @scan.stride)
  marks.of(pixels, @base)
}

simd fn Rows.add_copies(self, y: Size, copies: Int, edit levels: [Counts]) {
  require levels.size == group_size

  row = tile.lanes_from(@scan.row(y), @x)
  for j in 0..group_size {
    for k in 0..lanes {
      levels[j][k] +%= if row[k] > @base | u8(j) { u16.wrap(copies) } else { 0 }
    }
  }
}
