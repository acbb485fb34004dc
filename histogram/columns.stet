// A histogram for each column of a scan, of the rows that a window covers. They're kept for the row
// just above a row of tiles.
//
// Level g of a histogram counts the pixels whose grey is at least g. A level is only brought up to
// date when it's asked for, along with three neighbors and for a block of 64 columns at once. It
// catches up on the rows that it missed, or is counted afresh if that's less work. Neither costs
// more than following every row would have, apart from its first use in a band.

import masks
import cpu/simd512
import ./scan { Radius, Scan }
import ./tile { Tile, lanes }

// Neighboring levels are usually needed together, and counting four of them takes about as long as
// fetching the pixels does.
const group_size = 4
const group_count = 256 / group_size

// One level of 64 columns. Counts wrap, but the tallest window has only 65,535 rows.
pub type Counts = [u16; lanes]

type Group = [Counts; group_size]

// A count for each of a tile's rows. The largest windows' counts wrap around to negative numbers.
pub type Totals = [i32; tile.height]

// Where a group is stored, if it has ever been needed, and the top of the tiles that it's right
// for.
data Entry { slot: Int, top: Int }

// The pixels that enter and leave 64 columns on their way down the tiles, and their levels.
type Block { entering: Tile, leaving: Tile, entries: [Entry; group_count] }

pub type Columns {
  scan: Scan,
  radius: Radius,
  top: Size,
  blocks: List<Block>,

  // A block seldom needs more than a few of its groups, so they're only stored once they're used.
  groups: List<Group>,
} where blocks.size == scan.width.ceil_div(lanes)

pub fn Columns.new(scan: Scan, radius: Radius) -> Columns {
  unused = Entry { slot: -1, top: -radius - 1 }
  block = Block { entering: tile.blank(), leaving: tile.blank(), entries: [unused; group_count] }
  blocks = List.filled(scan.width.ceil_div(lanes), block)
  Columns { scan, radius, top: 0, blocks, groups: [] }
}

// Moves down to the tiles whose first row is `top`.
pub simd fn Columns.move_to(edit self, top: Size) {
  simd512.enable()

  @top = top
  for number, edit block in @blocks {
    @scan.copy_block(number * lanes, top + @radius, edit block.entering)
    @scan.copy_block(number * lanes, top - @radius - 1, edit block.leaving)
  }
}

// Returns one level of the columns from x onward. Past either side, the nearest one is repeated.
pub inline fn Columns.counts_from(edit self, grey: u8, x: Int) -> Counts {
  last = @scan.width - 1
  number = x.clamp(0, last) / lanes
  left = @fresh_slot(grey, number)
  right = @fresh_slot(grey, (x + lanes - 1).clamp(0, last) / lanes)

  var both = [u16(0); 2 * lanes]
  for k in 0..lanes { both[k] = @groups[left][grey % group_size][k] }
  for k in 0..lanes { both[lanes + k] = @groups[right][grey % group_size][k] }
  tile.lanes_from(both.first_items(@scan.width - number * lanes), x - number * lanes)
}

// Adds up one level of the columns in `from..to`, as they are in each of the tiles' rows. Past
// either side, the nearest column is repeated.
pub inline fn Columns.totals(edit self, grey: u8, from: Int, to: Int) -> Totals {
  width = @scan.width
  (start, end) = (max(from, 0), min(to, width))
  var totals = [i32(0); tile.height]
  if start < end { @add_columns(grey, start, end, 1, edit totals) }
  if from < 0 { @add_columns(grey, 0, 1, min(to, 0) - from, edit totals) }
  if to > width {
    @add_columns(grey, width - 1, width, to - max(from, width), edit totals)
  }

  totals
}

simd fn Columns.add_columns(
  edit self,
  grey: u8,
  from: Size,
  to: Size,
  copies: Int,
  edit totals: Totals,
) {
  require from < to <= @scan.width

  simd512.enable()

  var above = [i32(0); lanes], changes = [0; tile.height]
  for number in from / lanes..to.ceil_div(lanes) {
    slot = @fresh_slot(grey, number)
    counts = @groups[slot][grey % group_size]
    (start, end) = (u8(max(from - number * lanes, 0)), u8(min(to - number * lanes, lanes)))

    // A column outside the range is counted from 0, so that what enters it cancels what leaves.
    var least = [u8(0); lanes]
    for k in 0..lanes {
      least[k] = if start <= u8(k) < end { grey } else { 0 }
    }

    for k in 0..lanes {
      above[k] +%= if start <= u8(k) < end { counts[k] } else { 0 }
    }

    block = @blocks[number]
    for i in 0..tile.height {
      changes[i] +%= masks.bitmask_x64(k => block.entering[i][k] >= least[k]).count_ones()
        - masks.bitmask_x64(k => block.leaving[i][k] >= least[k]).count_ones()
    }
  }

  var total = i32(0)
  for k in 0..lanes { total +%= above[k] }
  for i in 0..tile.height {
    total +%= i32.wrap(changes[i])
    totals[i] +%= total *% i32.wrap(copies)
  }
}

// Brings a level of one block up to date, and returns where its group is.
inline fn Columns.fresh_slot(edit self, grey: u8, number: Size) -> Int {
  require number < @blocks.size

  if @blocks[number].entries[grey / group_size].top != @top { @update(grey, number) }
  @blocks[number].entries[grey / group_size].slot
}

simd fn Columns.update(edit self, grey: u8, number: Size) {
  require number < @blocks.size

  simd512.enable()

  edit entry = @blocks[number].entries[grey / group_size]
  if entry.slot < 0 {
    entry.slot = @groups.size
    @groups.push([[u16(0); lanes]; group_size])
  }

  edit group = @groups[entry.slot]
  (top, radius, was) = (@top, @radius, entry.top)
  rows = Rows { scan: @scan, x: number * lanes, lowest: grey.round_down(group_size) }
  if top - was > radius {
    group = [[u16(0); lanes]; group_size]
    rows.add(top - radius - 1, top + radius, 1, edit group)
  } else {
    rows.add(was + radius, top + radius, 1, edit group)
    rows.add(was - radius - 1, top - radius - 1, -1, edit group)
  }

  entry.top = top
}

// The rows of the block that starts at x, to be counted for the group that starts at `lowest`.
data Rows { scan: Scan, x: Size, lowest: u8 }

// Adds the rows in `from..to`, or subtracts them if the sign is -1. An edge row is counted once for
// all of its repeats, so a radius costs nothing beyond the scan.
inline fn Rows.add(self, from: Int, to: Int, sign: Int, edit group: Group) {
  height = @scan.height
  end = min(to, height)
  for first in max(from, 0)..end by 255 {
    @add_copies(first, min(first + 255, end), sign, edit group)
  }

  if from < 0 { @add_copies(0, 1, sign * (min(to, 0) - from), edit group) }
  if to > height {
    @add_copies(height - 1, height, sign * (to - max(from, height)), edit group)
  }
}

simd fn Rows.add_copies(self, from: Size, to: Size, copies: Int, edit group: Group) {
  require to <= @scan.height, to - from <= 255

  simd512.enable()

  // The last block's spare lanes run on into the next row. Their counts are never used.
  var counts = [[u8(0); lanes]; group_size]
  for y in from..to {
    pixels = tile.lanes_from(@scan.pixels, y * @scan.width + @x)
    for j in 0..group_size { tile.count_in(edit counts[j], pixels, @lowest | u8(j)) }
  }

  for j in 0..group_size {
    for k in 0..lanes { group[j][k] +%= u16(counts[j][k]) *% u16.wrap(copies) }
  }
}
