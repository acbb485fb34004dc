// Goes down some of a scan's rows, and holds only their latest medians. It's for a caller that has
// nowhere to put them all, and its memory doesn't grow with the number of rows.

import ./bands
import ./model
import ./scan { Radius, Scan }
import ./wide { Strip }

// Starting a wide window counts a whole window's height of rows, so the wide filter's strip is kept
// from one block to the next. There's a case for each of its kinds in `bands.Filter`.
type KeptStrip = not_kept | wide_i16(Strip<i16>) | wide_i32(Strip<i32>)

// The rows are filtered a block at a time, down to `bottom`. The newer block has the medians of the
// rows in `middle..end`, and the older one has those in `first..middle`.
pub type Descent {
  pub readonly scan: Scan,
  pub readonly radius: Radius,
  pub readonly block_height: Size,
  pub readonly bottom: Size,
  pub readonly first: Size,
  pub readonly middle: Size,
  pub readonly end: Size,
  older: List<u8>,
  newer: List<u8>,
  kept: KeptStrip,
} where block_height > 0, first <= middle <= end <= bottom <= scan.height
  claim is_block(@older, @scan, @radius, @first, @middle)
  claim is_block(@newer, @scan, @radius, @middle, @end)
  claim @kept.is_ready(@scan, @radius, @end)

// It holds no rows yet, and will go down those in `top..bottom`.
pub fn Descent.new(
  scan: Scan,
  radius: Radius,
  top: Size,
  bottom: Size,
  block_height: Size,
) -> Descent {
  require top <= bottom <= scan.height, block_height > 0
  claim identical(result.scan, scan) and result.radius == radius
  claim result.bottom == bottom and result.block_height == block_height
  claim result.first == top and result.middle == top and result.end == top

  // A single block is filtered in narrower strips, so a long, thin scan takes far less memory.
  kept: KeptStrip = if bottom - top <= block_height {
    :not_kept
  } else {
    match bands.filter_for(radius) {
      :copy_rows | :narrow => :not_kept
      :wide_i16 => :wide_i16(Strip<i16>(scan, radius, 0, scan.width))
      :wide_i32 => :wide_i32(Strip<i32>(scan, radius, 0, scan.width))
    }
  }

  Descent {
    scan,
    radius,
    block_height,
    bottom,
    first: top,
    middle: top,
    end: top,
    older: [],
    newer: [],
    kept,
  }
}

// Filters the next block, in place of the older one.
pub fn Descent.advance(edit self) {
  require @end < @bottom
  claim identical(@scan, old @scan) and @radius == old @radius
  claim @bottom == old @bottom and @block_height == old @block_height
  claim @first == old @middle and @middle == old @end
  claim @end == min(@middle + @block_height, @bottom)

  (@first, @middle, @end) = (@middle, @end, min(@end + @block_height, @bottom))
  swap(edit @older, edit @newer)
  size = (@end - @middle) * @scan.width
  @newer.truncate(size)
  @newer.grow_to(size, 0)
  match edit @kept {
    :not_kept => bands.filter_band(@scan, @radius, @middle, edit @newer)
    :wide_i16(strip) => strip.filter(@middle, edit @newer)
    :wide_i32(strip) => strip.filter(@middle, edit @newer)
  }
}

// Returns the medians of row y.
pub fn Descent.row(self, y: Size) -> [u8] {
  require @first <= y < @end
  claim result.size == @scan.width
  claim every x in 0..@scan.width { result[x] == model.median(@scan, @radius, x, y) }

  if y < @middle {
    @older.chunk(y - @first, @scan.width)
  } else {
    @newer.chunk(y - @middle, @scan.width)
  }
}

// The block has the medians of the rows in `from..to`.
spec fn is_block(block: [u8], scan: Scan, radius: Int, from: Int, to: Int) -> Bool {
  block.size == (to - from) * scan.width
    and scan.has_medians(block, radius, from, 0, scan.width, 0, to - from)
}

spec fn KeptStrip.is_ready(self, scan: Scan, radius: Radius, top: Int) -> Bool {
  match self {
    :not_kept => true
    :wide_i16(strip) => strip.is_ready(scan, radius, 0, scan.width, top)
    :wide_i32(strip) => strip.is_ready(scan, radius, 0, scan.width, top)
  }
}
