// Goes down some of a scan's rows, and holds only their latest medians. It's for a caller that has
// nowhere to put them all, and its memory doesn't grow with the number of rows.

import ./bands
import ./model
import ./narrow
import ./scan { Radius, Scan }
import ./slide
import ./wide { Strip }

// Starting a wide window counts a whole window's height of rows, so its counts are kept from one
// block to the next.
type Counts = not_kept | short(Strip<i16>) | long(Strip<i32>)

// The rows are filtered a block at a time, down to `bottom`. The newer block has the medians of the
// rows in `middle..end`, and the older one has those in `first..middle`.
pub type Descent {
  pub readonly scan: Scan,
  pub readonly radius: Radius,
  pub readonly block_height: Size,
  pub readonly bottom: Size,
  pub readonly first: Size,
  pub readonly middle: Size,
  pub readonly end: Size,
  older: List<u8>,
  newer: List<u8>,
  counts: Counts,
} where block_height > 0, first <= middle <= end <= bottom <= scan.height
  claim is_block(@older, @scan, @radius, @first, @middle)
  claim is_block(@newer, @scan, @radius, @middle, @end)
  claim @counts.are_ready(@scan, @radius, @end)

// It holds no rows yet, and will go down those in `top..bottom`.
pub fn Descent.new(
  scan: Scan,
  radius: Radius,
  top: Size,
  bottom: Size,
  block_height: Size,
) -> Descent {
  require top <= bottom <= scan.height, block_height > 0
  claim identical(result.scan, scan) and result.radius == radius
  claim result.bottom == bottom and result.block_height == block_height
  claim result.first == top and result.middle == top and result.end == top

  // A single block is filtered in narrower strips, so a long, thin scan takes far less memory.
  counts: Counts = if radius <= narrow.max_radius or bottom - top <= block_height {
    :not_kept
  } else if slide.largest_gain(radius) < i16.max_value() {
    :short(Strip<i16>(scan, radius, 0, scan.width))
  } else {
    :long(Strip<i32>(scan, radius, 0, scan.width))
  }

  Descent {
    scan,
    radius,
    block_height,
    bottom,
    first: top,
    middle: top,
    end: top,
    older: [],
    newer: [],
    counts,
  }
}

// Filters the next block, in place of the older one.
pub fn Descent.advance(edit self) {
  require @end < @bottom
  claim identical(@scan, old @scan) and @radius == old @radius
  claim @bottom == old @bottom and @block_height == old @block_height
  claim @first == old @middle and @middle == old @end
  claim @end == min(@middle + @block_height, @bottom)

  (@first, @middle, @end) = (@middle, @end, min(@end + @block_height, @bottom))
  swap(edit @older, edit @newer)
  size = (@end - @middle) * @scan.width
  @newer.truncate(size)
  @newer.grow_to(size, 0)
  match edit @counts {
    :not_kept => bands.filter_band(@scan, @radius, @middle, edit @newer)
    :short(strip) => strip.filter(@middle, edit @newer)
    :long(strip) => strip.filter(@middle, edit @newer)
  }
}

// Returns the medians of row y.
pub fn Descent.row(self, y: Size) -> [u8] {
  require @first <= y < @end
  claim result.size == @scan.width
  claim every x in 0..@scan.width { result[x] == model.median(@scan, @radius, x, y) }

  if y < @middle {
    @older.chunk(y - @first, @scan.width)
  } else {
    @newer.chunk(y - @middle, @scan.width)
  }
}

// The block has the medians of the rows in `from..to`.
spec fn is_block(block: [u8], scan: Scan, radius: Int, from: Int, to: Int) -> Bool {
  block.size == (to - from) * scan.width
    and scan.has_medians(block, radius, from, 0, scan.width, 0, to - from)
}

spec fn Counts.are_ready(self, scan: Scan, radius: Radius, top: Int) -> Bool {
  match self {
    :not_kept => true
    :short(strip) => strip.is_ready(scan, radius, 0, scan.width, top)
    :long(strip) => strip.is_ready(scan, radius, 0, scan.width, top)
  }
}
