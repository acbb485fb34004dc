// Medians are found for a tile of pixels at a time. Each of a tile's rows is one vector, with a
// pixel in each lane.

pub const lanes = 64

// A taller tile has a wider spread of medians, and so needs more levels of the histograms. A
// shorter one spends more of its time on starting each level.
pub const height = 16

// How many pixels to the right of a tile the processor is asked to fetch. A tile touches too many
// rows at once for it to see the pattern by itself.
pub const lookahead = 3 * lanes

// A column or a row. A window can reach past a scan's border, but not this far.
pub type Position = Int where -(1 << 57) <= it <= 1 << 57

pub type Row = [u8; lanes]
pub type Tile = [Row; height]

pub inline fn blank() -> Tile { [[u8(0); lanes]; height] }

// Returns the items from `start` onward. Past either end, the nearest one is repeated.
pub inline fn lanes_from<T: Plain>(items: [T], start: Position) -> [T; lanes] {
  require items.size > 0

  if start < 0 or start > items.size - lanes { return lanes_past_ends(items, start) }
  var found = [items[0]; lanes]
  for k in 0..lanes { found[k] = items[start + k] }
  found
}

fn lanes_past_ends<T: Plain>(items: [T], start: Position) -> [T; lanes] {
  require items.size > 0

  var found = [items[0]; lanes]
  copy_past_ends(items, start, edit found)
  found
}

pub simd fn copy_past_ends<T: Plain>(items: [T], start: Position, edit into: [T; lanes]) {
  require items.size > 0

  (from, to) = ((-start).clamp(0, lanes), (items.size - start).clamp(0, lanes))
  (first, last) = (items[0], items[items.size - 1])
  for k in 0..lanes {
    into[k] = if u8(k) < u8(from) { first } else { last }
  }

  if from < to { into[from..to].copy_from(items[start + from..start + to]) }
}

// Writes a tile to a band whose rows are `width` long, with its top left corner at (x, y). What
// falls outside the band is left out.
pub inline fn write(medians: Tile, edit band: [u8], width: Size, x: Size, y: Size) {
  require x < width

  for row in 0..min(height, band.size / width - y) {
    edit rest = band.chunk(y + row, width)[x..]
    if rest.size >= lanes {
      for k in 0..lanes { rest[k] = medians[row][k] }
      rest.prefetch(lookahead)
    } else {
      rest.copy_from(medians[row][..rest.size])
    }
  }
}

// Adds 1 to each lane whose value is at least `least`. Counts wrap, so that a count of what entered
// less what left may be negative, and read as an i8.
pub inline fn count_in(edit counts: Row, values: Row, least: u8) {
  for k in 0..lanes {
    counts[k] = if values[k] >= least { counts[k] +% 1 } else { counts[k] }
  }
}

pub inline fn count_out(edit counts: Row, values: Row, least: u8) {
  for k in 0..lanes {
    counts[k] = if values[k] >= least { counts[k] -% 1 } else { counts[k] }
  }
}

// Adds up the first `width` lanes.
pub inline fn sum(counts: Row, width: Size) -> Int {
  var kept = [u8(0); lanes], total = 0
  for k in 0..lanes {
    kept[k] = if k < width { counts[k] } else { 0 }
  }

  for k in 0..lanes { total += kept[k] }
  total
}

// Moves each item along by a distance, and fills the lanes that it leaves.
pub inline fn moved_right<T: Plain, n>(items: [T; n], distance: Size, fill: T) -> [T; n] {
  var moved = [fill; n]
  for k in 0..n {
    moved[k] = if k >= distance { items[k - distance] } else { fill }
  }

  moved
}

// Adds up each row. Sixteen lanes are added in a byte, so each has to be less than 16.
pub inline fn row_sums(take rows: Tile) -> [i32; height] {
  for i in 0..8 { rows[i] = halved(rows[2 * i], rows[2 * i + 1]) }
  for i in 0..4 { rows[i] = halved(rows[2 * i], rows[2 * i + 1]) }
  for i in 0..2 { rows[i] = halved(rows[2 * i], rows[2 * i + 1]) }
  all = halved(rows[0], rows[1])

  var sums = [i32(0); height]
  for i in 0..height {
    sums[i] = i32(all[4 * i]) + i32(all[4 * i + 1]) + i32(all[4 * i + 2]) + i32(all[4 * i + 3])
  }

  sums
}

// Fits two vectors into one, by adding each four lanes to the next four.
inline fn halved(first: Row, second: Row) -> Row {
  var both = [u8(0); 2 * lanes], even = [u8(0); lanes], odd = [u8(0); lanes]
  for k in 0..lanes { both[k] = first[k] }
  for k in 0..lanes { both[lanes + k] = second[k] }
  for k in 0..lanes { even[k] = both[k / 4 * 8 + k % 4] }
  for k in 0..lanes { odd[k] = both[k / 4 * 8 + k % 4 + 4] }
  for k in 0..lanes { even[k] +%= odd[k] }
  even
}
