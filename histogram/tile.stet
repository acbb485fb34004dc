// Medians are found for a tile of pixels at a time. Each of a tile's rows is one vector, with a
// pixel in each lane.

pub const lanes = 64

// A taller tile has a wider spread of medians, and so needs more levels of the histograms. A
// shorter one spends more of its time on starting each level.
pub const height = 16

// How many pixels to the right of a tile the processor is asked to fetch. A tile touches too many
// rows at once for it to see the pattern by itself.
pub const lookahead = 3 * lanes

pub type Row = [u8; lanes]
pub type Tile = [Row; height]

pub inline fn blank() -> Tile { [[u8(0); lanes]; height] }

// Writes a tile to a band whose rows are `width` long, with its top left corner at (x, y). What
// falls outside the band is left out.
pub inline fn write(medians: Tile, edit band: [u8], width: Size, x: Size, y: Size) {
  require x < width

  for row in 0..min(height, band.size / width - y) {
    edit rest = band.chunk(y + row, width)[x..]
    if rest.size >= lanes {
      for k in 0..lanes { rest[k] = medians[row][k] }
      rest.prefetch(lookahead)
    } else {
      rest.copy_from(medians[row][..rest.size])
    }
  }
}

// Adds 1 to each lane whose value is at least `least`. Counts wrap, so that a count of what entered
// less what left may be negative, and read as an i8.
pub inline fn count_in(edit counts: Row, values: Row, least: u8) {
  for k in 0..lanes {
    counts[k] = if values[k] >= least { counts[k] +% 1 } else { counts[k] }
  }
}

pub inline fn count_out(edit counts: Row, values: Row, least: u8) {
  for k in 0..lanes {
    counts[k] = if values[k] >= least { counts[k] -% 1 } else { counts[k] }
  }
}

// Adds up the first `width` lanes.
pub inline fn sum(counts: Row, width: Size) -> Int {
  var kept = [u8(0); lanes], total = 0
  for k in 0..lanes {
    kept[k] = if k < width { counts[k] } else { 0 }
  }

  for k in 0..lanes { total += kept[k] }
  total
}
