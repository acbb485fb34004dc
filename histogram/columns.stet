// A histogram for each column of a scan, of the rows that the window now covers.
//
// A pixel's high four bits choose its coarse bin, and its low four bits choose a fine bin inside
// that one. So each column has one coarse tally and sixteen fine ones.

import ./scan { Radius, Scan, window_side }
import ./tally { Bin, Count, Tally, bin_count, single }

// The fine tallies are grouped by coarse bin and not by column, since the window reads along one
// bin at a time, and neighboring pixels mostly share a bin.
pub type Columns<N: Count> { pub readonly coarse: List<Tally<N>>, fine: List<Tally<N>> }
  where coarse.size > 0, fine.size == bin_count * coarse.size

// Counts the rows of the windows that are centered on row y.
pub fn Columns.around(scan: Scan, y: Size, radius: Radius) -> Columns<N> {
  require y < scan.height
  proved require window_side(radius) <= N.limit
  claim result.coarse.size == scan.width

  var columns = Columns<N> {
    coarse: List.filled(scan.width, tally.empty<N>()),
    fine: List.filled(bin_count * scan.width, tally.empty<N>()),
  }

  // An edge row is added once for all of its repeats, so a radius costs nothing beyond the scan.
  bottom = scan.height - 1
  for row in max(y - radius, 0)..=min(y + radius, bottom) {
    var copies = 1
    if row == 0 { copies += radius - y }
    if row == bottom { copies += y + radius - bottom }
    columns.add_row(scan.row(row), N.wrap(copies))
  }

  columns
}

// Moves the windows' centers down to row y, from the row above it.
pub fn Columns.move_down_to(edit self, scan: Scan, y: Size, radius: Radius) {
  require scan.width == @coarse.size

  @exchange_rows(scan.row(y - radius - 1), scan.row(y + radius))
}

// Returns each column's fine tally for one coarse bin.
pub inline fn Columns.fine_for(self, bin: Bin) -> [Tally<N>] { @fine.chunk(bin, @coarse.size) }

simd fn Columns.add_row(edit self, row: [u8], copies: N) {
  require row.size == @coarse.size

  for x, pixel in row {
    tally.add_copies(edit @coarse[x], single[coarse_bin(pixel)], copies)
    tally.add_copies(edit @fine[coarse_bin(pixel) * row.size + x], single[fine_bin(pixel)], copies)
  }
}

simd fn Columns.exchange_rows(edit self, leaving: [u8], entering: [u8]) {
  require leaving.size == @coarse.size, entering.size == @coarse.size

  width = @coarse.size
  for x in 0..width {
    left = leaving[x]
    entered = entering[x]
    tally.exchange(edit @coarse[x], single[coarse_bin(left)], single[coarse_bin(entered)])
    tally.subtract(edit @fine[coarse_bin(left) * width + x], single[fine_bin(left)])
    tally.add(edit @fine[coarse_bin(entered) * width + x], single[fine_bin(entered)])
  }
}

inline fn coarse_bin(pixel: u8) -> Bin { Int(pixel >> 4) }

inline fn fine_bin(pixel: u8) -> Bin { Int(pixel & 15) }
