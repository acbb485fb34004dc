// Slides the window along one row, and reads off each pixel's median.
//
// The window's coarse tally follows every step. Of its sixteen fine tallies, only the one that
// holds the median does, and the others stay where they were last needed. When the median moves to
// another coarse bin, that bin's tally catches up, or is added up afresh if that's less work.
// Neither costs more than the steps that the tally missed, apart from its first use in a row. So a
// row takes at most a fixed amount of work for each pixel, whatever the radius is.

import ./columns { Columns }
import ./scan { Radius, window_area }
import ./tally { Count, Tally, bin_count }

// Writes the medians of the row that the columns are centered on. The window counts in Total.
pub simd fn write_medians<N: Count, Total: Count>(
  columns: Columns<N>,
  radius: Radius,
  edit output: [u8],
) {
  require output.size == columns.coarse.size
  proved require window_area(radius) <= Total.limit

  middle = Total.wrap(window_area(radius) / 2)
  var coarse = sum_at<N, Total>(columns.coarse, 0, radius)

  // Each fine tally, and the x that it's right for. At first they're all too far back to be reused.
  var parked = [tally.empty<Total>(); bin_count], parked_at = [-radius - 1; bin_count]

  // The median's rank within each coarse bin. This is separate from `coarse` because an array
  // that's indexed by a variable is kept in memory, and `coarse` has to stay in a register.
  var ranks = tally.empty<Total>()

  var x: Size = 0
  while x < output.size {
    invariant every at in parked_at { at == -radius - 1 or 0 <= at <= x }

    bins_reached = tally.bins_reached(coarse, middle)
    bin = tally.bin_at(coarse, middle)
    fine_columns = columns.fine_for(bin)

    var fine = parked[bin]
    if x - parked_at[bin] > radius {
      fine = sum_at<N, Total>(fine_columns, x, radius)
    } else {
      for missed in parked_at[bin]..x { step_from(edit fine, fine_columns, missed, radius) }
    }

    // This runs for as long as the median stays in the same coarse bin.
    while x < output.size {
      for k in 0..bin_count { ranks[k] = middle.minus(coarse[k]) }
      output[x] = u8(bin * bin_count + tally.bin_at(fine, ranks[bin]))

      step_from(edit coarse, columns.coarse, x, radius)
      step_from(edit fine, fine_columns, x, radius)
      x += 1
      if tally.bins_reached(coarse, middle) != bins_reached { break }
    }

    parked[bin] = fine
    parked_at[bin] = x
  }
}

// Adds up the columns of the window at x. Past either side, the nearest column is repeated.
inline fn sum_at<N: Count, Total: Count>(
  columns: [Tally<N>],
  x: Size,
  radius: Radius,
) -> Tally<Total> {
  require x < columns.size

  last = columns.size - 1
  var sum = tally.empty<Total>()
  for column in columns[max(x - radius, 0)..min(x + radius, last) + 1] {
    tally.add(edit sum, column)
  }

  if x < radius {
    tally.add_copies(edit sum, columns[0], Total.wrap(radius - x))
  }

  if x + radius > last {
    tally.add_copies(edit sum, columns[last], Total.wrap(x + radius - last))
  }

  sum
}

// Moves a window's tally from x to x + 1.
inline fn step_from<N: Count, Total: Count>(
  edit sum: Tally<Total>,
  columns: [Tally<N>],
  x: Size,
  radius: Radius,
) {
  require x < columns.size

  tally.exchange(
    edit sum,
    columns[max(x - radius, 0)],
    columns[min(x + radius + 1, columns.size - 1)],
  )
}
