// Why a narrow window's counts decide its median, though they stop at 255.

part of narrow

inline spec fn Place.median(self, radius: Int, k: Int, i: Int) -> u8 {
  model.median(@scan, radius, @x + k, @y + i)
}

// The tile's true medians, in the order that `tile.listed` gives.
spec fn Place.medians(self, radius: Radius) -> List<u8> {
  opaque

  claim result.size == tile.height * tile_width(radius)
  claim every i in 0..result.size {
    result[i] == @median(radius, i / tile.height, i % tile.height)
  }

  range_list(0, tile.height * tile_width(radius))
    .map(i => @median(radius, i / tile.height, i % tile.height))
}

spec fn Place.is_copied(self, pixels: Pixels, radius: Radius) -> Bool {
  every i in 0..tile.height + 2 * radius {
    @scan.holds_row(pixels[i], @x - radius, @y - radius + i)
  }
}

// Each lane is the count of one column in the patch's rows `from..to`.
spec fn Place.has_counted(self, columns: Row, radius: Int, grey: Int, from: Int, to: Int) -> Bool {
  (left, top) = (@x - radius, @y - radius)
  every k in 0..lanes {
    columns[k]
      == model.down(@scan, grey, left + k, top + to) - model.down(@scan, grey, left + k, top + from)
  }
}

proof fn row_enters(
  place: Place,
  pixels: Pixels,
  columns: Row,
  before: Row,
  radius: Radius,
  grey: u8,
  from: Int,
  to: Int,
) {
  require 0 <= from <= to < tile.height + 2 * radius
  require place.is_copied(pixels, radius), place.has_counted(before, radius, grey, from, to)
  require every k in 0..lanes {
    columns[k] == (before[k] + Int(pixels[to][k] >= grey)).floor_mod(256)
  }

  claim place.has_counted(columns, radius, grey, from, to + 1)

  (scan, left, top) = (place.scan, place.x - radius, place.y - radius)
  prove every k in 0..lanes {
    columns[k]
      == model.down(scan, grey, left + k, top + to + 1)
        - model.down(scan, grey, left + k, top + from)
  } by {
    model.down_is_bounded(scan, grey, left + k, top + from, top + to)
  }
}

proof fn row_leaves(
  place: Place,
  pixels: Pixels,
  columns: Row,
  before: Row,
  radius: Radius,
  grey: u8,
  from: Int,
  to: Int,
) {
  require 0 <= from < to <= tile.height + 2 * radius
  require place.is_copied(pixels, radius), place.has_counted(before, radius, grey, from, to)
  require every k in 0..lanes {
    columns[k] == (before[k] - Int(pixels[from][k] >= grey)).floor_mod(256)
  }

  claim place.has_counted(columns, radius, grey, from + 1, to)

  (scan, left, top) = (place.scan, place.x - radius, place.y - radius)
  prove every k in 0..lanes {
    columns[k]
      == model.down(scan, grey, left + k, top + to)
        - model.down(scan, grey, left + k, top + from + 1)
  } by {
    model.down_is_bounded(scan, grey, left + k, top + from + 1, top + to)
  }
}

// The exact sum of the columns in `from..to`.
spec fn run(columns: Row, from: Int, to: Int) -> Int {
  opaque

  decreases to - from
  claim result >= 0

  if 0 <= from < to <= lanes { run(columns, from, to - 1) + columns[to - 1] } else { 0 }
}

// Each lane that has enough columns to its right holds their sum, or 255 if that's less.
spec fn are_runs(runs: Row, columns: Row, length: Int) -> Bool {
  opaque

  length > 0
    and every k in 0..lanes + 1 - length { runs[k] == min(run(columns, k, k + length), 255) }
}

spec fn is_joined(sum: Row, first: Row, first_length: Size, second: Row) -> Bool {
  opaque

  every k in 0..lanes - first_length { sum[k] == min(first[k] + second[k + first_length], 255) }
}

proof fn single_runs(columns: Row) { claim are_runs(columns, columns, 1) }

proof fn runs_join(
  columns: Row,
  sum: Row,
  first: Row,
  first_length: Size,
  second: Row,
  second_length: Int,
) {
  about is_joined(sum, first, first_length, second), are_runs(second, columns, second_length)

  require is_joined(sum, first, first_length, second)
  require are_runs(first, columns, first_length), are_runs(second, columns, second_length)

  claim are_runs(sum, columns, first_length + second_length)
}

proof fn run_is_span(
  place: Place,
  columns: Row,
  radius: Radius,
  grey: u8,
  i: Int,
  from: Int,
  to: Int,
) {
  spec left = place.x - radius

  require 0 <= from <= to <= lanes, place.has_counted(columns, radius, grey, i, i + 2 * radius + 1)
  decreases to - from

  claim run(columns, from, to)
    == model.span(place.scan, radius, grey, left + from, left + to, place.y + i)

  if from < to { run_is_span(place, columns, radius, grey, i, from, to - 1) }
}

proof fn window_decides(
  place: Place,
  columns: Row,
  windows: Row,
  radius: Radius,
  grey: u8,
  k: Int,
  i: Int,
) {
  require 0 <= k < tile_width(radius),
    place.has_counted(columns, radius, grey, i, i + 2 * radius + 1)
  require are_runs(windows, columns, 2 * radius + 1)
  claim (windows[k] > model.half(radius)) == (place.median(radius, k, i) >= grey)

  run_is_span(place, columns, radius, grey, i, k, k + 2 * radius + 1)
  model.median_reaches(place.scan, radius, grey, place.x + k, place.y + i)
}

spec fn Place.has_raised(
  self,
  medians: Tile,
  before: Tile,
  radius: Radius,
  grey: u8,
  rows: Int,
) -> Bool {
  every i in 0..tile.height {
    every k in 0..tile_width(radius) {
      medians[i][k]
        == if i < rows and @median(radius, k, i) >= grey {
          max(before[i][k], grey)
        } else {
          before[i][k]
        }
    }
  }
}

// Each lane counts the medians in its first rows that reach the level.
spec fn Place.has_reached(self, reached: Row, radius: Radius, grey: u8, rows: Int) -> Bool {
  every k in 0..tile_width(radius) {
    reached[k] <= rows
      and reached[k]
        == search.reaching(@medians(radius), grey, tile.height * k + rows)
          - search.reaching(@medians(radius), grey, tile.height * k)
  }
}

proof fn lanes_add_up(place: Place, reached: Row, radius: Radius, grey: u8, n: Int) {
  require 0 <= n <= tile_width(radius), place.has_reached(reached, radius, grey, tile.height)
  decreases n
  claim reached[..n].sum() == search.reaching(place.medians(radius), grey, tile.height * n)

  if n > 0 { lanes_add_up(place, reached, radius, grey, n - 1) }
}

proof fn settled_patch(medians: Tile, place: Place, radius: Radius) {
  spec width = tile_width(radius)

  require tile.listed(medians, width) == place.medians(radius)

  claim place.scan.are_medians(medians, radius, place.x, place.y, width)

  prove every i in 0..tile.height {
    every k in 0..width { medians[i][k] == place.median(radius, k, i) }
  } by {
    prove tile.listed(medians, width)[tile.height * k + i] == medians[i][k]
  }
}
