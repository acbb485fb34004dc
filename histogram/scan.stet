// The picture that's filtered, and the sizes of the window that moves over it.

import ./model
import ./tile { Position, Row, Tile, lanes }

// A window of this radius has 65,535 * 65,535 pixels, and a larger one's wouldn't fit in a u32.
pub const max_radius = 32_767

pub type Radius = Int where 0 <= it <= max_radius

// A level of a histogram counts the pixels whose grey is at least this. They're all at least 0.
pub type Level = u8 where it > 0

// The pixels are borrowed, so nothing that's given a Scan can change them. Each row starts `stride`
// pixels after the one above.
pub data Scan { pixels: [u8], width: Size, height: Size, stride: Size }
  where 0 < width <= stride, height > 0, pixels.size == (height - 1) * stride + width

pub fn Scan.new(pixels: [u8], width: Size, height: Size) -> Scan {
  require width > 0, height > 0, pixels.size == width * height

  Scan { pixels, width, height, stride: width }
}

// Returns the columns in `from..to`, as a scan of their own.
pub fn Scan.crop(self, from: Size, to: Size) -> Scan {
  require from < to <= @width
  claim result.width == to - from and result.height == @height
  claim result.is_crop_of(self, from, to)

  Scan { ..self, pixels: @pixels[from..@pixels.size - (@width - to)], width: to - from }
}

pub spec fn Scan.is_crop_of(self, whole: Scan, from: Int, to: Int) -> Bool {
  0 <= from < to <= whole.width
    and @width == to - from
    and @height == whole.height
    and @stride == whole.stride
    and @pixels == whole.pixels[from..whole.pixels.size - (whole.width - to)]
}

// Returns row y. Above the top and below the bottom, the nearest row is repeated.
pub inline fn Scan.row(self, y: Int) -> [u8] {
  claim result.size == @width
  claim every x in 0..@width { result[x] == model.pixel(self, x, y) }

  start = y.clamp(0, @height - 1) * @stride
  @pixels[start..start + @width]
}

// Copies the pixels from (x, y) rightward and downward. Past any border, the nearest is repeated.
pub inline fn Scan.copy_block(self, x: Position, y: Position, edit block: [Row]) {
  claim every i in 0..block.size { @holds_row(block[i], x, y + i) }

  if 0 <= x <= @width - lanes {
    for i, edit into in block {
      row = @row(y + i)
      for k in 0..lanes { into[k] = row[x + k] }
      row.prefetch(x + tile.lookahead)
    }
  } else {
    for i, edit into in block { tile.copy_past_ends(@row(y + i), x, edit into) }
  }
}

// The row holds the pixels from (x, y) rightward.
pub spec fn Scan.holds_row(self, row: Row, x: Int, y: Int) -> Bool {
  every k in 0..lanes { row[k] == model.pixel(self, x + k, y) }
}

// The tile's first `width` columns are the medians from (x, y) rightward and downward.
pub spec fn Scan.are_medians(self, medians: Tile, radius: Int, x: Int, y: Int, width: Int) -> Bool {
  every i in 0..tile.height {
    every k in 0..min(width, lanes) { medians[i][k] == model.median(self, radius, x + k, y + i) }
  }
}

// A band that starts at row `top` has its medians in columns `left..right` of its rows `from..to`.
pub spec fn Scan.has_medians(
  self,
  band: [u8],
  radius: Int,
  top: Int,
  left: Int,
  right: Int,
  from: Int,
  to: Int,
) -> Bool {
  every y in max(from, 0)..min(to, band.size / @width) {
    every x in max(left, 0)..min(right, @width) {
      tile.at(band, @width, x, y) == model.median(self, radius, x, top + y)
    }
  }
}

// Writing a tile of medians spoils none of those above it or to its left.
pub proof fn Scan.one_more_tile(
  self,
  band: [u8],
  before: [u8],
  medians: Tile,
  radius: Int,
  top: Int,
  left: Int,
  right: Int,
  x: Int,
  y: Int,
  width: Int,
) {
  require band.size == before.size, 0 <= left <= x, width <= lanes
  require tile.is_written(band, before, medians, @width, x, y, tile.height),
    @are_medians(medians, radius, x, top + y, width)
  require @has_medians(before, radius, top, left, right, 0, y)
  require @has_medians(before, radius, top, left, x, y, y + tile.height)
  claim @has_medians(band, radius, top, left, right, 0, y)
  claim @has_medians(band, radius, top, left, x + width, y, y + tile.height)
}

// The number of pixels along one side of a window. It's always odd.
pub fn window_side(radius: Radius) -> Int { 2 * radius + 1 }

pub fn window_area(radius: Radius) -> Int { window_side(radius) * window_side(radius) }
