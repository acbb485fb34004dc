// What the filter's counts stand for. This is only for claims, so none of it runs, and its
// arithmetic is exact.
//
// Every count is a difference of running totals, which are defined on both sides of 0. So cutting a
// range in two, or moving one of its ends, is plain arithmetic and needs no lemma.

part proofs/model

import ./scan { Scan }

// Past any border, the nearest pixel is repeated.
pub spec fn pixel(scan: Scan, x: Int, y: Int) -> u8 {
  opaque

  scan.pixels[nearest(y, scan.height) * scan.stride + nearest(x, scan.width)]
}

pub inline spec fn nearest(at: Int, size: Int) -> Int { max(min(at, size - 1), 0) }

// The pixels of the columns in `left..right`, in the rows that a window at y covers.
pub spec fn pixels_of(scan: Scan, radius: Int, left: Int, right: Int, y: Int) -> List<u8> {
  opaque

  range_list(left, right).flat_map(x => column_of(scan, x, y - radius, y + radius + 1))
}

pub spec fn column_of(scan: Scan, x: Int, from: Int, to: Int) -> List<u8> {
  opaque

  range_list(from, to).map(y => pixel(scan, x, y))
}

// The middle value of the window at (x, y), once it's sorted.
pub spec fn median(scan: Scan, radius: Int, x: Int, y: Int) -> u8 {
  opaque

  middle(pixels_of(scan, radius, x - radius, x + radius + 1, y))
}

pub spec fn middle(values: [u8]) -> u8 {
  if 0 < values.size <= 1 << 32 { values.sorted()[values.size / 2] } else { 0 }
}

// What one pixel adds to a level.
pub inline spec fn hit(scan: Scan, grey: Int, x: Int, y: Int) -> Int {
  if pixel(scan, x, y) >= grey { 1 } else { 0 }
}

// The running total of a level down column x, from row 0 to just above row y.
pub spec fn down(scan: Scan, grey: Int, x: Int, y: Int) -> Int {
  opaque

  decreases max(y, -y)

  if y == 0 { return 0 }
  if y > 0 {
    return down(scan, grey, x, y - 1) + hit(scan, grey, x, y - 1)
  }

  down(scan, grey, x, y + 1) - hit(scan, grey, x, y)
}

// One level of column x's histogram, for the windows in row y.
pub inline spec fn column(scan: Scan, radius: Int, grey: Int, x: Int, y: Int) -> Int {
  down(scan, grey, x, y + radius + 1) - down(scan, grey, x, y - radius)
}

// The running total of those, from column 0 to just left of column x.
pub spec fn along(scan: Scan, radius: Int, grey: Int, x: Int, y: Int) -> Int {
  opaque

  decreases max(x, -x)

  if x == 0 { return 0 }
  if x > 0 {
    return along(scan, radius, grey, x - 1, y) + column(scan, radius, grey, x - 1, y)
  }

  along(scan, radius, grey, x + 1, y) - column(scan, radius, grey, x, y)
}

// One level of the columns in `from..to`, added up.
pub inline spec fn span(scan: Scan, radius: Int, grey: Int, from: Int, to: Int, y: Int) -> Int {
  along(scan, radius, grey, to, y) - along(scan, radius, grey, from, y)
}

// One level of the window at (x, y).
pub inline spec fn count(scan: Scan, radius: Int, grey: Int, x: Int, y: Int) -> Int {
  span(scan, radius, grey, x - radius, x + radius + 1, y)
}

// The number of a window's pixels that sort after its median.
pub spec fn half(radius: Int) -> Int { (2 * radius + 1) * (2 * radius + 1) / 2 }

// Two numbers have the same low 32 bits.
pub inline spec fn is_congruent(a: Int, b: Int) -> Bool { (a - b).floor_mod(1 << 32) == 0 }

// `wrapped` is what 32-bit arithmetic makes of a number, so they're equal if that fits.
pub inline spec fn wraps_to(exact: Int, wrapped: i32) -> Bool { is_congruent(exact, wrapped) }
