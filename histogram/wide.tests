import random
import ../tests/heap
import ../tests/plain

// Filters a scan of one row. Each window is that row's pixels several times over, so it has the
// same median as they do.
fn medians_of(row: [u8], radius: Radius) -> List<u8> {
  var output = List.filled(row.size, u8(0))
  filter_band<i32>(Scan(row, width: row.size, height: 1), radius, 0, edit output)
  output
}

test "a row, worked by hand" {
  expect medians_of([9, 200, 3, 40, 41], 0) == [9, 200, 3, 40, 41]
  expect medians_of([9, 200, 3, 40, 41], 1) == [9, 9, 40, 40, 41]
  expect medians_of([9, 200, 3, 40, 41], 2) == [9, 9, 40, 41, 41]
}

// The gaps run from well under the radius, where a level catches up, to well over it, where it's
// added up afresh.
test "a level is right again after the median has been away, for any distance" {
  radius = each(0, 6, 62, 63, 130)
  var rng = random.new(radius)
  for gap in [1, 20, 63, 140, 200, 270, 400] {
    dark = List.filled_by(150, _ => u8(16 + rng.below(4)))
    row = dark + List.filled_by(gap, _ => u8(224 + rng.below(4))) + dark.reversed()
    for x, found in medians_of(row, radius) {
      around = List.filled_by(2 * radius + 1, i => row[(x - radius + i).clamp(0, row.size - 1)])
      expect found == around.sorted()[radius]
    }
  }
}

// Levels come and go from tile to tile, so each is met with and without a lid, and with its side
// just to the left, some way back, or too far back.
test "a patchwork of many tiles matches a plain count" (seed: u32) {
  (width, height) = (400, 70)
  var rng = random.new(seed), output = List.filled(width * height, u8(0))
  radius = [11, 30, 64, 130][rng.below(4)]
  shades = List.filled_by(64, _ => [20, 81, 142][rng.below(3)])
  pixels = List.filled_by(width * height, i => {
    u8(shades[i / width / 20 * 8 + i % width / 50] + rng.below(6))
  })

  filter_band<i16>(Scan(pixels, width, height), radius, 0, edit output)
  expect output == plain.slid_medians(pixels, width, height, radius)
}

test "strips leave no seams" {
  (width, height) = (4200, 3)
  radius = each(11, 130)
  var rng = random.new(radius), output = List.filled(width * height, u8(0))
  pixels = List.filled_by(width * height, i => u8(i % width / 20 + rng.below(30)))
  filter_band<i16>(Scan(pixels, width, height), radius, 0, edit output)
  expect output == plain.slid_medians(pixels, width, height, radius)
}

// Only a band of whole tiles leaves lids that the next one can use.
test "a strip carries on from one band to the next" {
  (width, height) = (150, 70)
  (radius, rows) = each((11, 1), (11, 16), (40, 21), (130, 32))
  var rng = random.new(rows), output = List.filled(width * height, u8(0))
  pixels = List.filled_by(width * height, i => u8(i / width + i % width / 3 + rng.below(30)))
  var strip = Strip<i16>(Scan(pixels, width, height), radius, 0, width)
  for top in 0..height by rows {
    strip.filter(top, edit output[top * width..min(top + rows, height) * width])
  }

  expect output == plain.slid_medians(pixels, width, height, radius)
}

// Filters the first rows of a flat scan, as one band.
fn bytes_for_band(width: Size, height: Size, rows: Size, radius: Radius) -> Int {
  pixels = List.filled(width * height, u8(100))
  var band = List.filled(width * rows, u8(0))
  heap.bytes_allocated(() => filter_band<i32>(Scan(pixels, width, height), radius, 0, edit band))
}

test "a band's memory depends on neither its own height nor the scan's" {
  radius = each(11, 244, scan.max_radius)
  least = bytes_for_band(2, height: 1, rows: 1, radius)
  expect least > 0
  expect bytes_for_band(2, height: 2_000_000, rows: 1, radius) == least
  expect bytes_for_band(2, height: 2000, rows: 2000, radius) == least
}

test strip_width {
  1, 16        => 63
  4200, 130    => 1449
  12_000, 16   => 1512
  12_000, 1000 => 6048
}
