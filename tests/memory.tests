// Working memory follows the scan's width, and nothing else can make it grow.

import glassplate { max_radius, median_into }
import sim

// This adds up all of the bands, though only those that are running hold memory at one time.
fn bytes_used(width: Int, height: Int, radius: Int) -> Int {
  pixels = List.filled_by(width * height, i => u8(i * 37 % 256))
  var output = List.filled(pixels.size, u8(0))
  sim.bytes_allocated(() => median_into(pixels, width, height, radius, edit output))
}

test "a band takes 272 bytes for each column, or 544 past radius 127" {
  for (radius, per_column) in [(0, 272), (127, 272), (128, 544), (max_radius, 544)] {
    expect per_column * 1000 <= bytes_used(1000, 8, radius) <= per_column * 1000 + 1024
  }
}

test "a taller scan takes no more memory, once it has all sixteen bands" {
  expect bytes_used(8, 20_000, 3) == bytes_used(8, 1024, 3)
  expect bytes_used(8, 20_000, 200) <= 16 * 544 * 8 + 1024
}
