import random
import ../tests/plain

type Side = Int where 1 <= it <= 12

test "bands of any height leave no seams" (
  width: Side,
  height: Side,
  rows_per_band: Side,
  seed: u32,
) {
  var rng = random.new(seed)
  pixels = rng.bytes(width * height)
  for radius in [0, 1, 3, 9, 11, 127, 128, 244] {
    var output = List.filled(pixels.size, u8(0))
    filter_in_bands(Scan(pixels, width, height), radius, rows_per_band, edit output)
    expect output == plain.counted_medians(pixels, width, height, radius)
  }
}

test "starting the bands counts each row at most four times, on average" (
  height: u32,
  radius: Radius,
) {
  band_count = Int(height).ceil_div(band_height(height, radius))
  expect band_count <= 32
  expect band_count * min(window_side(radius), height) <= 4 * Int(height)
}

// The limits above would also be met by one band, which would leave the other cores idle.
test band_height {
  4000, 8    => 128
  4000, 200  => 256
  4000, 1024 => 576
  4000, 2000 => 1008
  100, 8     => 64
}

test filter_for {
  0      => :copy_rows
  1      => :narrow
  10     => :narrow
  11     => :wide_i16
  243    => :wide_i16
  244    => :wide_i32
  32_767 => :wide_i32
}
