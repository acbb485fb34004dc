import random
import ../tests/plain

test "each radius matches sorting, across the seams between tiles" {
  radius = each(1..max_radius + 1)
  (width, height) = (lanes + 3, tile.height + 2)
  var rng = random.new(radius), output = List.filled(width * height, u8(0))
  pixels = List.filled_by(width * height, i => u8(i % width + i / width + rng.below(40)))
  filter_band(Scan(pixels, width, height), radius, 0, edit output)
  expect output == plain.sorted_medians(pixels, width, height, radius)
}

test "a window's count stops at 255, and doesn't wrap" {
  expect add_up<7>([u8(15); lanes])[0] == 225
  expect add_up<8>([u8(17); lanes])[0] == 255
  expect scan.window_area(max_radius) / 2 < 255
}
