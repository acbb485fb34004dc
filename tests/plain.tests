test "the plain medians agree" (pixels: [u8; 12], reach: u8) {
  radius = Int(reach) % 7
  expect counted_medians(pixels, 4, 3, radius) == sorted_medians(pixels, 4, 3, radius)
  expect slid_medians(pixels, 4, 3, radius) == sorted_medians(pixels, 4, 3, radius)
}
