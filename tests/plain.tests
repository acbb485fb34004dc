test "the plain medians agree" (pixels: [u8; 12], reach: u8) {
  radius = Int(reach) % 7
  expect counted_medians(pixels, 4, 3, radius) == sorted_medians(pixels, 4, 3, radius)
  expect slid_medians(pixels, 4, 3, radius) == sorted_medians(pixels, 4, 3, radius)
}

test "the plain retouching paints around a blemish, but not over a protected pixel" {
  pixels: List<u8> = [104, 90, 10, 92, 103]
  mask: List<u8> = [0, 1, 0, 0, 0]
  medians = List.filled(5, u8(100))
  output = retouched(pixels, medians, 5, dark_threshold: 20, light_threshold: 20, margin: 1, mask)
  expect output == [104, 90, 100, 100, 103]
  expect record(pixels, output) == [0, 0, 255, 255, 0]
}
