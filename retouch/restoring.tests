test "each part is restored and counted, even a short last one" {
  size = each(1, min_part_size, min_part_size + 1, max_parts * min_part_size + 1)
  pixels = List.filled_by(size, i => u8(i % 251))
  record = List.filled_by(size, i => if i % 3 == 0 { u8(0) } else { 255 })
  var output = List.filled(size, u8(252))
  expect restore(pixels, record, edit output) == size - size.ceil_div(3)
  expect output == List.filled_by(size, i => if i % 3 == 0 { pixels[i] } else { 252 })
}
