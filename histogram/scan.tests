type Side = Int where 1 <= it <= 80
type Offset = Int where -90 <= it <= 90

test "a block repeats the nearest pixel, wherever it is" (width: Side, x: Offset, y: Offset) {
  pixels = List.filled_by(width * 3, i => u8(i))
  var block = [[u8(0); lanes]; 2]
  Scan(pixels, width, height: 3).copy_block(x, y % 4, edit block)
  for i, row in block {
    for k, pixel in row {
      expect pixel == (y % 4 + i).clamp(0, 2) * width + (x + k).clamp(0, width - 1)
    }
  }
}

test "a crop has its own borders" {
  pixels: List<u8> = [1, 2, 3, 4, 5, 6, 7, 8]
  middle = Scan(pixels, 4, 2).crop(1, 3)
  expect middle.row(-1) == [2, 3] and middle.row(1) == [6, 7] and middle.row(2) == [6, 7]

  var block = [[u8(0); lanes]]
  middle.copy_block(-1, 0, edit block)
  expect block[0][..4] == [2, 2, 3, 3]
}
