type Side = Int where 1 <= it <= 80
type Offset = Int where -90 <= it <= 90

test "a block repeats the nearest pixel, wherever it is" (width: Side, x: Offset, y: Offset) {
  pixels = List.filled_by(width * 3, i => u8(i))
  var block = [[u8(0); lanes]; 2]
  Scan { pixels, width, height: 3 }.copy_block(x, y % 4, edit block)
  for i, row in block {
    for k, pixel in row {
      expect pixel == (y % 4 + i).clamp(0, 2) * width + (x + k).clamp(0, width - 1)
    }
  }
}
