import random
import ../tests/heap
import ../tests/plain

type Side = Int where 1 <= it <= 24

test "both blocks hold their rows' medians, with each kind of window" (
  width: Side,
  top: Side,
  rows: Side,
  block_height: Side,
  seed: u32,
) {
  var rng = random.new(seed)
  (bottom, height) = (top + rows, top + rows + rng.below(3))
  pixels = rng.bytes(width * height)
  for radius in [0, 3, 11, 244] {
    medians = plain.slid_medians(pixels, width, height, radius)
    var descent = Descent(Scan(pixels, width, height), radius, top, bottom, block_height)
    while descent.end < bottom {
      descent.advance()
      expect descent.first == max(descent.middle - block_height, top)
      for y in descent.first..descent.end { expect descent.row(y) == medians.chunk(y, width) }
    }
  }
}

// Goes down the whole of a scan that's 8 pixels wide, in blocks of 16 rows.
fn bytes_to_descend(pixels: [u8], radius: Radius) -> Int {
  height = pixels.size / 8
  heap.bytes_allocated(() => {
    var descent = Descent(Scan(pixels, 8, height), radius, 0, height, 16)
    while descent.end < height { descent.advance() }
  })
}

// Every median is 100, but nearly every block starts with a speck, of a grey of its own.
test "only the first block's guess comes from a pixel" {
  flat = List.filled(8 * 512, u8(100))
  specked =
    List.filled_by(flat.size, i => if i > 0 and i % (8 * 16) == 0 { u8(i / 16) } else { 100 })
  expect bytes_to_descend(specked, 11) == bytes_to_descend(flat, 11)
}

test "more rows take no more memory" {
  radius = each(3, 11, 244)
  flat = List.filled(8 * 1001, u8(100))
  expect bytes_to_descend(flat, radius) == bytes_to_descend(flat[..8 * 32], radius)
}
