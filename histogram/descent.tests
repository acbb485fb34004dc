import random
import sim
import ../tests/plain

type Side = Int where 1 <= it <= 24

test "both blocks hold their rows' medians, with each kind of window" (
  width: Side,
  top: Side,
  rows: Side,
  block_height: Side,
  seed: u32,
) {
  var rng = random.new(seed)
  (bottom, height) = (top + rows, top + rows + rng.below(3))
  pixels = rng.bytes(width * height)
  for radius in [0, 3, 11, 244] {
    medians = plain.slid_medians(pixels, width, height, radius)
    var descent = Descent(Scan(pixels, width, height), radius, top, bottom, block_height)
    while descent.end < bottom {
      descent.advance()
      expect descent.first == max(descent.middle - block_height, top)
      for y in descent.first..descent.end { expect descent.row(y) == medians.chunk(y, width) }
    }
  }
}

// Goes down the whole of a flat scan, in blocks of 16 rows.
fn bytes_to_descend(width: Size, height: Size, radius: Radius) -> Int {
  pixels = List.filled(width * height, u8(100))
  sim.bytes_allocated(() => {
    var descent = Descent(Scan(pixels, width, height), radius, 0, height, 16)
    while descent.end < height { descent.advance() }
  })
}

test "more rows take no more memory" {
  radius = each(3, 11, 244)
  _ = bytes_to_descend(1, 100, radius)  // The runner allocates when it first chooses a processor.
  expect bytes_to_descend(8, 1001, radius) == bytes_to_descend(8, 32, radius)
}
