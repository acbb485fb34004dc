import random

test "a pixel is flagged for each level that it reaches" (pixel: u8, base: u8) {
  found = of([pixel; lanes], base)[0]
  for j in 0..level_count {
    expect ((found >> j) & 1 == 1) == (pixel >= Int(base) + 1 + j)
  }
}

test "up to 255 rows are counted for each level" (row_count: u8, seed: u32) {
  var rng = random.new(seed), rows = List.filled(row_count, [u8(255); lanes])
  for edit row in rows {
    for k in 1..lanes { row[k] = u8(rng.below(256)) }
  }

  var counts = [[u8(0); lanes]; 8]
  for run in rows.chunks(8) {
    if run is [a, b, c, d, e, f, g, h] {
      add_eight(edit counts, [a, b, c, d, e, f, g, h])
    } else {
      for row in run { add_one(edit counts, row) }
    }
  }

  for j, level in by_level(counts) {
    for k in [0, 1, lanes - 1] { expect level[k] == rows.count(row => (row[k] >> j) & 1 == 1) }
  }
}
