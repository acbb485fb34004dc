import random

test "each row is added up, even with every lane at its limit" (seed: u32) {
  var rng = random.new(seed), rows = [[u8(15); lanes]; height]
  for i in 1..height {
    for k in 0..lanes { rows[i][k] = u8(rng.below(16)) }
  }

  for i, found in row_sums(rows) { expect found == sum(rows[i], lanes) }
}
