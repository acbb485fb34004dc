import ./glassplate

fn count_far_apart(a: [u8], b: [u8]) -> Int {
  var count = 0
  for i, grey in a { count += Int((Int(grey) - Int(b[i])).abs() > 24) }
  count
}

type Side = Int where 0 <= it <= 30

test "a plate of any shape can be made, and repeats with its seed" (
  width: Side,
  height: Side,
  seed: Int,
) {
  var first = plate(width, height, seed), second = plate(width, height, seed)
  blemish(edit first, width, height, seed)
  blemish(edit second, width, height, seed)
  expect first.size == width * height and first == second
}

// A blemish on one of the picture's own edges can move that edge a little, so a few pixels may
// differ.
test "the filter clears nine tenths of the blemished pixels, or more" {
  (width, height) = (320, 240)
  clean = plate(width, height, 1)
  var marred = copy clean
  blemish(edit marred, width, height, 1)
  before = count_far_apart(clean, marred)
  after = count_far_apart(
    glassplate.median(clean, width, height, clearing_radius),
    glassplate.median(marred, width, height, clearing_radius),
  )

  expect before > 300 and after * 10 < before
}
