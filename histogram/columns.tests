import random
import ./scan { max_radius }

type Width = Int where 1 <= it <= 150
type Height = Int where 1 <= it <= 60
type SmallRadius = Int where 0 <= it <= 40

// Counts the pixels that are at least `grey`, in the column of the window at (x, y).
fn column_count(scan: Scan, radius: Int, grey: u8, x: Int, y: Int) -> Int {
  var count = 0
  for row in y - radius..=y + radius {
    at = row.clamp(0, scan.height - 1) * scan.width + x.clamp(0, scan.width - 1)
    count += Int(scan.pixels[at] >= grey)
  }

  count
}

test "columns count their rows, however long a level has gone unused" (
  width: Width,
  height: Height,
  radius: SmallRadius,
  seed: u32,
) {
  var rng = random.new(seed)
  pixels = rng.bytes(width * height)
  scan = Scan(pixels, width, height)

  var columns = Columns(scan, radius)
  for top in rng.below(height)..height by tile.height {
    columns.move_to(top)
    grey = u8(126 + rng.below(4))
    x = rng.between(-70, width + 5)
    for k, count in columns.counts_from(grey, x) {
      expect count == column_count(scan, radius, grey, x + k, top - 1)
    }
  }
}

test "totals add up any range of columns, in each row of a tile" (
  width: Width,
  height: Height,
  radius: SmallRadius,
  grey: Level,
  seed: u32,
) {
  var rng = random.new(seed)
  pixels = rng.bytes(width * height)
  scan = Scan(pixels, width, height)
  (top, from) = (rng.below(height), rng.between(-20, width + 10))
  to = from + rng.between(1, 140)

  var columns = Columns(scan, radius)
  columns.move_to(top)
  total = columns.total(grey, from, to)
  for i, growth in columns.growth(grey, from, to) {
    counts = List.filled_by(to - from, k => column_count(scan, radius, grey, from + k, top + i))
    expect total + growth == counts.sum()
  }
}

test "a flat column doesn't overflow at the largest radius" {
  pixels = [u8(255); 600]
  var columns = Columns(Scan(pixels, width: 1, height: 600), max_radius)
  for top in [0, 16, 592] {
    columns.move_to(top)
    expect columns.counts_from(255, 0) == [u16(65_535); lanes]
  }
}

test "totals are exact when every column of a long range gains or loses a pixel" {
  (upper, lower) = each((u8(0), u8(255)), (u8(255), u8(0)))
  pixels = List.filled(1000, upper) + List.filled(1000, lower)
  var columns = Columns(Scan(pixels, width: 1000, height: 2), 0)
  columns.move_to(0)
  expect columns.total(128, 3, 1000) == 997 * Int(upper > 0)
  growth = columns.growth(128, 3, 1000)
  expect growth[0] == 0 and growth[1] == if lower > 0 { 997 } else { -997 }
}
