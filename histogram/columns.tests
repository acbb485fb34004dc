import random
import ./scan { max_radius }

type Small = Int where 1 <= it <= 6

// Checks both levels of every column against the pixels that it should have counted.
fn counts_match(columns: Columns<u16>, scan: Scan, y: Int, radius: Int) -> Bool {
  for x in 0..scan.width {
    var greys = List<Int>()
    for row in y - radius..=y + radius {
      greys.push(scan.pixels[row.clamp(0, scan.height - 1) * scan.width + x])
    }

    for bin in 0..16 {
      if columns.coarse[x][bin] != greys.count(grey => grey < 16 * bin) { return false }
      for k in 0..16 {
        expected = greys.count(grey => 16 * bin <= grey < 16 * bin + k)
        if columns.fine_for(bin)[x][k] != expected { return false }
      }
    }
  }

  true
}

test "columns count their rows, wherever they start and however far they move" (
  width: Small,
  height: Small,
  reach: Small,
  seed: u32,
) {
  var rng = random.new(seed)
  pixels = rng.bytes(width * height)
  scan = Scan { pixels, width, height }
  radius = reach - 1
  start = rng.below(height)

  var columns = Columns<u16>.around(scan, start, radius)
  expect counts_match(columns, scan, start, radius)
  for y in start + 1..height {
    columns.move_down_to(scan, y, radius)
    expect counts_match(columns, scan, y, radius)
  }
}

test "a flat column doesn't overflow at the largest radius" {
  pixels = [u8(0); 3]
  scan = Scan { pixels, width: 1, height: 3 }
  var columns = Columns<u16>.around(scan, 0, max_radius)
  columns.move_down_to(scan, 1, max_radius)
  expect columns.coarse[0][1] == 65_535 and columns.fine_for(0)[0][1] == 65_535
}
