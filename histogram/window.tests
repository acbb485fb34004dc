import ./scan { Scan }

// Filters a scan of one row. Each window is that row's pixels several times over, so it has the
// same median as they do.
fn medians_of(row: [u8], radius: Radius) -> List<u8> {
  columns = Columns<u16>.around(Scan { pixels: row, width: row.size, height: 1 }, 0, radius)
  var output = List.filled(row.size, u8(0))
  write_medians<u16, u32>(columns, radius, edit output)
  output
}

test "a row, worked by hand" {
  expect medians_of([9, 200, 3, 40, 41], 0) == [9, 200, 3, 40, 41]
  expect medians_of([9, 200, 3, 40, 41], 1) == [9, 9, 40, 40, 41]
  expect medians_of([9, 200, 3, 40, 41], 2) == [9, 9, 40, 41, 41]
}

// The gaps run from well under the radius, where a tally catches up, to well over it, where it's
// added up afresh.
test "a fine tally is right again after the median has been away, for any distance" {
  for radius in 0..=6 {
    for gap in 1..=20 {
      dark = List.filled_by(9, i => u8(16 + i * 7 % 16))
      row = dark + List.filled_by(gap, i => u8(224 + i * 5 % 16)) + dark.reversed()
      for x, found in medians_of(row, radius) {
        around = List.filled_by(2 * radius + 1, i => row[(x - radius + i).clamp(0, row.size - 1)])
        expect found == around.sorted()[radius]
      }
    }
  }
}
