// Corners that change every step by 2 in each row, either upward or downward.
fn steepest_corners(is_rising: Bool) -> Corners {
  (bright, dark) = ([[u8(255); lanes]; tile.height], tile.blank())
  (added, taken) = if is_rising { (bright, dark) } else { (dark, bright) }
  Corners { top_left: added, top_right: taken, bottom_left: taken, bottom_right: added }
}

// Slides with each step as large as it can be by the last row, and checks every lane.
fn check_steepest<G: Gain>(side: Int, is_rising: Bool, shortfall: Int) {
  (full, empty) = ([u16(side - 2 * tile.height); lanes], [u16(0); lanes])
  (entering, leaving) = if is_rising { (full, empty) } else { (empty, full) }
  var shortfalls = [i32(shortfall); tile.height], medians = tile.blank()
  corners = steepest_corners(is_rising)
  var gains = gains_from<G>(entering, leaving)
  reached = across<G>(corners, 9, edit gains, edit shortfalls, edit medians)
  unweave(edit medians)

  var expected = 0
  for i in 0..tile.height {
    step = (side - 2 * (tile.height - 1 - i)) * if is_rising { 1 } else { -1 }
    expect shortfalls[i] == shortfall - width * step
    for k in 0..width {
      is_reached = (k + 1) * step > shortfall
      expect medians[i][k] == if is_reached { 9 } else { 0 }
      expected += Int(is_reached)
    }
  }

  expect reached == expected
  expect last_gain(gains).value() == width * if is_rising { side } else { -side }
}

test "the steepest steps don't overflow, at the largest radius for each type" {
  expect largest_gain(243) < i16.limit and largest_gain(244) >= i16.limit

  is_rising = each(true, false)
  for shortfall in [-118_000, -30_682, -30_681, -9000, 0, 9000, 30_680, 30_681, 118_000] {
    check_steepest<i16>(window_side(243), is_rising, shortfall)
  }

  for shortfall in [-2_000_000_000, -1_000_000, 0, 1_000_000, 2_000_000_000] {
    check_steepest<i32>(window_side(scan.max_radius), is_rising, shortfall)
  }
}
