// Facts about the running totals, and what they say of a window's median.

part of model

// From one row to the next, a column gains a pixel and loses one.
pub proof fn step_down(scan: Scan, radius: Int, grey: Int, x: Int, y: Int) {
  claim span(scan, radius, grey, x, x + 1, y) - span(scan, radius, grey, x, x + 1, y - 1)
    == hit(scan, grey, x, y + radius) - hit(scan, grey, x, y - radius - 1)
}

// Rows that all repeat row y count as that many copies of it.
pub proof fn down_repeats(scan: Scan, grey: Int, x: Int, y: Int, from: Int, to: Int) {
  require from <= to
  require from == to or (nearest(from, scan.height) == y and nearest(to - 1, scan.height) == y)
  decreases to - from
  claim down(scan, grey, x, to) - down(scan, grey, x, from)
    == if pixel(scan, x, y) >= grey { to - from } else { 0 }

  if from < to { down_repeats(scan, grey, x, y, from, to - 1) }
}

pub proof fn column_repeats(scan: Scan, radius: Int, grey: Int, x: Int, y: Int) {
  require radius >= 0
  claim column(scan, radius, grey, x, y) == column(scan, radius, grey, nearest(x, scan.width), y)
}

proof fn span_repeats(scan: Scan, radius: Int, grey: Int, x: Int, from: Int, to: Int, y: Int) {
  require radius >= 0, from <= to
  require from == to or (nearest(from, scan.width) == x and nearest(to - 1, scan.width) == x)
  decreases to - from
  claim span(scan, radius, grey, from, to, y) == (to - from) * span(scan, radius, grey, x, x + 1, y)

  if from < to {
    span_repeats(scan, radius, grey, x, from, to - 1, y)
    column_repeats(scan, radius, grey, to - 1, y)
  }
}

// The part of a range that's past a side counts as copies of the nearest column.
pub proof fn edges_repeat(scan: Scan, radius: Int, grey: Int, from: Int, to: Int, y: Int) {
  spec width = scan.width

  require radius >= 0, from <= to

  claim if from < 0 {
    span(scan, radius, grey, from, min(to, 0), y)
      == (min(to, 0) - from) * span(scan, radius, grey, 0, 1, y)
  }

  claim if to > width {
    span(scan, radius, grey, max(from, width), to, y)
      == (to - max(from, width)) * span(scan, radius, grey, width - 1, width, y)
  }

  if from < 0 { span_repeats(scan, radius, grey, 0, from, min(to, 0), y) }
  if to > width {
    span_repeats(scan, radius, grey, width - 1, max(from, width), to, y)
  }
}

pub proof fn down_is_bounded(scan: Scan, grey: Int, x: Int, from: Int, to: Int) {
  require from <= to
  decreases to - from
  claim 0 <= down(scan, grey, x, to) - down(scan, grey, x, from) <= to - from

  if from < to { down_is_bounded(scan, grey, x, from, to - 1) }
}

pub proof fn span_is_bounded(scan: Scan, radius: Int, grey: Int, from: Int, to: Int, y: Int) {
  require radius >= 0, from <= to
  decreases to - from
  claim 0 <= span(scan, radius, grey, from, to, y) <= (to - from) * (2 * radius + 1)

  if from < to {
    span_is_bounded(scan, radius, grey, from, to - 1, y)
    down_is_bounded(scan, grey, to - 1, y - radius, y + radius + 1)
  }
}

proof fn down_counts(scan: Scan, grey: Int, x: Int, from: Int, to: Int) {
  require from <= to
  decreases to - from
  claim column_of(scan, x, from, to).size == to - from
  claim column_of(scan, x, from, to).count(value => value >= grey)
    == down(scan, grey, x, to) - down(scan, grey, x, from)

  unfold column_of(scan, x, from, to)
  if from < to { down_counts(scan, grey, x, from, to - 1) }
}

pub proof fn one_more_column(scan: Scan, radius: Int, from: Int, to: Int, y: Int) {
  require from < to
  claim pixels_of(scan, radius, from, to, y)
    == pixels_of(scan, radius, from, to - 1, y)
      + column_of(scan, to - 1, y - radius, y + radius + 1)
}

pub proof fn span_counts(scan: Scan, radius: Int, grey: Int, from: Int, to: Int, y: Int) {
  require radius >= 0, from <= to
  decreases to - from
  claim pixels_of(scan, radius, from, to, y).size == (to - from) * (2 * radius + 1)
  claim pixels_of(scan, radius, from, to, y).count(value => value >= grey)
    == span(scan, radius, grey, from, to, y)

  if from < to {
    span_counts(scan, radius, grey, from, to - 1, y)
    one_more_column(scan, radius, from, to, y)
    down_counts(scan, grey, to - 1, y - radius, y + radius + 1)
  }
}

// In a sorted list, the values that reach a level are the last ones.
proof fn sorted_reaches(values: [u8], at: Int, grey: Int) {
  require 0 <= at < values.size
  require every j in 0..values.size {
    every i in 0..j { values[i] <= values[j] }
  }

  claim (values[at] >= grey) == (values.count(value => value >= grey) >= values.size - at)
}

proof fn middle_reaches(values: [u8], grey: Int) {
  require values.size % 2 == 1, values.size <= 1 << 32
  claim (middle(values) >= grey) == (values.count(value => value >= grey) > values.size / 2)

  sorted_reaches(values.sorted(), values.size / 2, grey)
}

// The fact that the filter rests on: a median reaches a level if more than half of its window does.
pub proof fn median_reaches(scan: Scan, radius: Int, grey: Int, x: Int, y: Int) {
  require 0 <= radius <= 32_767
  claim (median(scan, radius, x, y) >= grey) == (count(scan, radius, grey, x, y) > half(radius))

  span_counts(scan, radius, grey, x - radius, x + radius + 1, y)
  middle_reaches(pixels_of(scan, radius, x - radius, x + radius + 1, y), grey)
}

proof fn crop_keeps_pixels(
  scan: Scan,
  crop: Scan,
  radius: Int,
  from: Int,
  to: Int,
  left: Int,
  right: Int,
  y: Int,
) {
  require crop.is_crop_of(scan, from, to), left <= right
  require every x in left..right { from <= nearest(x, scan.width) < to }
  decreases right - left
  claim pixels_of(crop, radius, left - from, right - from, y)
    == pixels_of(scan, radius, left, right, y)

  if left < right {
    (x, top, bottom) = (right - 1, y - radius, y + radius + 1)
    crop_keeps_pixels(scan, crop, radius, from, to, left, x, y)
    one_more_column(scan, radius, left, right, y)
    one_more_column(crop, radius, left - from, right - from, y)
    prove every row in top..bottom { pixel(crop, x - from, row) == pixel(scan, x, row) }
  }
}

// A window that stays inside a crop, or leaves it only at the scan's own border, is unchanged.
pub proof fn crop_keeps_median(
  scan: Scan,
  crop: Scan,
  radius: Int,
  from: Int,
  to: Int,
  x: Int,
  y: Int,
) {
  require crop.is_crop_of(scan, from, to), radius >= 0
  require from <= nearest(x - radius, scan.width), nearest(x + radius, scan.width) < to
  claim median(crop, radius, x - from, y) == median(scan, radius, x, y)

  crop_keeps_pixels(scan, crop, radius, from, to, x - radius, x + radius + 1, y)
}
