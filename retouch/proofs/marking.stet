// Why the ages and the last column find exactly the squares around the blemishes.

part of marking

spec fn Job.mark_of(self, i: Int) -> u8 {
  opaque

  @mark_at(i % @width, i / @width)
}

spec fn Job.is_median_row(self, row: [u8], y: Int) -> Bool {
  every x in 0..row.size { @proof_medians.get(y * @width + x) == row[x] }
}

spec fn Job.is_mask_row(self, mask: [u8], y: Int) -> Bool {
  every x in 0..mask.size { (mask[x] != 0) == @is_protected(x, y) }
}

// Once the rows in `first..next` are added, each age leads back to its column's latest blemish.
spec fn Job.are_ages(self, ages: [u8], first: Int, next: Int) -> Bool {
  every x in 0..ages.size {
    (ages[x] == long_ago or @is_blemish(x, next - 1 - ages[x]))
      and every v in max(first, next - ages[x])..next { not @is_blemish(x, v) }
  }
}

spec fn Walk.is_for(self, job: Job, top: Int) -> Bool {
  identical(@job, job) and @proof_first == top - job.margin
}

spec fn is_reached(ages: [u8], oldest: Int, margin: Int, x: Int) -> Bool {
  opaque

  any u in max(x - margin, 0)..min(x + margin + 1, ages.size) { ages[u] <= oldest }
}

// `last` is the last column before `end` that's young enough, or is out of reach if there's none.
spec fn is_last(ages: [u8], oldest: Int, margin: Int, last: Int, end: Int) -> Bool {
  last < end <= ages.size
    and (last < -margin or (last >= 0 and ages[last] <= oldest))
    and every u in max(last + 1, 0)..end { ages[u] > oldest }
}

proof fn Job.spread_is_square(self, marks: [u8], ages: [u8], first: Int, next: Int, y: Int) {
  spec oldest = next - 1 - (y - @margin)

  require marks.size == @width, ages.size == @width, @are_ages(ages, first, next)
  require first <= y - @margin, next == min(y + @margin + 1, @height)
  require every x in 0..@width { (marks[x] != 0) == is_reached(ages, oldest, @margin, x) }

  claim every x in 0..@width { (marks[x] != 0) == @is_near_blemish(x, y) }
}

// A band that starts at row `top` has the right marks in its first few rows.
spec fn Job.has_marks(self, band: [u8], top: Int, rows: Int) -> Bool {
  every y in 0..rows {
    every x in 0..@width { band.get(y * @width + x) == @mark_at(x, top + y) }
  }
}

// The descent is of the job's scan, as far as a band that ends at `bottom` looks. Its blocks are
// full, until the last.
spec fn Job.is_descending(self, descent: Descent, radius: Int, bottom: Int, rows: Int) -> Bool {
  identical(descent.scan, Scan(@pixels, @width, @height))
    and descent.radius == radius
    and descent.bottom == min(bottom + @margin, @height)
    and descent.block_height == rows
    and (descent.end == descent.bottom
      or descent.end == descent.middle + rows
      or descent.end == descent.first)
}

proof fn Job.row_is_true(self, row: [u8], radius: Int, y: Int) {
  require @has_medians(radius), 0 <= y < @height, row.size == @width
  require every x in 0..@width {
    row[x] == model.median(Scan(@pixels, @width, @height), radius, x, y)
  }

  claim @is_median_row(row, y)
}

proof fn Job.row_is_counted(self, marks: [u8], y: Int) {
  require y >= 0, marks.size == @width, every x in 0..@width { marks[x] == @mark_at(x, y) }
  claim marks.count(mark => mark != 0) == @changes_in(y * @width, y * @width + @width)
}
