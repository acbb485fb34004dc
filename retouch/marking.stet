// Marks the pixels that retouching changes, given a scan and its medians, or just counts them.
//
// A margin is a square, so it's found in two steps, neither of which costs more for a wider one.
// Going down, each column keeps its *age*, which is how many rows ago it last had a blemish. Going
// across, a row keeps the last column whose age was small enough.

part proofs/marking

import parallel
import ../histogram/bands
import ../histogram/descent { Descent }
import ../histogram/model
import ../histogram/scan { Radius, Scan }

pub const max_margin = 100

pub type Margin = Int where 0 <= it <= max_margin

// An age stops here, which is further back than any margin looks.
const long_ago: u8 = 255

claim 2 * max_margin < long_ago

// A band also reads a margin's rows above and below its own, so there are only a few of them.
const band_count = 16
const min_band_height = 64

// Counting holds two blocks of medians. Each is whole tiles, and is taller than any margin.
const block_height = 128

// All that decides whether a pixel changes. `proof_medians` doesn't exist at run time, and is only
// what the claims refer to. The code is passed the medians that it reads, either as a whole buffer
// (`all_medians`) or a row at a time (`row_medians`).
pub data Job {
  pixels: [u8],
  proof_medians: ProofOnly<List<u8>>,
  mask: [u8]?,
  width: Size,
  height: Size,
  dark_threshold: u8,
  light_threshold: u8,
  margin: Margin,
}
  where width > 0,
    height > 0,
    pixels.size == width * height,
    (mask?.size else pixels.size) == pixels.size

// Sets the record to 255 for each pixel that's to change, and to 0 for the others.
pub fn Job.mark(self, all_medians: [u8], edit record: [u8]) {
  require all_medians.size == @pixels.size, record.size == @pixels.size
  proved require all_medians == @proof_medians
  claim every i in 0..record.size { record[i] == @mark_at(i % @width, i / @width) }

  @mark_in_bands(all_medians, max(@height.ceil_div(band_count), min_band_height), edit record)
}

fn Job.mark_in_bands(self, all_medians: [u8], rows_per_band: Size, edit record: [u8]) {
  require all_medians.size == @pixels.size, record.size == @pixels.size, rows_per_band > 0
  proved require all_medians == @proof_medians
  claim every i in 0..record.size { record[i] == @mark_of(i) }

  record.parallel_chunks(min(rows_per_band, @height) * @width, (start, edit band) => {
    @mark_band(all_medians, start / @width, edit band)
  })
}

// Fills a band whose first row is `top`.
fn Job.mark_band(self, all_medians: [u8], top: Size, edit band: [u8]) {
  require all_medians.size == @pixels.size, top + band.size / @width <= @height
  proved require all_medians == @proof_medians
  claim @has_marks(band, top, band.size / @width)

  var walk = Walk(self, top)
  for row in 0..band.size / @width {
    // The rows above this one are finished.
    invariant @has_marks(band, top, row)

    y = top + row
    while walk.next < @reach(y) { walk.add_row(all_medians.chunk(walk.next, @width)) }
    walk.mark_row(y, all_medians.chunk(y, @width), edit band.chunk(row, @width))
  }
}

// Returns how many pixels `mark` would mark. It finds the medians as it goes, and keeps neither
// them nor the marks, so it needs no buffer of the scan's size.
pub fn Job.count_changes(self, radius: Radius) -> Size {
  proved require @has_medians(radius)
  claim result == @changes_in(0, @pixels.size)

  // A band also filters the rows within its margin, and this keeps those to no more than its own.
  least_height = max(bands.band_height(@height, radius), 2 * @margin)
  @count_in_bands(radius, max(@height.ceil_div(band_count), least_height), block_height)
}

fn Job.count_in_bands(self, radius: Radius, rows_per_band: Size, rows_per_block: Size) -> Size {
  require rows_per_band * band_count >= @height, rows_per_block > @margin
  proved require @has_medians(radius)
  claim result == @changes_in(0, @pixels.size)

  var counts = [0; band_count]
  parallel.each_index(@height.ceil_div(rows_per_band), k => {
    invariant counts.sum() == @changes_in(0, min(k * rows_per_band, @height) * @width)

    top = k * rows_per_band
    bottom = min(top + rows_per_band, @height)
    counts[k] = @count_band(radius, top, bottom, rows_per_block)
  })

  counts.sum()
}

// Counts the changes in the rows in `top..bottom`.
fn Job.count_band(self, radius: Radius, top: Size, bottom: Size, rows_per_block: Size) -> Size {
  require top < bottom <= @height, rows_per_block > @margin
  proved require @has_medians(radius)
  claim result == @changes_in(top * @width, bottom * @width)

  var walk = Walk(self, top), marks = List.filled(@width, u8(0)), count = 0
  scan = Scan(@pixels, @width, @height)
  var descent = Descent(scan, radius, walk.next, @reach(bottom - 1), rows_per_block)
  for y in top..bottom {
    invariant walk.is_for(self, top), count == @changes_in(top * @width, y * @width)
    invariant @is_descending(descent, radius, bottom, rows_per_block), walk.next <= descent.end

    // The newer block has the last row that was added, so the two of them reach back to row y.
    invariant descent.middle <= walk.next, descent.first <= y

    while walk.next < @reach(y) {
      if walk.next == descent.end { descent.advance() }
      proof @row_is_true(descent.row(walk.next), radius, walk.next)
      walk.add_row(descent.row(walk.next))
    }

    walk.mark_row(y, descent.row(y), edit marks)
    proof @row_is_counted(marks, y)
    count += count_marks(marks)
  }

  count
}

simd fn count_marks(marks: [u8]) -> Size {
  claim result == marks.count(mark => mark != 0)

  marks.count(mark => mark != 0)
}

// Returns the first row that's too far below row y to matter to its marks.
fn Job.reach(self, y: Size) -> Size { min(y + @margin + 1, @height) }

// What's kept on the way down a band. The ages cover the rows in `proof_first..next`, though only
// the claims need the first of those. `no_mask` is a row of zeros, for a job that has no mask.
type Walk { job: Job, ages: List<u8>, no_mask: List<u8>, proof_first: ProofOnly<Int>, next: Size }
  where ages.size == job.width, no_mask.size == job.width
  claim @job.are_ages(@ages, @proof_first, @next)
  claim every byte in @no_mask { byte == 0 }

// Starts a margin above the band whose first row is `top`.
fn Walk.new(job: Job, top: Size) -> Walk {
  claim result.is_for(job, top) and result.next == max(top - job.margin, 0)

  Walk {
    job,
    ages: List.filled(job.width, long_ago),
    no_mask: List.filled(job.width, u8(0)),
    proof_first: proof_only(top - job.margin),
    next: max(top - job.margin, 0),
  }
}

// Takes in the blemishes of row `next`.
fn Walk.add_row(edit self, row_medians: [u8]) {
  require @next < @job.height, row_medians.size == @job.width
  proved require @job.is_median_row(row_medians, @next)
  claim identical(@job, old @job) and @proof_first == old @proof_first and @next == old @next + 1

  @job.age_columns(@next, row_medians, @job.mask_row(@next) else @no_mask, edit @ages)
  @next += 1
}

// Fills row y of the record, once every row that it depends on has been added.
fn Walk.mark_row(self, y: Size, row_medians: [u8], edit marks: [u8]) {
  require y < @job.height, @next == @job.reach(y)
  require row_medians.size == @job.width, marks.size == @job.width
  proved require @job.is_median_row(row_medians, y), @proof_first <= y - @job.margin
  claim every x in 0..@job.width { marks[x] == @job.mark_at(x, y) }

  oldest = u8(@next - 1 - (y - @job.margin))  // The age of a blemish that's a whole margin above y.
  spread(@ages, oldest, @job.margin, edit marks)
  proof @job.spread_is_square(marks, @ages, @proof_first, @next, y)
  @job.keep_changes(y, row_medians, @job.mask_row(y) else @no_mask, edit marks)
}

fn Job.mask_row(self, y: Size) -> [u8]? {
  require y < @height

  (try @mask).chunk(y, @width)
}

// Moves the columns' ages down to row y.
simd fn Job.age_columns(self, y: Size, row_medians: [u8], mask: [u8], edit ages: [u8]) {
  require y < @height, row_medians.size == @width, mask.size == @width, ages.size == @width
  proved require @is_median_row(row_medians, y), @is_mask_row(mask, y)
  claim every x in 0..@width {
    ages[x] == if @is_blemish(x, y) { 0 } else { min((old ages)[x] + 1, long_ago) }
  }

  pixels = @pixels.chunk(y, @width)
  for x in 0..ages.size {
    is_dark = row_medians[x].saturating_sub(pixels[x]) > @dark_threshold
    is_light = pixels[x].saturating_sub(row_medians[x]) > @light_threshold
    ages[x] = if (mask[x] == 0) & (is_dark | is_light) { 0 } else { ages[x].saturating_add(1) }
  }
}

// Marks each column that's within the margin of one whose age is at most `oldest`.
fn spread(ages: [u8], oldest: u8, margin: Margin, edit marks: [u8]) {
  require marks.size == ages.size
  claim every x in 0..marks.size { (marks[x] != 0) == is_reached(ages, oldest, margin, x) }

  var last = -margin - 1
  for x in 0..min(margin, ages.size) {
    if ages[x] <= oldest { last = x }
  }

  for x in 0..marks.size {
    invariant is_last(ages, oldest, margin, last, min(x + margin, ages.size))

    ahead = min(x + margin, ages.size - 1)
    last = if ages[ahead] <= oldest { ahead } else { last }
    marks[x] = u8(Int(last >= x - margin))
  }
}

// Keeps only the marks of row y's unprotected pixels that differ from their medians.
simd fn Job.keep_changes(self, y: Size, row_medians: [u8], mask: [u8], edit marks: [u8]) {
  require y < @height, row_medians.size == @width, mask.size == @width, marks.size == @width
  proved require @is_median_row(row_medians, y), @is_mask_row(mask, y)
  proved require every x in 0..@width { (marks[x] != 0) == @is_near_blemish(x, y) }
  claim every x in 0..@width { marks[x] == @mark_at(x, y) }

  pixels = @pixels.chunk(y, @width)
  for x in 0..marks.size {
    marks[x] = if (marks[x] != 0) & (mask[x] == 0) & (pixels[x] != row_medians[x]) {
      255
    } else {
      0
    }
  }
}

// What the record has to hold for the pixel at (x, y).
pub spec fn Job.mark_at(self, x: Int, y: Int) -> u8 {
  opaque

  differs = @pixels.get(y * @width + x) != @proof_medians.get(y * @width + x)
  if differs and not @is_protected(x, y) and @is_near_blemish(x, y) { 255 } else { 0 }
}

// How many of the pixels whose indexes are in `from..to` are to change.
pub spec fn Job.changes_in(self, from: Int, to: Int) -> Int {
  opaque

  claim 0 <= result <= max(to - from, 0)

  range_list(from, to).count(i => @mark_at(i % @width, i / @width) != 0)
}

// The job's medians are the true ones for this radius.
pub spec fn Job.has_medians(self, radius: Int) -> Bool {
  opaque

  every y in 0..@height {
    every x in 0..@width {
      @proof_medians.get(y * @width + x)
        == model.median(Scan(@pixels, @width, @height), radius, x, y)
    }
  }
}

pub spec fn Job.is_near_blemish(self, x: Int, y: Int) -> Bool {
  opaque

  any u in x - @margin..x + @margin + 1 {
    any v in y - @margin..y + @margin + 1 { @is_blemish(u, v) }
  }
}

pub spec fn Job.is_blemish(self, x: Int, y: Int) -> Bool {
  opaque

  if not (0 <= x < @width and 0 <= y < @height) or @is_protected(x, y) { return false }
  (pixel, median) = (@pixels[y * @width + x], @proof_medians.get(y * @width + x) else 0)
  median - pixel > @dark_threshold or pixel - median > @light_threshold
}

pub spec fn Job.is_protected(self, x: Int, y: Int) -> Bool {
  @mask is some(bytes) and bytes.get(y * @width + x) != 0
}
