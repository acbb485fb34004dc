// The terms that glassplate.stet's claims are stated in. None of this runs. It's kept apart from
// the code that it judges, so that one slip can't change both.

part of glassplate

// Each pixel of the output is the middle value of its window, once that's sorted.
spec fn is_filtered(output: [u8], pixels: [u8], width: Int, height: Int, radius: Int) -> Bool {
  every y in 0..height {
    every x in 0..width {
      values = window(pixels, width, height, radius, x, y)
      0 < values.size < 1 << 32 and output.get(y * width + x) == values.sorted()[values.size / 2]
    }
  }
}

// The pixels in the square around (x, y). Past a border, the nearest one is repeated.
spec fn window(pixels: [u8], width: Int, height: Int, radius: Int, x: Int, y: Int) -> List<u8> {
  range_list(x - radius, x + radius + 1).flat_map(column => {
    range_list(y - radius, y + radius + 1).map(row => {
      pixels.get(max(min(row, height - 1), 0) * width + max(min(column, width - 1), 0)) else 0
    })
  })
}

// What a call is told. If it's wrong in several ways, that's the first of them here.
spec fn problem_with(
  pixels: [u8],
  width: Int,
  height: Int,
  radius: Int,
  output_size: Size,
) -> Problem? {
  if not (0 <= radius <= 32_767) { return :bad_radius(radius) }
  if not (width >= 0 and height >= 0 and width * height == pixels.size) {
    return :bad_dimensions(width, height, pixels.size)
  }

  if output_size != pixels.size { :bad_output_size(output_size, pixels.size) } else { none }
}

// The arguments of a call to retouch a scan, for its claims.
data Request {
  pixels: [u8],
  width: Int,
  height: Int,
  radius: Int,
  dark_threshold: Int,
  light_threshold: Int,
  margin: Int,
  mask: [u8]?,
  limit: Int?,
}

// An unprotected pixel with a blemish within the margin is its median, and any other is as it was.
spec fn Request.is_retouched(self, output: [u8]) -> Bool {
  output.size == @pixels.size and every y in 0..@height {
    every x in 0..@width {
      is_replaced = not @is_protected(x, y) and @is_near_blemish(x, y)
      output.get(y * @width + x) == if is_replaced { @median(x, y) } else { @grey(x, y) }
    }
  }
}

// How many pixels would come out with another grey, if there were no limit.
spec fn Request.change_count(self) -> Int {
  range_list(0, @pixels.size).count(i => @is_changed(i % @width, i / @width))
}

spec fn Request.is_changed(self, x: Int, y: Int) -> Bool {
  not @is_protected(x, y) and @is_near_blemish(x, y) and @median(x, y) != @grey(x, y)
}

spec fn Request.is_over_limit(self) -> Bool { @limit is some(most) and @change_count() > most }

spec fn Request.is_refusal(self, problem: Problem) -> Bool {
  problem is :too_many_changes(count, most) and count == @change_count() and @limit == most
}

spec fn Request.is_near_blemish(self, x: Int, y: Int) -> Bool {
  opaque

  any u in 0..@width {
    any v in 0..@height {
      -@margin <= u - x <= @margin and -@margin <= v - y <= @margin and @is_blemish(u, v)
    }
  }
}

spec fn Request.is_blemish(self, x: Int, y: Int) -> Bool {
  opaque

  (grey, middle) = (@grey(x, y), @median(x, y))
  not @is_protected(x, y) and (grey < middle - @dark_threshold or grey > middle + @light_threshold)
}

spec fn Request.is_protected(self, x: Int, y: Int) -> Bool {
  @mask is some(bytes) and bytes.get(y * @width + x) != 0
}

spec fn Request.grey(self, x: Int, y: Int) -> u8 { @pixels.get(y * @width + x) else 0 }

spec fn Request.median(self, x: Int, y: Int) -> u8 {
  opaque

  values = window(@pixels, @width, @height, @radius, x, y)
  if 0 < values.size < 1 << 32 { values.sorted()[values.size / 2] } else { 0 }
}

// What a bad call to retouch is told. If it's wrong in several ways, that's the first of them here.
spec fn Request.problem(self, output_size: Size, record_size: Size) -> Problem? {
  needed = @pixels.size
  if problem_with(@pixels, @width, @height, @radius, needed) is some(first) { return first }
  if not (0 <= @dark_threshold <= 255) { return :bad_dark_threshold(@dark_threshold) }
  if not (0 <= @light_threshold <= 255) { return :bad_light_threshold(@light_threshold) }
  if not (0 <= @margin <= 100) { return :bad_margin(@margin) }
  if @limit is some(most) and most < 0 { return :bad_limit(most) }
  if @mask is some(bytes) and bytes.size != needed { return :bad_mask_size(bytes.size, needed) }
  if output_size != needed { return :bad_output_size(output_size, needed) }
  if record_size != needed { :bad_record_size(record_size, needed) } else { none }
}

// The record marks exactly the pixels that changed, and the count is their number.
spec fn is_recorded(pixels: [u8], output: [u8], record: [u8], count: Int) -> Bool {
  record.size == pixels.size
    and count == record.count(mark => mark != 0)
    and every i, mark in record {
      mark == if output.get(i) == pixels[i] { 0 } else { 255 }
    }
}

spec fn is_mask_obeyed(pixels: [u8], output: [u8], mask: [u8]?) -> Bool {
  bytes = mask else return true
  every i, byte in bytes { byte == 0 or output.get(i) == pixels.get(i) }
}

spec fn is_limit_obeyed(pixels: [u8], output: [u8], limit: Int?) -> Bool {
  most = limit else return true
  range_list(0, pixels.size).count(i => output.get(i) != pixels.get(i)) <= most
}
