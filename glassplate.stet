// A median filter for eight-bit greyscale scans, whose cost for each pixel has a ceiling at any
// radius. It clears dust and scratches, and keeps edges sharp.
//
//     cleaned = glassplate.median(pixels, width, height, radius: 8)
//
// A scan is its rows from top to bottom, with one byte for each pixel and no padding. A pixel's
// window is the square of 2 * radius + 1 pixels a side that's centered on it. Where a window
// reaches past the scan's border, the nearest pixel is repeated, so every window is full and has
// one middle value.

pub module

must not panic

part proofs/glassplate

import ./histogram/bands
import ./histogram/model
import ./histogram/scan { Scan }

// The largest radius that's accepted. A radius may be larger than the scan.
pub const max_radius = scan.max_radius

pub type Problem =
  | bad_radius(Int)
  | bad_dimensions(width: Int, height: Int, pixel_count: Size)
  | bad_output_size(found: Size, needed: Size)

Problem is Shown {
  fn text(self) -> Text {
    match self {
      :bad_radius(radius) => "the radius is {radius}, but must be from 0 to {max_radius}"
      :bad_dimensions(width, height, count) =>
        "{count} pixels don't make a scan of {width} by {height}"
      :bad_output_size(found, needed) => "the output has {found} pixels, but the scan has {needed}"
    }
  }
}

// Returns a new scan of the same size, in which each pixel is the median of its window.
pub fn median(pixels: [u8], width: Int, height: Int, radius: Int) -> List<u8> fails Problem {
  claim succeeds == is_accepted(pixels, width, height, radius)
  claim if problem_with(pixels, width, height, radius, pixels.size) is some(first) {
    fails problem and problem == first
  }

  claim if succeeds { result.size == pixels.size }
  claim if succeeds { is_filtered(result, pixels, width, height, radius) }
  claim terminates

  // No pixel comes out darker or lighter than the whole scan was. So a flat scan, whose counts are
  // the largest that there can be, stays flat.
  claim if succeeds {
    every low: u8 {
      every high: u8 {
        if is_within(pixels, low, high) { is_within(result, low, high) }
      }
    }
  }

  var output = List.filled(pixels.size, u8(0))
  median_into(pixels, width, height, radius, edit output)
  prove every low: u8 {
    every high: u8 {
      if is_within(pixels, low, high) { is_within(output, low, high) }
    }
  } by {
    medians_are_in_range(output, pixels, width, height, radius, low, high)
  }

  output
}

// Like `median`, but writes to a buffer of the scan's size, which can be reused for the next scan.
pub fn median_into(pixels: [u8], width: Int, height: Int, radius: Int, edit output: [u8])
    fails Problem {
  claim succeeds == (is_accepted(pixels, width, height, radius) and output.size == pixels.size)
  claim if problem_with(pixels, width, height, radius, output.size) is some(first) {
    fails problem and problem == first
  }

  claim if fails { output == old output }
  claim if succeeds { is_filtered(output, pixels, width, height, radius) }
  claim terminates

  if radius < 0 or radius > max_radius { fail :bad_radius(radius) }
  if width < 0 or height < 0 or width.checked_mul(height) != pixels.size {
    fail :bad_dimensions(width, height, pixels.size)
  }

  if output.size != pixels.size { fail :bad_output_size(output.size, pixels.size) }
  if pixels.is_empty() { return }

  bands.filter(Scan(pixels, width, height), radius, edit output)
  proof medians_are_sorted_windows(output, Scan(pixels, width, height), radius)
}

spec fn is_within(pixels: [u8], low: u8, high: u8) -> Bool {
  every pixel in pixels { low <= pixel <= high }
}

// Each pixel of the output is the middle value of its window, once that's sorted.
spec fn is_filtered(output: [u8], pixels: [u8], width: Int, height: Int, radius: Int) -> Bool {
  every y in 0..height {
    every x in 0..width {
      values = window(pixels, width, height, radius, x, y)
      0 < values.size < 1 << 32 and output.get(y * width + x) == values.sorted()[values.size / 2]
    }
  }
}

// The pixels in the square around (x, y). Past a border, the nearest one is repeated.
spec fn window(pixels: [u8], width: Int, height: Int, radius: Int, x: Int, y: Int) -> List<u8> {
  range_list(x - radius, x + radius + 1).flat_map(column => {
    range_list(y - radius, y + radius + 1).map(row => {
      pixels.get(max(min(row, height - 1), 0) * width + max(min(column, width - 1), 0)) else 0
    })
  })
}

spec fn is_accepted(pixels: [u8], width: Int, height: Int, radius: Int) -> Bool {
  0 <= radius <= 32_767 and width >= 0 and height >= 0 and width * height == pixels.size
}

// What a call is told. If it's wrong in several ways, that's the first of them here.
spec fn problem_with(
  pixels: [u8],
  width: Int,
  height: Int,
  radius: Int,
  output_size: Size,
) -> Problem? {
  if not (0 <= radius <= 32_767) { return :bad_radius(radius) }
  if not (width >= 0 and height >= 0 and width * height == pixels.size) {
    return :bad_dimensions(width, height, pixels.size)
  }

  if output_size != pixels.size { :bad_output_size(output_size, pixels.size) } else { none }
}
