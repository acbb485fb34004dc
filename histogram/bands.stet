// Cuts a scan into bands of rows, and filters them on as many cores as are free. Each band has its
// own column histograms, and reads past its own rows as far as its windows reach, so there are no
// seams.

part proofs/bands

import ./model
import ./narrow
import ./scan { Radius, Scan, window_side }
import ./slide
import ./tile
import ./wide

// Below this, clearing a band's histograms would be a large part of its work.
const min_band_height = 64

pub fn filter(scan: Scan, radius: Radius, edit output: [u8]) {
  require output.size == scan.width * scan.height
  claim every y in 0..scan.height {
    every x in 0..scan.width {
      output.get(y * scan.width + x) == model.median(scan, radius, x, y)
    }
  }

  filter_in_bands(scan, radius, band_height(scan.height, radius), edit output)
}

// A busy band takes several times as long as a smooth one, so many bands keep the cores more evenly
// loaded. But before its first median, a band has to count a whole window's height of rows. So a
// tall window gets fewer, which keeps that work from growing with the radius: it's at most four
// more counts of each pixel.
pub fn band_height(height: Size, radius: Radius) -> Size {
  claim result > 0

  side = window_side(radius)
  band_count = if 16 * side <= height { 32 } else { (4 * height / side).clamp(4, 16) }
  max(height.ceil_div(band_count), min_band_height).round_up(tile.height)
}

fn filter_in_bands(scan: Scan, radius: Radius, rows_per_band: Size, edit output: [u8]) {
  require output.size == scan.width * scan.height, rows_per_band > 0
  claim every i in 0..output.size { output[i] == median_at(scan, radius, i) }

  band_size = min(rows_per_band, scan.height) * scan.width
  output.parallel_chunks(band_size, (start, edit band) => {
    invariant every i in 0..min(start, output.size) { output[i] == median_at(scan, radius, i) }

    filter_band(scan, radius, start / scan.width, edit band)
    prove every i in 0..band.size { band[i] == median_at(scan, radius, start + i) } by {
      band_is_in_place(scan, band, radius, start, i)
    }
  })
}

// The ways to find a band's medians. The wide filter's two kinds differ in the type of their gains
// (see slide.stet). An i16 is quicker, since a vector holds twice as many.
pub type Filter = copy_rows | narrow | wide_i16 | wide_i32

pub inline fn filter_for(radius: Radius) -> Filter {
  // The i16 kind ends at radius 243. Past that, a gain might not fit.
  claim (result == :wide_i32) == (radius > 243)

  if radius == 0 { return :copy_rows }
  if radius <= narrow.max_radius { return :narrow }
  if slide.largest_gain(radius) < i16.max_value() { :wide_i16 } else { :wide_i32 }
}

// Fills a band whose first row is `top`.
pub inline fn filter_band(scan: Scan, radius: Radius, top: Size, edit band: [u8]) {
  require top + band.size / scan.width <= scan.height
  claim scan.has_medians(band, radius, top, 0, scan.width, 0, band.size / scan.width)

  match filter_for(radius) {
    :copy_rows => {
      for y in 0..band.size / scan.width {
        spec before = band
        band.chunk(y, scan.width).copy_from(scan.row(top + y))
        proof copied_row_is_filtered(scan, band, before, top, y)
      }
    }
    :narrow => narrow.filter_band(scan, radius, top, edit band)
    :wide_i16 => wide.filter_band<i16>(scan, radius, top, edit band)
    :wide_i32 => wide.filter_band<i32>(scan, radius, top, edit band)
  }
}
