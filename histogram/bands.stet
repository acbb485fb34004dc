// Cuts a scan into bands of rows, and filters them on as many cores as are free. Each band has its
// own column histograms, and reads past its own rows as far as its windows reach, so there are no
// seams.

import ./columns { Columns }
import ./narrow
import ./scan { Radius, Scan, window_area, window_side }
import ./tally { Count }
import ./window

// A window of this radius is 255 pixels a side, so a column fits in a u8 and all of it in a u16.
const max_byte_radius = 127

// Below this, clearing a band's histograms would be a large part of its work.
const min_band_height = 64

pub fn filter(scan: Scan, radius: Radius, edit output: [u8]) {
  require output.size == scan.pixels.size

  filter_in_bands(scan, radius, band_height(scan.height, radius), edit output)
}

// Before its first median, a band has to count a whole window's height of rows. So a tall window
// gets fewer bands, which keeps that work from growing with the radius: it's at most one more count
// of each pixel, or four once there are only four bands. These numbers divide evenly among most
// cores.
fn band_height(height: Size, radius: Radius) -> Size {
  claim result > 0

  side = window_side(radius)
  band_count = if height >= 16 * side { 16 } else if height >= 8 * side { 8 } else { 4 }
  max(height.ceil_div(band_count), min_band_height)
}

fn filter_in_bands(scan: Scan, radius: Radius, rows_per_band: Size, edit output: [u8]) {
  require output.size == scan.pixels.size, rows_per_band > 0

  band_size = min(rows_per_band, scan.height) * scan.width
  output.parallel_chunks(band_size, (start, edit band) => {
    if 1 <= radius <= narrow.max_radius {
      narrow.filter_band(scan, radius, start / scan.width, edit band)
    } else if radius <= max_byte_radius {
      filter_band<u8, u16>(scan, radius, start / scan.width, edit band)
    } else {
      filter_band<u16, u32>(scan, radius, start / scan.width, edit band)
    }
  })
}

// Fills a band whose first row is `top`. Each column counts in N, and the window counts in Total.
fn filter_band<N: Count, Total: Count>(scan: Scan, radius: Radius, top: Size, edit band: [u8]) {
  require top < scan.height

  // No count can be more than the pixels in a column of the window, or in all of it.
  proved require window_side(radius) <= N.limit, window_area(radius) <= Total.limit

  var columns = Columns<N>.around(scan, top, radius)
  for row in 0..band.size / scan.width {
    if row > 0 { columns.move_down_to(scan, top + row, radius) }
    window.write_medians<N, Total>(columns, radius, edit band.chunk(row, scan.width))
  }
}
