// Why the bands together make the whole scan.

part of bands

// The median of the pixel at an index.
spec fn median_at(scan: Scan, radius: Int, i: Int) -> u8 {
  opaque

  model.median(scan, radius, i % scan.width, i / scan.width)
}

proof fn position_splits(scan: Scan, radius: Int, x: Int, y: Int) {
  require 0 <= x < scan.width, 0 <= y < scan.height
  claim 0 <= y * scan.width + x < scan.width * scan.height
  claim median_at(scan, radius, y * scan.width + x) == model.median(scan, radius, x, y)

  prove (y * scan.width + x) / scan.width == y and (y * scan.width + x) % scan.width == x

  unfold median_at(scan, radius, y * scan.width + x)
}

proof fn bands_are_whole_rows(width: Int, height: Int, rows: Int, start: Int, size: Int) {
  require width > 0, rows > 0, 0 <= start < width * height, start % (rows * width) == 0
  require size == min(rows * width, width * height - start)
  claim start % width == 0 and size % width == 0 and start / width + size / width <= height

  top = start / (rows * width) * rows
  prove start == top * width
  prove size == min(rows, height - top) * width
}

proof fn band_is_in_place(scan: Scan, band: [u8], radius: Int, start: Int, i: Int) {
  spec width = scan.width

  require start >= 0, start % width == 0, band.size % width == 0, 0 <= i < band.size
  require scan.has_medians(band, radius, start / width, 0, width, 0, band.size / width)

  claim band[i] == median_at(scan, radius, start + i)

  (x, y) = (i % width, i / width)
  prove 0 <= y < band.size / width
  prove (start + i) % width == x and (start + i) / width == start / width + y
  prove tile.at(band, width, x, y) == band[i] by { unfold tile.at(band, width, x, y) }
  unfold median_at(scan, radius, start + i)
}

proof fn copied_row_is_filtered(scan: Scan, band: [u8], before: [u8], top: Int, y: Int) {
  spec width = scan.width

  require band.size == before.size, 0 <= y < band.size / width
  require scan.has_medians(before, 0, top, 0, width, 0, y)
  require every i in 0..y * width { band.get(i) == before.get(i) }
  require every x in 0..width { band.get(y * width + x) == model.pixel(scan, x, top + y) }

  claim scan.has_medians(band, 0, top, 0, width, 0, y + 1)

  prove every row in 0..y + 1 {
    every x in 0..width {
      tile.at(band, width, x, row) == model.median(scan, 0, x, top + row)
    }
  } by {
    unfold tile.at(band, width, x, row)
    if row < y {
      prove row * width + width <= y * width
      unfold tile.at(before, width, x, row)
      prove tile.at(band, width, x, row) == tile.at(before, width, x, row)
    } else {
      model.one_pixel_is_its_median(scan, x, top + y)
    }
  }
}
