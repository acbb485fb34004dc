// Why the bands together make the whole scan.

part of bands

// The median of the pixel at an index.
spec fn median_at(scan: Scan, radius: Int, i: Int) -> u8 {
  opaque

  model.median(scan, radius, i % scan.width, i / scan.width)
}

proof fn band_is_in_place(scan: Scan, band: [u8], radius: Int, start: Int, i: Int) {
  spec width = scan.width

  require start >= 0, start % width == 0, band.size % width == 0, 0 <= i < band.size
  require scan.has_medians(band, radius, start / width, 0, width, 0, band.size / width)

  claim band[i] == median_at(scan, radius, start + i)
}

proof fn copied_row_is_filtered(scan: Scan, band: [u8], before: [u8], top: Int, y: Int) {
  spec width = scan.width

  require band.size == before.size, 0 <= y < band.size / width
  require scan.has_medians(before, 0, top, 0, width, 0, y)
  require every i in 0..y * width { band.get(i) == before.get(i) }
  require every x in 0..width { band.get(y * width + x) == model.pixel(scan, x, top + y) }

  claim scan.has_medians(band, 0, top, 0, width, 0, y + 1)
}
