// Why the windows in the package's claims are the ones that the filter is proved against.

part of glassplate

proof fn windows_agree(scan: Scan, radius: Int, x: Int, y: Int) {
  require scan.stride == scan.width
  claim window(scan.pixels, scan.width, scan.height, radius, x, y)
    == model.pixels_of(scan, radius, x - radius, x + radius + 1, y)

  (pixels, width, height) = (scan.pixels, scan.width, scan.height)
  prove every column in x - radius..x + radius + 1 {
    model.column_of(scan, column, y - radius, y + radius + 1)
      == range_list(y - radius, y + radius + 1).map(row => {
        pixels.get(max(min(row, height - 1), 0) * width + max(min(column, width - 1), 0)) else 0
      })
  } by {
    prove every row in y - radius..y + radius + 1 {
      pixels.get(max(min(row, height - 1), 0) * width + max(min(column, width - 1), 0))
        == model.pixel(scan, column, row)
    } by {
      unfold model.pixel(scan, column, row)
    }

    unfold model.column_of(scan, column, y - radius, y + radius + 1)
  }

  unfold model.pixels_of(scan, radius, x - radius, x + radius + 1, y)
}

proof fn medians_are_sorted_windows(output: [u8], scan: Scan, radius: Int) {
  require scan.stride == scan.width, 0 <= radius <= max_radius
  require every y in 0..scan.height {
    every x in 0..scan.width {
      output.get(y * scan.width + x) == model.median(scan, radius, x, y)
    }
  }

  claim is_filtered(output, scan.pixels, scan.width, scan.height, radius)

  prove every y in 0..scan.height {
    every x in 0..scan.width {
      values = window(scan.pixels, scan.width, scan.height, radius, x, y)
      0 < values.size < 1 << 32
        and model.median(scan, radius, x, y) == values.sorted()[values.size / 2]
    }
  } by {
    windows_agree(scan, radius, x, y)
    model.span_counts(scan, radius, 0, x - radius, x + radius + 1, y)
  }
}

proof fn medians_are_in_range(
  output: [u8],
  pixels: [u8],
  width: Int,
  height: Int,
  radius: Int,
  low: u8,
  high: u8,
) {
  require is_accepted(pixels, width, height, radius), output.size == pixels.size
  require is_filtered(output, pixels, width, height, radius)
  require is_within(pixels, low, high)
  claim every i in 0..output.size { low <= output[i] <= high } by {
    (x, y) = (i % width, i / width)
    prove 0 <= x < width and 0 <= y < height and y * width + x == i
    values = window(pixels, width, height, radius, x, y)
    prove every value in values { low <= value <= high }
    prove output[i] == values.sorted()[values.size / 2]
  }
}
