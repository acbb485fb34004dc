// Slow and obvious medians and retouching, to compare the package with. They share no code with it.

// Lists the window around one pixel, sorts it, and returns the middle value.
pub fn by_sorting(pixels: [u8], width: Int, height: Int, radius: Int, x: Int, y: Int) -> u8 {
  require pixels.size == width * height

  var window = List<u8>()
  for row in y - radius..=y + radius {
    for column in x - radius..=x + radius {
      window.push(pixels[row.clamp(0, height - 1) * width + column.clamp(0, width - 1)])
    }
  }

  window.sort()
  window[window.size / 2]
}

// The same, for a window that's too large to list. It counts how often the window repeats each of
// the scan's pixels, in Ints, which have room to spare.
pub fn by_counting(pixels: [u8], width: Int, height: Int, radius: Int, x: Int, y: Int) -> u8 {
  require pixels.size == width * height

  across = repeats(width, x, radius)
  down = repeats(height, y, radius)
  var counts = [0; 256]
  for row in 0..height {
    for column in 0..width {
      counts[Int(pixels[row * width + column])] += down[row] * across[column]
    }
  }

  middle_of(counts, radius)
}

fn middle_of(counts: [Int; 256], radius: Int) -> u8 {
  var seen = 0
  for grey, count in counts {
    seen += count
    if 2 * seen > (2 * radius + 1).pow(2) { return u8(grey) }
  }

  panic("the window has too few pixels")
}

fn repeats(size: Int, center: Int, radius: Int) -> List<Int> {
  var counts = List.filled(size, 0)
  for at in center - radius..=center + radius { counts[at.clamp(0, size - 1)] += 1 }
  counts
}

pub fn sorted_medians(pixels: [u8], width: Int, height: Int, radius: Int) -> List<u8> {
  require pixels.size == width * height

  List.filled_by(pixels.size, i => by_sorting(pixels, width, height, radius, i % width, i / width))
}

pub fn counted_medians(pixels: [u8], width: Int, height: Int, radius: Int) -> List<u8> {
  require pixels.size == width * height

  List.filled_by(pixels.size, i => by_counting(pixels, width, height, radius, i % width, i / width))
}

// The same, for a scan that's too large to count each window of. It keeps one 256-bin histogram,
// and exchanges a column of pixels at each step along a row.
pub fn slid_medians(pixels: [u8], width: Int, height: Int, radius: Int) -> List<u8> {
  require pixels.size == width * height

  var medians = List<u8>()
  for y in 0..height {
    down = repeats(height, y, radius)
    rows = List.filled_by(height, row => row).filter(row => down[row] > 0)
    var counts = [0; 256]
    for column, copies in repeats(width, 0, radius) {
      if copies == 0 { break }
      for row in rows {
        counts[Int(pixels[row * width + column])] += down[row] * copies
      }
    }

    for x in 0..width {
      medians.push(middle_of(counts, radius))
      for row in rows {
        counts[Int(pixels[row * width + max(x - radius, 0)])] -= down[row]
        counts[Int(pixels[row * width + min(x + radius + 1, width - 1)])] += down[row]
      }
    }
  }

  medians
}

// Retouches a scan, given its medians, by painting a square of them around each blemish.
pub fn retouched(
  pixels: [u8],
  medians: [u8],
  width: Int,
  dark_threshold: Int,
  light_threshold: Int,
  margin: Int,
  mask: [u8]?,
) -> List<u8> {
  require width > 0, pixels.size % width == 0
  require medians.size == pixels.size, (mask?.size else pixels.size) == pixels.size

  var output = copy pixels
  for i, pixel in pixels {
    lighter_by = Int(pixel) - Int(medians[i])
    if is_protected(mask, i) or -dark_threshold <= lighter_by <= light_threshold { continue }

    (x, y) = (i % width, i / width)
    for row in max(y - margin, 0)..min(y + margin + 1, pixels.size / width) {
      for column in max(x - margin, 0)..min(x + margin + 1, width) {
        at = row * width + column
        if not is_protected(mask, at) { output[at] = medians[at] }
      }
    }
  }

  output
}

fn is_protected(mask: [u8]?, at: Int) -> Bool { mask is some(bytes) and bytes[at] != 0 }

pub fn record(before: [u8], after: [u8]) -> List<u8> {
  require after.size == before.size

  List.filled_by(before.size, i => if before[i] == after[i] { u8(0) } else { 255 })
}
