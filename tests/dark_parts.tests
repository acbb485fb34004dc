// Beside a dark part of the picture, the exact medians can keep dust and darken sound pixels. These
// hold the package to what README.md says of that.

import glassplate { median, retouch }
import random

test "dust beside a dark part partly stays, and the record doesn't show what's left" {
  scan: List<u8> = [
    10, 10, 200, 200, 200,
    10, 10, 200, 200, 200,
    10, 10, 0, 0, 200,
    10, 10, 200, 200, 200,
    10, 10, 200, 200, 200,
  ]

  retouched = retouch(scan, 5, 5, 1, 20, 20, 0)
  expect retouched.pixels == [
    10, 10, 200, 200, 200,
    10, 10, 10, 200, 200,
    10, 10, 0, 200, 200,
    10, 10, 10, 200, 200,
    10, 10, 200, 200, 200,
  ]

  expect retouched.count == 3 and retouched.record[12] == 0

  without_dark_part = scan.map(grey => if grey == 10 { 200 } else { grey })
  cleared = retouch(without_dark_part, 5, 5, 1, 20, 20, 0)
  expect cleared.pixels == List.filled(25, u8(200)) and cleared.count == 2
}

test "README.md's speck beside a dark half" {
  scan = List.filled_by(500 * 500, i => {
    (x, y) = (i % 500, i / 500)
    if x < 250 { u8(10) } else if x < 257 and 250 <= y < 257 { 0 } else { 200 }
  })

  retouched = retouch(scan, 500, 500, 8, 20, 20, 2)
  var unmarked_dust = 0, marked_dust = 0, darkened = 0
  for i, grey in retouched.pixels {
    if scan[i] == 0 and grey == 0 and retouched.record[i] == 0 { unmarked_dust += 1 }
    if scan[i] == 0 and grey == 10 and retouched.record[i] == 255 { marked_dust += 1 }
    if scan[i] == 200 and grey == 10 { darkened += 1 }
  }

  expect (unmarked_dust, marked_dust, darkened) == (3, 18, 28)
}

type Radius = Int where 1 <= it <= 12

// The scan is the window of its middle pixel, and the background is only just more than half of it.
test "a blemish goes where more than half of its window is background" (
  radius: Radius,
  is_dust: Bool,
  seed: u32,
) {
  side = 2 * radius + 1
  middle = side * side / 2
  var rng = random.new(seed), scan = rng.bytes(middle + 1).map(byte => 120 + byte % 16)
  scan.extend(rng.bytes(middle - 1)
    .map(byte => if is_dust { byte % 100 } else { 255 - byte % 100 }))
  rng.shuffle(edit scan)
  scan.insert(middle, if is_dust { 0 } else { 255 })

  expect 120 <= median(scan, side, side, radius)[middle] < 136
  expect 120 <= retouch(scan, side, side, radius, 20, 20, 0).pixels[middle] < 136
}
