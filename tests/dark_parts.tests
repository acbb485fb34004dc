// Beside a dark part of the picture, the exact medians can keep dust and darken sound pixels. These
// hold the package to what README.md says of that.

import glassplate { median }
import random
import ./call { Call }

test "dust beside a dark part partly stays, and the record doesn't show what's left" {
  scan: List<u8> = [
    10, 10, 200, 200, 200,
    10, 10, 200, 200, 200,
    10, 10, 0, 0, 200,
    10, 10, 200, 200, 200,
    10, 10, 200, 200, 200,
  ]

  retouched = Call { scan, width: 5, height: 5 }.retouch()
  expect retouched.pixels == [
    10, 10, 200, 200, 200,
    10, 10, 10, 200, 200,
    10, 10, 0, 200, 200,
    10, 10, 10, 200, 200,
    10, 10, 200, 200, 200,
  ]

  expect retouched.count == 3 and retouched.record[12] == 0

  without_dark_part = scan.map(grey => if grey == 10 { 200 } else { grey })
  cleared = Call { scan: without_dark_part, width: 5, height: 5 }.retouch()
  expect cleared.pixels == List.filled(25, u8(200)) and cleared.count == 2
}

test "README.md's speck beside a dark half" {
  scan = List.filled_by(500 * 500, i => {
    (x, y) = (i % 500, i / 500)
    if x < 250 { u8(10) } else if x < 257 and 250 <= y < 257 { 0 } else { 200 }
  })

  retouched = Call { scan, width: 500, height: 500, radius: 8, margin: 2 }.retouch()
  var unmarked_dust = 0, marked_dust = 0, darkened = 0
  for i, grey in retouched.pixels {
    if scan[i] == 0 and grey == 0 and retouched.record[i] == 0 { unmarked_dust += 1 }
    if scan[i] == 0 and grey == 10 and retouched.record[i] == 255 { marked_dust += 1 }
    if scan[i] == 200 and grey == 10 { darkened += 1 }
  }

  expect (unmarked_dust, marked_dust, darkened) == (3, 18, 28)
}

type Radius = Int where 1 <= it <= 12

// The scan is the window of its middle pixel, and the background is only just more than half of it.
test "a blemish goes where more than half of its window is background" (
  radius: Radius,
  is_dust: Bool,
  seed: u32,
) {
  side = 2 * radius + 1
  middle = side * side / 2
  var rng = random.new(seed), scan = rng.bytes(middle + 1).map(byte => 120 + byte % 16)
  scan.extend(rng.bytes(middle - 1)
    .map(byte => if is_dust { byte % 100 } else { 255 - byte % 100 }))
  rng.shuffle(edit scan)
  scan.insert(middle, if is_dust { 0 } else { 255 })

  expect 120 <= median(scan, side, side, radius)[middle] < 136
  expect 120 <= Call { scan, width: side, height: side, radius }.retouch().pixels[middle] < 136
}

fn protecting(scan: [u8], grey: u8) -> List<u8> { scan.map(pixel => u8(Int(pixel == grey))) }

test "a masked border grows into the corners, unless they're masked too" {
  scan: List<u8> = [
    0, 0, 0, 0, 0,
    0, 200, 200, 200, 0,
    0, 200, 200, 200, 0,
    0, 200, 200, 200, 0,
    0, 0, 0, 0, 0,
  ]

  retouched = Call { scan, width: 5, height: 5, mask: protecting(scan, 0) }.retouch()
  expect retouched.count == 4
    and retouched.pixels == [
      0, 0, 0, 0, 0,
      0, 0, 200, 0, 0,
      0, 200, 200, 200, 0,
      0, 0, 200, 0, 0,
      0, 0, 0, 0, 0,
    ]

  spared = Call { scan, width: 5, height: 5, mask: protecting(retouched.pixels, 0) }.retouch()
  expect spared.pixels == scan and spared.count == 0
}

test "a masked letter's hole is filled, unless it's masked too" {
  scan: List<u8> = [
    200, 200, 200, 200, 200,
    200, 30, 30, 30, 200,
    200, 30, 200, 30, 200,
    200, 30, 30, 30, 200,
    200, 200, 200, 200, 200,
  ]

  var mask = protecting(scan, 30), filled = copy scan
  filled[12] = 30
  retouched = Call { scan, width: 5, height: 5, mask }.retouch()
  expect retouched.pixels == filled and retouched.count == 1

  mask[12] = 1
  spared = Call { scan, width: 5, height: 5, mask }.retouch()
  expect spared.pixels == scan and spared.count == 0
}

test "README.md's masked border" {
  (radius, blackened) = each((8, 120), (40, 2532))
  scan = List.filled_by(500 * 500, i => {
    if 0 < i % 500 < 499 and 0 < i / 500 < 499 { u8(200) } else { 0 }
  })

  retouched = Call { scan, width: 500, height: 500, radius, mask: protecting(scan, 0) }.retouch()
  expect retouched.count == blackened
  expect retouched.pixels.count(grey => grey == 0) == scan.count(grey => grey == 0) + blackened
}

type Side = Int where 1 <= it <= 40
type Reach = Int where 0 <= it <= 5

// The dark parts are a border and a few dots. Painting them in mustn't alter what's changed, nor
// what it's changed to.
test "a dark part that's masked along with all within the radius has no effect on the rest" (
  width: Side,
  height: Side,
  radius: Reach,
  margin: Reach,
  seed: u32,
) {
  var rng = random.new(seed), picture = rng.bytes(width * height), is_dark = List<Bool>()
  for y in 0..height {
    for x in 0..width {
      is_dark.push(not (0 < x < width - 1 and 0 < y < height - 1) or rng.chance(0.005))
    }
  }

  var mask = List.filled(picture.size, u8(0))
  for i in 0..picture.size {
    if not is_dark[i] { continue }
    for y in max(i / width - radius, 0)..min(i / width + radius + 1, height) {
      for x in max(i % width - radius, 0)..min(i % width + radius + 1, width) {
        mask[y * width + x] = 1
      }
    }
  }

  scan = List.filled_by(picture.size, i => if is_dark[i] { u8(0) } else { picture[i] })
  with_dark = Call { scan, width, height, radius, margin, mask }.retouch()
  without = Call { scan: picture, width, height, radius, margin, mask }.retouch()
  expect with_dark.record == without.record
  for i, grey in with_dark.pixels { expect is_dark[i] or grey == without.pixels[i] }
}
