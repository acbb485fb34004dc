// Retouching changes only blemishes and their margins, and records what it changed.

import glassplate { Retouched, retouch, retouch_into }
import random
import ./made_up { soft_rim, two_specks }
import ./plain

test "dust and a scratch each have their own threshold" {
  expect retouch(two_specks, 8, 1, 1, 20, 20, 0) == Retouched {
    pixels: [100, 102, 101, 101, 99, 100, 100, 103],
    record: [0, 0, 255, 0, 0, 255, 0, 0],
    count: 2,
  }

  expect retouch(two_specks, 8, 1, 1, 20, 255, 0).pixels == [100, 102, 101, 101, 99, 250, 100, 103]
  expect retouch(two_specks, 8, 1, 1, 255, 20, 0).pixels == [100, 102, 10, 101, 99, 100, 100, 103]
  expect retouch(two_specks, 8, 1, 1, 255, 255, 0).pixels == two_specks

  filtered = retouch(two_specks, 8, 1, 1, 0, 0, 0)
  expect filtered.pixels == [100, 100, 101, 99, 101, 100, 103, 103] and filtered.count == 6
}

test "a pixel that's exactly at a threshold stays" {
  row: List<u8> = [100, 80, 100, 100, 79, 100, 100, 130, 100, 100, 131, 100]
  retouched = retouch(row, 12, 1, 1, 20, 30, 0)
  expect retouched.pixels == [100, 80, 100, 100, 100, 100, 100, 130, 100, 100, 100, 100]
  expect retouched.count == 2
}

test "a margin takes in a soft rim" {
  expect retouch(soft_rim, 13, 1, 3, 20, 20, 0).pixels
    == [100, 100, 100, 100, 104, 90, 100, 92, 103, 100, 100, 100, 100]
  expect retouch(soft_rim, 13, 1, 3, 20, 20, 1).pixels
    == [100, 100, 100, 100, 104, 100, 100, 100, 103, 100, 100, 100, 100]
  expect retouch(soft_rim, 13, 1, 3, 20, 20, each(2, 100)) == Retouched {
    pixels: List.filled(13, u8(100)),
    record: [0, 0, 0, 0, 255, 255, 255, 255, 255, 0, 0, 0, 0],
    count: 5,
  }
}

test "a margin reaches across a protected pixel" {
  var mask = [u8(0); 13]
  mask[5] = 1
  retouched = retouch(soft_rim, 13, 1, 3, 20, 20, 2, mask)
  expect retouched.pixels == [100, 100, 100, 100, 100, 90, 100, 100, 100, 100, 100, 100, 100]
  expect retouched.count == 4
}

test "a protected pixel starts no margin" {
  var mask = [u8(0); 13]
  mask[6] = 255
  retouched = retouch(soft_rim, 13, 1, 3, 20, 20, 2, mask)
  expect retouched.pixels == soft_rim and retouched.count == 0
}

test "protected pixels count in a window" {
  expect retouch([200, 0, 200], 3, 1, 1, 20, 20, 0, mask: [1, 0, 1])
    == Retouched { pixels: [200, 200, 200], record: [0, 255, 0], count: 1 }
}

test "a margin is square and stops at the border, whatever the buffers held" {
  scan: List<u8> = [
    50, 50, 50, 50, 50,
    50, 50, 50, 50, 0,
    47, 50, 46, 45, 50,
    50, 50, 50, 50, 44,
  ]

  expected = Retouched {
    pixels: [
      50, 50, 50, 50, 50,
      50, 50, 50, 50, 50,
      47, 50, 46, 50, 45,
      50, 50, 50, 50, 44,
    ],
    record: [
      0, 0, 0, 0, 0,
      0, 0, 0, 0, 255,
      0, 0, 0, 255, 255,
      0, 0, 0, 0, 0,
    ],
    count: 3,
  }

  expect retouch(scan, 5, 4, 1, 20, 20, 1) == expected

  var output = List.filled(20, u8(77)), record = List.filled(20, u8(77))
  expect retouch_into(scan, 5, 4, 1, 20, 20, 1, edit output, edit record) == 3
  expect output == expected.pixels and record == expected.record
}

type Side = Int where 1 <= it <= 16
type Reach = Int where 0 <= it <= 12

test "generated scans match the plain retouching" (
  width: Side,
  height: Side,
  radius: Reach,
  dark: u8,
  light: u8,
  margin: Reach,
  has_mask: Bool,
  seed: u32,
) {
  var rng = random.new(seed)
  scan = rng.bytes(width * height)
  mask = made_up.mask_if(has_mask, scan.size, edit rng)

  medians = plain.slid_medians(scan, width, height, radius)
  pixels = plain.retouched(scan, medians, width, dark, light, margin, mask)
  record = plain.record(scan, pixels)
  expect retouch(scan, width, height, radius, dark, light, margin, mask)
    == Retouched { pixels, record, count: record.count(mark => mark == 255) }
}
