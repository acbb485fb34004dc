// Retouching changes only blemishes and their margins, and records what it changed.

import glassplate { Retouched, retouch, retouch_into }
import random
import ./call { Call }
import ./made_up { five_by_four, soft_rim, two_specks }

test "dust and a scratch each have their own threshold" {
  row = Call { scan: two_specks, width: 8 }
  expect row.retouch() == Retouched {
    pixels: [100, 102, 101, 101, 99, 100, 100, 103],
    record: [0, 0, 255, 0, 0, 255, 0, 0],
    count: 2,
  }

  expect Call { ..row, light: 255 }.retouch().pixels == [100, 102, 101, 101, 99, 250, 100, 103]
  expect Call { ..row, dark: 255 }.retouch().pixels == [100, 102, 10, 101, 99, 100, 100, 103]
  expect Call { ..row, dark: 255, light: 255 }.retouch().pixels == two_specks

  filtered = Call { ..row, dark: 0, light: 0 }.retouch()
  expect filtered.pixels == [100, 100, 101, 99, 101, 100, 103, 103] and filtered.count == 6
}

test "a pixel that's exactly at a threshold stays" {
  scan: List<u8> = [100, 80, 100, 100, 79, 100, 100, 130, 100, 100, 131, 100]
  retouched = Call { scan, width: 12, dark: 20, light: 30 }.retouch()
  expect retouched.pixels == [100, 80, 100, 100, 100, 100, 100, 130, 100, 100, 100, 100]
  expect retouched.count == 2
}

test "a threshold of 254 is still on" {
  row = Call { scan: [255, 0, 255, 255, 0, 0, 255, 0], width: 8 }
  dust = Call { ..row, dark: 254, light: 255 }.retouch()
  expect dust.pixels == [255, 255, 255, 255, 0, 0, 255, 0] and dust.count == 1

  scratch = Call { ..row, dark: 255, light: 254 }.retouch()
  expect scratch.pixels == [255, 0, 255, 255, 0, 0, 0, 0] and scratch.count == 1
}

test "radius 0 changes nothing, whatever the other numbers are" {
  scan: List<u8> = [0, 255, 0, 255]
  expect Call { scan, width: 4, radius: 0, dark: 0, light: 0, margin: 100, limit: 0 }.retouch()
    == Retouched { pixels: scan, record: [0, 0, 0, 0], count: 0 }
}

test "a margin takes in a soft rim" {
  rim = Call { scan: soft_rim, width: 13, radius: 3 }
  expect Call { ..rim, margin: 0 }.retouch().pixels
    == [100, 100, 100, 100, 104, 90, 100, 92, 103, 100, 100, 100, 100]
  expect Call { ..rim, margin: 1 }.retouch().pixels
    == [100, 100, 100, 100, 104, 100, 100, 100, 103, 100, 100, 100, 100]
  expect Call { ..rim, margin: each(2, 100) }.retouch() == Retouched {
    pixels: List.filled(13, u8(100)),
    record: [0, 0, 0, 0, 255, 255, 255, 255, 255, 0, 0, 0, 0],
    count: 5,
  }
}

test "a margin reaches across a protected pixel" {
  var mask = [u8(0); 13]
  mask[5] = 1
  retouched = Call { scan: soft_rim, width: 13, radius: 3, margin: 2, mask }.retouch()
  expect retouched.pixels == [100, 100, 100, 100, 100, 90, 100, 100, 100, 100, 100, 100, 100]
  expect retouched.count == 4
}

test "a protected pixel starts no margin" {
  var mask = [u8(0); 13]
  mask[6] = 255
  retouched = Call { scan: soft_rim, width: 13, radius: 3, margin: 2, mask }.retouch()
  expect retouched.pixels == soft_rim and retouched.count == 0
}

test "protected pixels count in a window" {
  expect Call { scan: [200, 0, 200], width: 3, mask: [1, 0, 1] }.retouch()
    == Retouched { pixels: [200, 200, 200], record: [0, 255, 0], count: 1 }
}

test "a scan can be its own mask" {
  scan: List<u8> = [90, 0, 90, 90, 250, 90]
  retouched = Call { scan, width: 6, mask: scan }.retouch()
  expect retouched.pixels == [90, 90, 90, 90, 250, 90] and retouched.count == 1
  expect scan == [90, 0, 90, 90, 250, 90]
}

test "a margin is square and stops at the border, whatever the buffers held" {
  call = Call { scan: five_by_four, width: 5, height: 4, margin: 1 }
  expected = Retouched {
    pixels: [
      50, 50, 50, 50, 50,
      50, 50, 50, 50, 50,
      47, 50, 46, 50, 45,
      50, 50, 50, 50, 44,
    ],
    record: [
      0, 0, 0, 0, 0,
      0, 0, 0, 0, 255,
      0, 0, 0, 255, 255,
      0, 0, 0, 0, 0,
    ],
    count: 3,
  }

  expect call.retouch() == expected

  var output = List.filled(20, u8(77)), record = List.filled(20, u8(77))
  expect call.retouch_into(edit output, edit record) == 3
  expect output == expected.pixels and record == expected.record
}

// A Call always passes these two, even if they're none.
test "the mask and the limit may be left out" {
  (width, height, radius, dark, light, margin) = (8, 1, 1, 0, 0, 0)
  expected = Call { scan: two_specks, width, dark, light }.expected()
  expect retouch(two_specks, width, height, radius, dark, light, margin) == expected

  var output = List.filled(8, u8(77)), record = List.filled(8, u8(77))
  count =
    retouch_into(two_specks, width, height, radius, dark, light, margin, edit output, edit record)
  expect Retouched { pixels: output, record, count } == expected
}

type Side = Int where 1 <= it <= 16
type Reach = Int where 0 <= it <= 12

test "generated scans match the plain retouching" (
  width: Side,
  height: Side,
  radius: Reach,
  dark: u8,
  light: u8,
  margin: Reach,
  has_mask: Bool,
  seed: u32,
) {
  var rng = random.new(seed)
  scan = rng.bytes(width * height)
  mask = made_up.mask_if(has_mask, scan.size, edit rng)
  call = Call { scan, width, height, radius, dark, light, margin, mask }
  expect call.retouch() == call.expected()
}
