// A scan that's passed as its own output or record is given just what a separate buffer would be.

import glassplate { Retouched, median, median_into, retouch, retouch_into }
import random
import ./made_up

test "a scan that's its own output is retouched, unless the call is refused" {
  var scan: List<u8> = [90, 0, 90], record = [u8(77); 3]
  expect retouch_into(scan, 3, 1, 1, 20, 20, 0, edit scan, edit record, limit: 0) fails problem
    and "{problem}" == "retouching would change 1 pixel, but the limit is 0"
  expect scan == [90, 0, 90] and record == [77; 3]

  expect retouch_into(scan, 3, 1, 1, 20, 20, 0, edit scan, edit record, limit: 1) == 1
  expect scan == [90, 90, 90] and record == [0, 255, 0]
}

test "a scan that's its own record becomes the record, unless the call is refused" {
  var scan: List<u8> = [90, 0, 90], output = [u8(77); 3]
  expect retouch_into(scan, 3, 1, 1, 20, 20, 0, edit output, edit scan, limit: 0) fails _
  expect scan == [90, 0, 90] and output == [77; 3]

  expect retouch_into(scan, 3, 1, 1, 20, 20, 0, edit output, edit scan, limit: 1) == 1
  expect scan == [0, 255, 0] and output == [90, 90, 90]
}

type Width = Int where 1 <= it <= 6
type Height = Int where 1 <= it <= 150
type Reach = Int where 0 <= it <= 12

// The scans may be tall enough that a window covers rows which have already been written.
test "a generated scan that's its own output is filtered as any other" (
  width: Width,
  height: Height,
  radius: Reach,
  seed: u32,
) {
  var rng = random.new(seed), scan = rng.bytes(width * height)
  expected = median(scan, width, height, radius)
  median_into(scan, width, height, radius, edit scan)
  expect scan == expected
}

test "a generated scan that's its own output or record is retouched as any other" (
  width: Width,
  height: Height,
  radius: Reach,
  margin: Reach,
  has_limit: Bool,
  seed: u32,
) {
  var rng = random.new(seed), scan = rng.bytes(width * height)
  mask = made_up.mask(scan.size, edit rng)
  expected = retouch(scan, width, height, radius, 20, 30, margin, mask)
  limit = if has_limit { some(expected.count) } else { none }

  var same = copy scan, other = List.filled(scan.size, u8(77))
  var count =
    retouch_into(same, width, height, radius, 20, 30, margin, edit same, edit other, mask, limit)
  expect Retouched { pixels: same, record: other, count } == expected

  count =
    retouch_into(scan, width, height, radius, 20, 30, margin, edit other, edit scan, mask, limit)
  expect Retouched { pixels: other, record: scan, count } == expected
}
