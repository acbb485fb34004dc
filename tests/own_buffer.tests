// A scan that's passed as its own output or record is given just what a separate buffer would be.

import glassplate { Retouched, median, median_into }
import random
import ./call { Call }
import ./made_up

test "a scan that's its own output is retouched, unless the call is refused" {
  call = Call { scan: [90, 0, 90], width: 3 }
  var scan = copy call.scan, record = [u8(77); 3]
  expect Call { ..call, limit: 0 }.retouch_as_output(edit scan, edit record) fails problem
    and "{problem}" == "retouching would change 1 pixel, but the limit is 0"
  expect scan == [90, 0, 90] and record == [77; 3]

  expect Call { ..call, limit: 1 }.retouch_as_output(edit scan, edit record) == 1
  expect scan == [90, 90, 90] and record == [0, 255, 0]
}

test "a scan that's its own record becomes the record, unless the call is refused" {
  call = Call { scan: [90, 0, 90], width: 3 }
  var scan = copy call.scan, output = [u8(77); 3]
  expect Call { ..call, limit: 0 }.retouch_as_record(edit scan, edit output) fails _
  expect scan == [90, 0, 90] and output == [77; 3]

  expect Call { ..call, limit: 1 }.retouch_as_record(edit scan, edit output) == 1
  expect scan == [0, 255, 0] and output == [90, 90, 90]
}

type Width = Int where 1 <= it <= 6
type Height = Int where 1 <= it <= 150
type Reach = Int where 0 <= it <= 12

// The scans may be tall enough that a window covers rows which have already been written.
test "a generated scan that's its own output is filtered as any other" (
  width: Width,
  height: Height,
  radius: Reach,
  seed: u32,
) {
  var rng = random.new(seed), scan = rng.bytes(width * height)
  expected = median(scan, width, height, radius)
  median_into(scan, width, height, radius, edit scan)
  expect scan == expected
}

test "a generated scan that's its own output or record is retouched as any other" (
  width: Width,
  height: Height,
  radius: Reach,
  margin: Reach,
  has_limit: Bool,
  seed: u32,
) {
  var rng = random.new(seed)
  scan = rng.bytes(width * height)
  mask = made_up.mask(scan.size, edit rng)
  var call = Call { scan, width, height, radius, dark: 20, light: 30, margin, mask }
  expected = call.retouch()
  if has_limit { call.limit = expected.count }

  var same = copy scan, other = List.filled(scan.size, u8(77))
  var count = call.retouch_as_output(edit same, edit other)
  expect Retouched { pixels: same, record: other, count } == expected

  same = copy scan
  count = call.retouch_as_record(edit same, edit other)
  expect Retouched { pixels: other, record: same, count } == expected
}
