// A retouching that would change more pixels than its limit is refused, and writes nothing.

import glassplate { Retouched, max_margin }
import random
import ./call { Call }
import ./made_up { five_by_four, soft_rim, two_specks }

test "a count that's at most the limit gives what no limit does" {
  limit: Int? = each(some(2), some(3), some(1_000_000), some(Int.max_value()), none)
  expect Call { scan: two_specks, width: 8, limit }.retouch() == Retouched {
    pixels: [100, 102, 101, 101, 99, 100, 100, 103],
    record: [0, 0, 255, 0, 0, 255, 0, 0],
    count: 2,
  }
}

test "a count that's over the limit is refused, even if the limit is 0" {
  expect Call { scan: two_specks, width: 8, limit: 1 }.retouch() fails :too_many_changes(2, 1)
  expect Call { scan: two_specks, width: 8, limit: 0 }.retouch() fails :too_many_changes(2, 0)
}

test "a refusal gives the whole count" {
  call = Call { scan: two_specks, width: 8, dark: 0, light: 0, limit: 1 }
  expect call.retouch() fails :too_many_changes(6, 1)
}

test "only the pixels of a margin that change are counted" {
  rim = Call { scan: soft_rim, width: 13, radius: 3, margin: 100 }
  retouched = Call { ..rim, limit: 5 }.retouch()
  expect retouched.pixels == List.filled(13, u8(100)) and retouched.count == 5
  expect Call { ..rim, limit: 4 }.retouch() fails :too_many_changes(5, 4)
}

test "a protected pixel isn't counted" {
  var mask = [u8(0); 13]
  mask[5] = 1
  retouched = Call { scan: soft_rim, width: 13, radius: 3, margin: 100, mask, limit: 4 }.retouch()
  expect retouched.pixels == [100, 100, 100, 100, 100, 90, 100, 100, 100, 100, 100, 100, 100]
  expect retouched.count == 4
}

test "nor is the margin of a protected speck" {
  var mask = [u8(0); 13]
  mask[6] = 1
  retouched = Call { scan: soft_rim, width: 13, radius: 3, margin: 100, mask, limit: 0 }.retouch()
  expect retouched.pixels == soft_rim and retouched.count == 0
}

test "a refusal leaves both buffers as they were" {
  call = Call { scan: five_by_four, width: 5, height: 4, margin: 1 }
  var output = List.filled(20, u8(77)), record = List.filled(20, u8(77))
  expect Call { ..call, limit: 2 }.retouch_into(edit output, edit record) fails problem
    and problem == :too_many_changes(3, 2)
  expect output == [77; 20] and record == [77; 20]

  expect Call { ..call, limit: 3 }.retouch_into(edit output, edit record) == 3
  expect Retouched { pixels: output, record, count: 3 } == call.expected()
}

type Width = Int where 1 <= it <= 4
type Height = Int where 1 <= it <= 500
type Margin = Int where 0 <= it <= max_margin

// The scans are grain with a few specks, and may be tall enough for several bands and blocks.
test "generated scans are refused exactly when the plain retouching would be" (
  width: Width,
  height: Height,
  margin: Margin,
  has_mask: Bool,
  seed: u32,
) {
  var rng = random.new(seed)
  scan = made_up.specked(width * height, speck_count: 3, edit rng)
  mask = made_up.mask_if(has_mask, scan.size, edit rng)
  radius = [1, 4, 11][rng.below(3)]

  call = Call { scan, width, height, radius, dark: 20, light: 30, margin, mask }
  expected = call.expected()
  count = expected.count
  for limit in [0, max(count - 1, 0), count, count + 1] {
    limited = Call { ..call, limit }
    if count <= limit {
      expect limited.retouch() == expected
    } else {
      expect limited.retouch() fails problem and problem == :too_many_changes(count, limit)
    }
  }
}
