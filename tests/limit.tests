// A retouching that would change more pixels than its limit is refused, and writes nothing.

import glassplate { Retouched, max_margin, retouch, retouch_into }
import random
import ./made_up { soft_rim, two_specks }
import ./plain

test "a count that's at most the limit gives what no limit does" {
  limit: Int? = each(some(2), some(3), some(1_000_000), some(Int.max_value()), none)
  expect retouch(two_specks, 8, 1, 1, 20, 20, 0, limit: limit) == Retouched {
    pixels: [100, 102, 101, 101, 99, 100, 100, 103],
    record: [0, 0, 255, 0, 0, 255, 0, 0],
    count: 2,
  }
}

test "a count that's over the limit is refused, even if the limit is 0" {
  expect retouch(two_specks, 8, 1, 1, 20, 20, 0, limit: 1) fails :too_many_changes(2, 1)
  expect retouch(two_specks, 8, 1, 1, 20, 20, 0, limit: 0) fails :too_many_changes(2, 0)
}

test "a refusal gives the whole count" {
  expect retouch(two_specks, 8, 1, 1, 0, 0, 0, limit: 1) fails :too_many_changes(6, 1)
}

test "only the pixels of a margin that change are counted" {
  retouched = retouch(soft_rim, 13, 1, 3, 20, 20, 100, limit: 5)
  expect retouched.pixels == List.filled(13, u8(100)) and retouched.count == 5
  expect retouch(soft_rim, 13, 1, 3, 20, 20, 100, limit: 4) fails :too_many_changes(5, 4)
}

test "a protected pixel isn't counted" {
  var mask = [u8(0); 13]
  mask[5] = 1
  retouched = retouch(soft_rim, 13, 1, 3, 20, 20, 100, mask, limit: 4)
  expect retouched.pixels == [100, 100, 100, 100, 100, 90, 100, 100, 100, 100, 100, 100, 100]
  expect retouched.count == 4
}

test "nor is the margin of a protected speck" {
  var mask = [u8(0); 13]
  mask[6] = 1
  retouched = retouch(soft_rim, 13, 1, 3, 20, 20, 100, mask, limit: 0)
  expect retouched.pixels == soft_rim and retouched.count == 0
}

test "a refusal leaves both buffers as they were" {
  scan: List<u8> = [
    50, 50, 50, 50, 50,
    50, 50, 50, 50, 0,
    47, 50, 46, 45, 50,
    50, 50, 50, 50, 44,
  ]

  var output = [u8(77); 20], record = [u8(77); 20]
  expect retouch_into(
    scan,
    5,
    4,
    1,
    20,
    20,
    1,
    edit output,
    edit record,
    limit: 2,
  ) fails :too_many_changes(3, 2)
  expect output == [77; 20] and record == [77; 20]

  expect retouch_into(scan, 5, 4, 1, 20, 20, 1, edit output, edit record, limit: 3) == 3
  expect output == [
    50, 50, 50, 50, 50,
    50, 50, 50, 50, 50,
    47, 50, 46, 50, 45,
    50, 50, 50, 50, 44,
  ]

  expect record == [
    0, 0, 0, 0, 0,
    0, 0, 0, 0, 255,
    0, 0, 0, 255, 255,
    0, 0, 0, 0, 0,
  ]
}

fn retouch_specks(margin: Int, edit output: [u8], edit record: [u8], mask: [u8]?, limit: Int) {
  _ = retouch_into(two_specks, 8, 1, 1, 20, 20, margin, edit output, edit record, mask, limit)
}

test "a bad limit is told after the margin and before the mask, and a refusal comes last" {
  var output = [u8(77); 8], record = [u8(77); 8], short = [u8(77); 7]
  expect retouch_specks(101, edit output, edit record, none, -1) fails :bad_margin(101)
  expect retouch_specks(0, edit output, edit record, [], -1) fails :bad_limit(-1)
  expect retouch_specks(0, edit output, edit record, [], 0) fails :bad_mask_size(0, 8)
  expect retouch_specks(0, edit short, edit record, none, 0) fails :bad_output_size(7, 8)
  expect retouch_specks(0, edit output, edit short, none, 0) fails :bad_record_size(7, 8)
  expect output == [77; 8] and record == [77; 8] and short == [77; 7]
}

test "a scan with no pixels is within any limit, which is still checked" {
  expect retouch([], 0, 5, 8, 20, 20, 2, limit: 0) == Retouched { pixels: [], record: [], count: 0 }
  expect retouch([], 0, 5, 8, 20, 20, 2, limit: -1) fails :bad_limit(-1)
}

type Width = Int where 1 <= it <= 4
type Height = Int where 1 <= it <= 500
type Margin = Int where 0 <= it <= max_margin

// The scans are grain with a few specks, and may be tall enough for several bands and blocks.
test "generated scans are refused exactly when the plain retouching would be" (
  width: Width,
  height: Height,
  margin: Margin,
  has_mask: Bool,
  seed: u32,
) {
  var rng = random.new(seed)
  scan = made_up.specked(width * height, speck_count: 3, edit rng)
  mask = made_up.mask_if(has_mask, scan.size, edit rng)
  radius = [1, 4, 11][rng.below(3)]

  medians = plain.slid_medians(scan, width, height, radius)
  pixels = plain.retouched(scan, medians, width, 20, 30, margin, mask)
  record = plain.record(scan, pixels)
  count = record.count(mark => mark == 255)
  for limit in [0, max(count - 1, 0), count, count + 1] {
    if count <= limit {
      expect retouch(scan, width, height, radius, 20, 30, margin, mask, limit)
        == Retouched { pixels, record, count }
    } else {
      expect retouch(
        scan,
        width,
        height,
        radius,
        20,
        30,
        margin,
        mask,
        limit,
      ) fails :too_many_changes(found, most)
        and found == count
        and most == limit
    }
  }
}
