import ./tests/call { Call }
import ./tests/made_up { two_specks }

test "a radius out of range is refused" {
  radius = each(-1, max_radius + 1, Int.min_value(), Int.max_value())
  expect median([1, 2], 2, 1, radius) fails :bad_radius(_)
}

test "dimensions that don't fit the pixels are refused" {
  // The last pair's product would wrap around to 6.
  (width, height) = each((2, 2), (4, 2), (0, 6), (-2, -3), (22, 838_488_366_986_797_801))
  expect median([1, 2, 3, 4, 5, 6], width, height, 1) fails :bad_dimensions(_, _, 6)
}

test "the radius is reported first, then the dimensions, and then the output's size" {
  var output = [u8(7); 3]
  expect median_into([1, 2], 5, 1, -1, edit output) fails :bad_radius(-1)
  expect median_into([1, 2], 2, 1, -1, edit output) fails :bad_radius(-1)
  expect median_into([1, 2], 5, 1, 1, edit output) fails :bad_dimensions(5, 1, 2)
  expect median([1, 2], 5, 1, -1) fails :bad_radius(-1)
}

test "a scan with no pixels is still checked" {
  var output = [u8(7)]
  expect median([], 0, 0, -1) fails :bad_radius(-1)
  expect median([], 0, -1, 1) fails :bad_dimensions(0, -1, 0)
  expect median_into([], 0, 0, 1, edit output) fails :bad_output_size(1, 0)
}

test "a refused call writes nothing" {
  var output = [u8(7); 3]
  expect median_into([1, 2], 2, 1, 1, edit output) fails :bad_output_size(3, 2)
  expect median_into([1, 2, 3], 2, 1, 1, edit output) fails :bad_dimensions(2, 1, 3)
  expect median_into([1, 2, 3], 3, 1, -1, edit output) fails :bad_radius(-1)
  expect output == [7, 7, 7]
}

test "each problem says what was wrong" {
  expect "{Problem.bad_radius(-1)}" == "the radius is -1, but must be from 0 to 32767"
  expect "{Problem.bad_dimensions(2, 2, 6)}" == "6 pixels don't make a scan of 2 by 2"
  expect "{Problem.bad_output_size(3, 2)}" == "the output has 3 pixels, but the scan has 2"
  expect "{Problem.bad_dark_threshold(256)}"
    == "the dark threshold is 256, but must be from 0 to 255"
  expect "{Problem.bad_light_threshold(-1)}"
    == "the light threshold is -1, but must be from 0 to 255"
  expect "{Problem.bad_margin(101)}" == "the margin is 101, but must be from 0 to 100"
  expect "{Problem.bad_mask_size(0, 6)}" == "the mask has 0 pixels, but the scan has 6"
  expect "{Problem.bad_record_size(7, 6)}" == "the record has 7 pixels, but the scan has 6"
  expect "{Problem.bad_limit(-1)}" == "the limit is -1, but must be 0 or more"
  expect "{Problem.too_many_changes(5, 4)}"
    == "retouching would change 5 pixels, but the limit is 4"
  expect "{Problem.too_many_changes(1, 0)}" == "retouching would change 1 pixel, but the limit is 0"
}

test "a refusal in the thousands writes both of its numbers in plain digits" {
  row = List.filled_by(2002, i => u8(i % 2 * 200))
  expect Call { scan: row, width: 2002, limit: 1999 }.retouch() fails problem
    and "{problem}" == "retouching would change 2000 pixels, but the limit is 1999"
  expect Call { scan: row, width: 2002, limit: 2000 }.retouch().count == 2000
}

test "numbers in the millions have no commas either" {
  expect "{Problem.bad_limit(-1_234_567)}" == "the limit is -1234567, but must be 0 or more"
  expect "{Problem.too_many_changes(18_210_043, 2_000_000)}"
    == "retouching would change 18210043 pixels, but the limit is 2000000"
}

// The numbers that a problem holds, and any fixed bounds, in the order that its message gives them.
fn numbers_to_tell(problem: Problem) -> List<Int> {
  match problem {
    :bad_radius(radius) => [radius, 0, 32_767]
    :bad_dimensions(width, height, count) => [count, width, height]
    :bad_dark_threshold(found) | :bad_light_threshold(found) => [found, 0, 255]
    :bad_margin(margin) => [margin, 0, 100]
    :bad_limit(limit) => [limit, 0]
    :bad_output_size(found, needed) => [found, needed]
    :bad_mask_size(found, needed) => [found, needed]
    :bad_record_size(found, needed) => [found, needed]
    :too_many_changes(count, limit) => [count, limit]
  }
}

test "every number in any problem's message is its own, in plain digits" (problem: Problem) {
  message = "{problem}".replace(", ", " ")
  written = message.words().filter(word => word.bytes.any(byte => byte.is_digit()))
  expect written.join(" ") == numbers_to_tell(problem).map(number => "{number}").join(" ")
}

test "a scan with no pixels gives none" {
  (width, height) = each((0, 0), (0, 5), (5, 0), (Int.max_value(), 0))
  expect median([], width, height, 3) == []
}

test "a reused buffer is overwritten, and the original is left as it was" {
  pixels: List<u8> = [5, 5, 250, 5, 5]
  var output = [u8(99); 5]
  median_into(pixels, 5, 1, 1, edit output)
  expect output == [5, 5, 5, 5, 5] and pixels == [5, 5, 250, 5, 5]
}

// The call starts out wrong in every way, and each step mends what it was last told.
test "a bad retouch is told the first thing that's wrong, and writes to neither buffer" {
  (has_mask, has_limit) = (each(true, false), each(true, false))
  var short = [u8(77); 7], output = [u8(77); 8], record = [u8(77); 8], long = [u8(77); 9]
  var call = Call {
    scan: two_specks,
    width: 9,
    radius: -1,
    dark: 256,
    light: -1,
    margin: 101,
    limit: if has_limit { -1 } else { none },
    mask: if has_mask { two_specks[..0] } else { none },
  }

  expect call.retouch_into(edit short, edit long) fails :bad_radius(-1)
  call.radius = 1
  expect call.retouch_into(edit short, edit long) fails :bad_dimensions(9, 1, 8)
  call.width = 8
  expect call.retouch_into(edit short, edit long) fails :bad_dark_threshold(256)
  call.dark = 0
  expect call.retouch_into(edit short, edit long) fails :bad_light_threshold(-1)
  call.light = 0
  expect call.retouch_into(edit short, edit long) fails :bad_margin(101)
  call.margin = 100

  if has_limit {
    expect call.retouch_into(edit short, edit long) fails :bad_limit(-1)
    call.limit = 0
  }

  zeros = [u8(0); 8]
  if has_mask {
    expect call.retouch_into(edit short, edit long) fails :bad_mask_size(0, 8)
    call.mask = zeros[..]
  }

  expect call.retouch_into(edit short, edit long) fails :bad_output_size(7, 8)
  expect call.retouch_into(edit output, edit long) fails :bad_record_size(9, 8)
  expect call.retouch_into(edit output, edit short) fails :bad_record_size(7, 8)
  if has_limit {
    expect call.retouch_into(edit output, edit record) fails :too_many_changes(6, 0)
  }

  expect short == [77; 7] and output == [77; 8] and record == [77; 8] and long == [77; 9]
}

test "a threshold, a margin or a mask's size is refused on either side of its range" {
  good = Call { scan: [1], width: 1, dark: 0, light: 0 }
  expect Call { ..good, dark: -1 }.retouch() fails :bad_dark_threshold(-1)
  expect Call { ..good, light: 256 }.retouch() fails :bad_light_threshold(256)
  margin = each(Int.min_value(), Int.max_value())
  expect Call { ..good, margin }.retouch() fails :bad_margin(_)
  expect Call { ..good, mask: [0, 0] }.retouch() fails :bad_mask_size(2, 1)
}

test "retouching no pixels gives none, is within any limit, and is still checked" {
  empty = Call { scan: [], width: 0, height: 5, radius: 8, margin: 2 }
  nothing = Retouched { pixels: [], record: [], count: 0 }
  expect empty.retouch() == nothing
  expect Call { ..empty, mask: [] }.retouch() == nothing
  expect Call { ..empty, limit: 0 }.retouch() == nothing
  expect Call { ..empty, margin: -1 }.retouch() fails :bad_margin(-1)
  expect Call { ..empty, limit: -1 }.retouch() fails :bad_limit(-1)
  expect Call { ..empty, mask: [0] }.retouch() fails :bad_mask_size(1, 0)
}
