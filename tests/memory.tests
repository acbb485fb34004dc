// Working memory follows the scan's width, and nothing else can make it grow.

import glassplate { Problem, max_margin, max_radius, median_into }
import ./call { Call }
import ./heap

// This adds up all of the bands, though only those that are running hold memory at one time.
fn bytes_used(width: Int, height: Int, radius: Int) -> Int {
  bytes_used_on(List.filled_by(width * height, i => u8(i * 37 % 256)), width, height, radius)
}

fn bytes_used_on(pixels: [u8], width: Int, height: Int, radius: Int) -> Int {
  var output = List.filled(pixels.size, u8(0))
  heap.bytes_allocated(() => median_into(pixels, width, height, radius, edit output))
}

test "a narrow window takes no memory for its columns" {
  for radius in [0, 1, 10] { expect bytes_used(1000, 8, radius) <= 1024 }
}

// Here each window's medians are within a few greys of the middle.
test "a wider window takes memory only for the levels that it needs" {
  for (radius, per_column) in [(127, 272), (128, 272), (max_radius, 544)] {
    expect bytes_used(1000, 8, radius) <= per_column * 1000
  }
}

test "a taller scan takes no more memory, once it has all thirty-two bands" {
  expect bytes_used(8, 20_000, 3) == bytes_used(8, 2048, 3)
  expect bytes_used(8, 20_000, 200) <= 32 * 544 * 64 + 1024
}

// The scans are flat, so every band needs the same levels, and the totals have to be equal. Both
// heights have as many bands as the radius allows.
test "a taller scan takes exactly as much memory, with each kind of wide window" {
  radius = each(11, 200, 244, max_radius)
  used = [8192, 12_288].map(height => {
    bytes_used_on(List.filled(8 * height, u8(100)), 8, height, radius)
  })

  expect used[0] > 0 and used[1] == used[0]
}

// The greys rise and fall through their whole range every 128 columns, and so do most medians.
test "a scan that needs almost every level takes at most 700 bytes a column" {
  pixels = List.filled_by(1512, x => u8(min((x % 128 - 64).abs() * 4, 255)))
  var output = List.filled(pixels.size, u8(0))
  used = heap.bytes_allocated(() => median_into(pixels, 1512, 1, 11, edit output))
  expect 544 * 1512 <= used <= 700 * 1512
}

// What retouching a flat scan allocates, beyond what its medians take.
fn bytes_to_retouch(width: Int, height: Int, margin: Int, has_mask: Bool) -> Int {
  pixels = List.filled(width * height, u8(0))
  mask: [u8]? = if has_mask { pixels[..] } else { none }
  var output = List.filled(pixels.size, u8(0)), record = List.filled(pixels.size, u8(0))
  call = Call { scan: pixels, width, height, radius: 3, margin, mask }
  used = heap.bytes_allocated(() => { _ = call.retouch_into(edit output, edit record) })
  used - bytes_used_on(pixels, width, height, call.radius)
}

test "retouching takes two bytes a column for each of sixteen bands, however tall the scan is" {
  (margin, has_mask) = each((0, false), (max_margin, true))
  used = [2048, 6000].map(height => bytes_to_retouch(32, height, margin, has_mask))
  expect used[1] == used[0] and used[0] <= 16 * 2 * 32
}

test "retouching to new buffers allocates only one output and one record" {
  used = [2048, 4096].map(height => {
    pixels = List.filled(32 * height, u8(0))
    call = Call { scan: pixels, width: 32, height, radius: 3, margin: 2 }
    heap.bytes_allocated(() => { _ = call.retouch() })
  })

  expect used[1] - used[0] == 2 * 32 * 2048
}

// What it takes to count the changes of a flat scan with one speck, and refuse it.
fn bytes_to_refuse(width: Int, height: Int, radius: Int, margin: Int) -> Int {
  pixels = List.filled_by(width * height, i => if i == 5 * width + 5 { u8(0) } else { 100 })
  var output = List.filled(pixels.size, u8(0)), record = List.filled(pixels.size, u8(0))
  call = Call { scan: pixels, width, height, radius, margin, limit: 0 }
  var refusal: Problem? = none
  used = heap.bytes_allocated(() => {
    _ = call.retouch_into(edit output, edit record) catch problem { refusal = problem }
  })

  expect refusal == :too_many_changes(1, 0)
  used
}

// Both heights have as many bands as the radius allows, and each band has at least two full blocks.
test "counting for a limit takes no more memory for a taller scan" {
  (radius, margin) = each((3, 0), (11, max_margin), (max_radius, 2))
  expect bytes_to_refuse(8, 6144, radius, margin) == bytes_to_refuse(8, 4096, radius, margin)
}

test "counting takes two blocks of medians and three bytes a column, for each of sixteen bands" {
  used = [32, 64].map(width => bytes_to_refuse(width, height: 4096, radius: 3, max_margin))
  expect used[1] - used[0] == 16 * (2 * 128 + 3) * 32
}
