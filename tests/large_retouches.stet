// The part of tests/full_size.stet that runs the optimized retouching.

import error
import glassplate { max_margin, max_radius, median, median_into, retouch, retouch_into }
import random
import ../bench/timing
import ./call { Call }
import ./made_up
import ./plain

pub fn check(plate: [u8], width: Int) {
  var rng = random.new(2)
  check_every_pixel(plate, width, radius: 8, dark: 25, light: 30, margin: 2, mask: none)

  specks = made_up.specked(plate.size, 500, edit rng)
  mask = made_up.mask(plate.size, edit rng)
  check_every_pixel(specks, width, radius: 16, dark: 25, light: 30, margin: max_margin, mask: mask)

  check_own_buffer(plate, width)
  check_generated_scans(edit rng)
  check_speed(rng.bytes(plate.size), width)

  // On the tall scan, starting a wide window again for every few rows would stand out most.
  check_speed_with_limit(plate, 100, max_radius)
  check_speed_with_limit(plate, width, 8)
}

// If a band could see what another had written to the scan, it would show here.
fn check_own_buffer(plate: [u8], width: Int) {
  height = plate.size / width
  var scan = copy plate
  median_into(scan, width, height, 8, edit scan)
  if scan != median(plate, width, height, 8) {
    fail error.other("a scan that's its own output is filtered wrongly")
  }

  expected = retouch(plate, width, height, 8, 20, 20, 2)
  var other = List.filled(plate.size, u8(77))
  scan = copy plate
  var count = retouch_into(scan, width, height, 8, 20, 20, 2, edit scan, edit other)
  if scan != expected.pixels or other != expected.record or count != expected.count {
    fail error.other("a scan that's its own output is retouched wrongly")
  }

  scan = copy plate
  count = retouch_into(scan, width, height, 8, 20, 20, 2, edit other, edit scan)
  if other != expected.pixels or scan != expected.record or count != expected.count {
    fail error.other("a scan that's its own record is retouched wrongly")
  }
}

fn check_generated_scans(edit rng: random.Rng) {
  for _ in 0..400 {
    (width, height) = (1 + rng.below(1 << rng.between(1, 9)), 1 + rng.below(1 << rng.between(1, 9)))
    pixels = made_up.specked(width * height, rng.below(20), edit rng)
    mask = made_up.mask_if(rng.chance(0.5), pixels.size, edit rng)
    (dark, light) = (rng.between(15, 140), rng.between(15, 140))
    margin = rng.between(0, max_margin) >> rng.below(5)
    check_every_pixel(pixels, width, rng.below(20), dark, light, margin, mask)
  }
}

// The medians are the filter's own, which tests/full_size.stet checks.
fn check_every_pixel(
  pixels: [u8],
  width: Int,
  radius: Int,
  dark: Int,
  light: Int,
  margin: Int,
  mask: [u8]?,
) {
  height = pixels.size / width
  var output = List.filled(pixels.size, u8(77)), record = List.filled(pixels.size, u8(77))
  count =
    retouch_into(pixels, width, height, radius, dark, light, margin, edit output, edit record, mask)

  medians = median(pixels, width, height, radius)
  is_right = output == plain.retouched(pixels, medians, width, dark, light, margin, mask)
    and record == plain.record(pixels, output)
    and count == record.count(mark => mark == 255)

  if not is_right {
    fail error.other("a scan of {width} by {height} is retouched wrongly at margin {margin}")
  }

  // A limit that's one too small has to write nothing, and the count itself has to give the same.
  var again = List.filled(pixels.size, u8(77)), its_record = List.filled(pixels.size, u8(77))
  for limit in max(count - 1, 0)..=count {
    is_untouched = again.all(byte => byte == 77) and its_record.all(byte => byte == 77)
    var is_refused = false
    told = retouch_into(
      pixels,
      width,
      height,
      radius,
      dark,
      light,
      margin,
      edit again,
      edit its_record,
      mask,
      limit,
    ) catch :too_many_changes(found, _) {
      is_refused = true
      found
    }

    if not is_untouched or told != count or is_refused != (count > limit) {
      fail error.other("a scan of {width} by {height} is counted wrongly at margin {margin}")
    }
  }

  if again != output or its_record != record {
    fail error.other("a limit changed the retouching of a scan of {width} by {height}")
  }
}

// Nine in ten pixels of the noise are blemishes.
fn check_speed(noise: [u8], width: Int) {
  height = noise.size / width
  var output = List.filled(noise.size, u8(0)), record = List.filled(noise.size, u8(0))
  best = timing.best_times([0, max_margin], runs: 8, margin => {
    call = Call { scan: noise, width, height, radius: 8, dark: 10, light: 10, margin }
    _ = call.retouch_into(edit output, edit record)
  })

  if best.any(time => time > 750ms) or best[1] > best[0] * 2 {
    fail error.other("margin {max_margin} took {best[1]}, and margin 0 took {best[0]}")
  }
}

// It's usually under three times as long, and the rest is room for a busy machine.
fn check_speed_with_limit(pixels: [u8], width: Int, radius: Int) {
  height = pixels.size / width
  var output = List.filled(pixels.size, u8(0)), record = List.filled(pixels.size, u8(0))
  best = timing.best_times([none, some(pixels.size - 1)], runs: 4, limit => {
    call = Call { scan: pixels, width, height, radius, margin: max_margin, limit }
    _ = call.retouch_into(edit output, edit record)
  })

  if best[1] > best[0] * 6 {
    fail error.other("radius {radius} took {best[1]} with a limit, and {best[0]} without")
  }
}
