// Compares the optimized retouching with the plain one.

import error
import glassplate { Problem, Retouched, max_margin, median, median_into }
import random
import ../tests/call { Call }
import ../tests/made_up

pub fn check(plate: [u8], width: Int, height: Int) {
  var rng = random.new(2)
  check_call(Call { scan: plate, width, height, radius: 8, dark: 25, light: 30, margin: 2 })

  scan = made_up.specked(plate.size, speck_count: 500, edit rng)
  mask = made_up.mask(plate.size, edit rng)
  specks = Call { scan, width, height, radius: 16, dark: 25, light: 30, margin: max_margin, mask }
  check_call(specks)

  check_own_buffer(plate, width, height)
  check_generated_scans(edit rng)
}

// If a band could see what another had written to the scan, it would show here.
fn check_own_buffer(plate: [u8], width: Int, height: Int) {
  var scan = copy plate
  median_into(scan, width, height, 8, edit scan)
  if scan != median(plate, width, height, 8) {
    fail error.other("a scan that's its own output is filtered wrongly")
  }

  call = Call { scan: plate, width, height, radius: 8, margin: 2 }
  expected = call.retouch()
  var other = List.filled(plate.size, u8(77))
  scan = copy plate
  var count = call.retouch_as_output(edit scan, edit other)
  if scan != expected.pixels or other != expected.record or count != expected.count {
    fail error.other("a scan that's its own output is retouched wrongly")
  }

  scan = copy plate
  count = call.retouch_as_record(edit scan, edit other)
  if other != expected.pixels or scan != expected.record or count != expected.count {
    fail error.other("a scan that's its own record is retouched wrongly")
  }
}

fn check_generated_scans(edit rng: random.Rng) {
  for _ in 0..400 {
    (width, height) = (1 + rng.below(1 << rng.between(1, 9)), 1 + rng.below(1 << rng.between(1, 9)))
    scan = made_up.specked(width * height, rng.below(20), edit rng)
    mask = made_up.mask_if(rng.chance(0.5), scan.size, edit rng)
    (dark, light) = (rng.between(15, 140), rng.between(15, 140))
    margin = rng.between(0, max_margin) >> rng.below(5)
    check_call(Call { scan, width, height, radius: rng.below(20), dark, light, margin, mask })
  }
}

// The medians are the filter's own, which filtering.stet checks.
fn check_call(call: Call) {
  expected = call.expected_from(median(call.scan, call.width, call.height, call.radius))
  check_every_pixel(call, expected)
  check_every_pixel(Call { ..call, limit: expected.count }, expected)
  if expected.count > 0 { check_refusal(call, expected.count) }
}

fn check_every_pixel(call: Call, expected: Retouched) {
  var pixels = List.filled(call.scan.size, u8(77)), record = List.filled(call.scan.size, u8(77))
  count = call.retouch_into(edit pixels, edit record)
  if (Retouched { pixels, record, count }) != expected {
    fail error.other("{describe(call)} is retouched wrongly")
  }
}

// A limit that's one too small has to be told the count, and write nothing.
fn check_refusal(call: Call, count: Size) {
  var output = List.filled(call.scan.size, u8(77)), record = List.filled(call.scan.size, u8(77))
  var refusal: Problem? = none
  limit = count - 1
  _ = Call { ..call, limit }.retouch_into(edit output, edit record) catch problem {
    refusal = problem
  }

  is_untouched = output.all(byte => byte == 77) and record.all(byte => byte == 77)
  if refusal != :too_many_changes(count, limit) or not is_untouched {
    fail error.other("{describe(call)} isn't refused as it should be at limit {limit}")
  }
}

fn describe(call: Call) -> Text {
  limit = if call.limit is some(most) { " and limit {most}" } else { "" }
  "a scan of {call.width} by {call.height} at margin {call.margin}{limit}"
}
