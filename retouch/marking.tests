import random
import ../tests/call { Call }
import ../tests/made_up
import ../tests/plain

type Side = Int where 1 <= it <= 16
type SmallMargin = Int where 0 <= it <= 18

fn job_for(call: Call, medians: [u8]) -> Job {
  Job {
    pixels: call.scan,
    proof_medians: proof_only(copy medians),
    mask: call.mask,
    width: call.width,
    height: call.height,
    dark_threshold: u8(call.dark),
    light_threshold: u8(call.light),
    margin: call.margin,
  }
}

// The medians are made up. Nearly every pixel differs from its own, so that a margin shows.
test "bands of any height mark what the plain retouching changes" (
  width: Side,
  height: Side,
  rows_per_band: Side,
  margin: SmallMargin,
  has_mask: Bool,
  seed: u32,
) {
  var rng = random.new(seed)
  scan = List.filled_by(width * height, _ => u8(rng.between(100, 120)))
  medians = List.filled_by(scan.size, _ => u8(rng.between(100, 120)))
  mask = made_up.mask_if(has_mask, scan.size, edit rng)
  call = Call { scan, width, height, dark: 16, light: 18, margin, mask }

  var record = List.filled(scan.size, u8(77))
  job_for(call, medians).mark_in_bands(medians, rows_per_band, edit record)
  expect record == call.expected_from(medians).record
}

test "bands and blocks of any height count what the plain retouching changes" (
  width: Side,
  height: Side,
  rows_per_band: Side,
  margin: SmallMargin,
  has_mask: Bool,
  seed: u32,
) {
  var rng = random.new(seed)
  scan = made_up.specked(width * height, rng.between(0, width * height / 16 + 1), edit rng)
  mask = made_up.mask_if(has_mask, scan.size, edit rng)
  for radius in [2, 11] {
    call = Call { scan, width, height, radius, dark: 16, light: 18, margin, mask }
    medians = plain.slid_medians(scan, width, height, radius)
    rows_per_block = margin + rng.between(1, 3)
    expect job_for(call, medians).count_in_bands(radius, rows_per_band, rows_per_block)
      == call.expected_from(medians).count
  }
}

// An age that wrapped would start a second margin, 256 rows below the blemish.
test "the widest margin reaches exactly as far as it should, both across and down" {
  (width, height) = each((700, 1), (1, 700))
  medians = List.filled(700, u8(100))
  scan = List.filled_by(700, i => if i == 150 { u8(0) } else { 99 })
  job = job_for(Call { scan, width, height, margin: max_margin }, medians)

  var record = List.filled(700, u8(77))
  job.mark_in_bands(medians, each(1, 50, 251, 700), edit record)
  expect record == List.filled_by(700, i => if 50 <= i <= 250 { u8(255) } else { 0 })
}
