import random
import ../tests/made_up
import ../tests/plain

type Side = Int where 1 <= it <= 16
type SmallMargin = Int where 0 <= it <= 18

// The medians are made up. Nearly every pixel differs from its own, so that a margin shows.
test "bands of any height mark what the plain retouching changes" (
  width: Side,
  height: Side,
  rows_per_band: Side,
  margin: SmallMargin,
  has_mask: Bool,
  seed: u32,
) {
  var rng = random.new(seed)
  pixels = List.filled_by(width * height, _ => u8(rng.between(100, 120)))
  medians = List.filled_by(pixels.size, _ => u8(rng.between(100, 120)))
  mask = made_up.mask_if(has_mask, pixels.size, edit rng)

  job = Job {
    pixels,
    medians: proof_only(medians),
    mask,
    width,
    height,
    dark_threshold: 16,
    light_threshold: 18,
    margin,
  }

  var record = List.filled(pixels.size, u8(77))
  job.mark_in_bands(medians, rows_per_band, edit record)
  retouched = plain.retouched(pixels, medians, width, 16, 18, margin, mask)
  expect record == plain.record(pixels, retouched)
}

test "bands and blocks of any height count what the plain retouching changes" (
  width: Side,
  height: Side,
  rows_per_band: Side,
  margin: SmallMargin,
  has_mask: Bool,
  seed: u32,
) {
  var rng = random.new(seed)
  pixels = made_up.specked(width * height, rng.between(0, width * height / 16 + 1), edit rng)
  mask = made_up.mask_if(has_mask, pixels.size, edit rng)
  for radius in [2, 11] {
    medians = plain.slid_medians(pixels, width, height, radius)
    job = Job {
      pixels,
      medians: proof_only(medians),
      mask,
      width,
      height,
      dark_threshold: 16,
      light_threshold: 18,
      margin,
    }

    retouched = plain.retouched(pixels, medians, width, 16, 18, margin, mask)
    expect job.count_in_bands(radius, rows_per_band, margin + rng.between(1, 3))
      == plain.record(pixels, retouched).count(mark => mark == 255)
  }
}

// An age that wrapped would start a second margin, 256 rows below the blemish.
test "the widest margin reaches exactly as far as it should, both across and down" {
  (width, height) = each((700, 1), (1, 700))
  medians = List.filled(700, u8(100))
  job = Job {
    pixels: List.filled_by(700, i => if i == 150 { u8(0) } else { 99 }),
    medians: proof_only(medians),
    mask: none,
    width,
    height,
    dark_threshold: 20,
    light_threshold: 20,
    margin: max_margin,
  }

  var record = List.filled(700, u8(77))
  job.mark_in_bands(medians, each(1, 50, 251, 700), edit record)
  expect record == List.filled_by(700, i => if 50 <= i <= 250 { u8(255) } else { 0 })
}
