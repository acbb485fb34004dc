// A median filter for eight-bit greyscale scans, whose cost for each pixel has a ceiling at any
// radius. It clears dust and scratches, and keeps edges sharp. But beside a dark part of the
// picture, dust can stay and the dark part can grow, as README.md explains.
//
//     cleaned = glassplate.median(pixels, width, height, radius: 8)
//
// `retouch` uses the same medians, but only around blemishes, and records what it changed.
//
// A scan is its rows from top to bottom, with one byte for each pixel and no padding. A pixel's
// window is the square of 2 * radius + 1 pixels a side that's centered on it. Where a window
// reaches past the scan's border, the nearest pixel is repeated, so every window is full and has
// one middle value.

pub module

must not panic

part definitions, proofs/glassplate

import ./histogram/bands
import ./histogram/model
import ./histogram/scan { Radius, Scan }
import ./retouch/marking { Job }
import ./retouch/restoring

// The largest radius that's accepted. A radius may be larger than the scan.
pub const max_radius = scan.max_radius

// The widest margin that's accepted.
pub const max_margin = marking.max_margin

// The record has 255 for each pixel whose grey was changed, and 0 for the others. `count` is how
// many were changed.
pub data Retouched { pixels: List<u8>, record: List<u8>, count: Size }

pub type Problem =
  | bad_radius(Int)
  | bad_dimensions(width: Int, height: Int, pixel_count: Size)
  | bad_output_size(found: Size, needed: Size)
  | bad_dark_threshold(Int)
  | bad_light_threshold(Int)
  | bad_margin(Int)
  | bad_mask_size(found: Size, needed: Size)
  | bad_record_size(found: Size, needed: Size)
  | bad_limit(Int)
  | too_many_changes(count: Size, limit: Int)

Problem is Shown {
  fn text(self) -> Text {
    match self {
      :bad_radius(radius) => "the radius is {radius}, but must be from 0 to {max_radius}"
      :bad_dimensions(width, height, count) =>
        "{count} pixels don't make a scan of {width} by {height}"
      :bad_output_size(found, needed) => "the output has {found} pixels, but the scan has {needed}"
      :bad_dark_threshold(found) => "the dark threshold is {found}, but must be from 0 to 255"
      :bad_light_threshold(found) => "the light threshold is {found}, but must be from 0 to 255"
      :bad_margin(margin) => "the margin is {margin}, but must be from 0 to {max_margin}"
      :bad_mask_size(found, needed) => "the mask has {found} pixels, but the scan has {needed}"
      :bad_record_size(found, needed) => "the record has {found} pixels, but the scan has {needed}"
      :bad_limit(limit) => "the limit is {limit}, but must be 0 or more"
      :too_many_changes(count, limit) => {
        noun = if count == 1 { "pixel" } else { "pixels" }
        "retouching would change {count} {noun}, but the limit is {limit}"
      }
    }
  }
}

// Returns a new scan of the same size, in which each pixel is the median of its window.
pub fn median(pixels: [u8], width: Int, height: Int, radius: Int) -> List<u8> fails Problem {
  claim if problem_with(pixels, width, height, radius, pixels.size) is some(first) {
    fails problem and problem == first
  } else {
    succeeds
  }

  claim if succeeds { result.size == pixels.size }
  claim if succeeds { is_filtered(result, pixels, width, height, radius) }
  claim terminates

  var output = List.filled(pixels.size, u8(0))
  median_into(pixels, width, height, radius, edit output)
  output
}

// Like `median`, but writes to a buffer of the scan's size, which can be reused for the next scan.
// If that's the scan itself, it's overwritten with the same result.
pub fn median_into(pixels: [u8], width: Int, height: Int, radius: Int, edit output: [u8])
    fails Problem {
  claim if problem_with(pixels, width, height, radius, output.size) is some(first) {
    fails problem and problem == first
  } else {
    succeeds
  }

  claim if fails { output == old output }
  claim if succeeds { is_filtered(output, pixels, width, height, radius) }
  claim terminates

  check_scan(pixels, width, height, radius)
  if output.size != pixels.size { fail :bad_output_size(output.size, pixels.size) }
  if pixels.is_empty() { return }

  bands.filter(Scan(pixels, width, height), radius, edit output)
  proof medians_are_sorted_windows(output, Scan(pixels, width, height), radius)
}

// Returns a new scan in which only the blemishes and their margins are replaced by their medians.
//
// A blemish is an unprotected pixel that's darker than its median by more than `dark_threshold`, or
// lighter by more than `light_threshold`. Its margin is the pixels that are at most `margin` away,
// both across and down. Any byte but 0 in the mask protects its pixel, which then never changes.
//
// If more than `limit` pixels would change, it fails with `too_many_changes` and their count.
pub fn retouch(
  pixels: [u8],
  width: Int,
  height: Int,
  radius: Int,
  dark_threshold: Int,
  light_threshold: Int,
  margin: Int,
  mask: [u8]? = none,
  limit: Int? = none,
) -> Retouched fails Problem {
  spec request = Request {
    pixels,
    width,
    height,
    radius,
    dark_threshold,
    light_threshold,
    margin,
    mask,
    limit,
  }

  claim if request.problem(pixels.size, pixels.size) is some(first) {
    fails problem and problem == first
  } else if request.is_over_limit() {
    fails problem and request.is_refusal(problem)
  } else {
    succeeds
  }

  claim if succeeds { request.is_retouched(result.pixels) }
  claim if succeeds {
    is_recorded(pixels, result.pixels, result.record, result.count)
  }

  claim if succeeds { is_mask_obeyed(pixels, result.pixels, mask) }
  claim if succeeds { is_limit_obeyed(pixels, result.pixels, limit) }
  claim terminates

  var output = List.filled(pixels.size, u8(0)), record = List.filled(pixels.size, u8(0))
  count = retouch_into(
    pixels,
    width,
    height,
    radius,
    dark_threshold,
    light_threshold,
    margin,
    edit output,
    edit record,
    mask,
    limit,
  )
  Retouched { pixels: output, record, count }
}

// Like `retouch`, but writes to two buffers of the scan's size, and returns the count. A call that
// fails writes to neither. If one is the scan itself, it's overwritten with the same result.
pub fn retouch_into(
  pixels: [u8],
  width: Int,
  height: Int,
  radius: Int,
  dark_threshold: Int,
  light_threshold: Int,
  margin: Int,
  edit output: [u8],
  edit record: [u8],
  mask: [u8]? = none,
  limit: Int? = none,
) -> Size fails Problem {
  spec request = Request {
    pixels,
    width,
    height,
    radius,
    dark_threshold,
    light_threshold,
    margin,
    mask,
    limit,
  }

  claim if request.problem(output.size, record.size) is some(first) {
    fails problem and problem == first
  } else if request.is_over_limit() {
    fails problem and request.is_refusal(problem)
  } else {
    succeeds
  }

  claim if fails { output == old output and record == old record }
  claim if succeeds { request.is_retouched(output) }
  claim if succeeds { is_recorded(pixels, output, record, result) }
  claim terminates

  // Whatever counts as a blemish, an inscription is safe, and so is a scan with both sides off.
  claim if succeeds { is_mask_obeyed(pixels, output, mask) }
  claim if succeeds and dark_threshold == 255 and light_threshold == 255 { output == pixels }

  // However the changes are counted beforehand, no more than the limit are made.
  claim if succeeds { is_limit_obeyed(pixels, output, limit) }

  // The count that a refusal gives is the one that the call returns when it's let through.
  claim if succeeds { result == request.change_count() }

  check_scan(pixels, width, height, radius)
  check_settings(dark_threshold, light_threshold, margin, limit)
  check_buffers(pixels.size, mask, output.size, record.size)
  if pixels.is_empty() { return 0 }

  job = Job {
    pixels,
    proof_medians: proof_only(request.medians()),
    mask,
    width,
    height,
    dark_threshold: u8(dark_threshold),
    light_threshold: u8(light_threshold),
    margin,
  }

  proof medians_are_true(job, request)
  proof counts_agree(job, request)
  if limit is some(most) { check_limit(job, radius, most) }

  count = carry_out(job, radius, edit output, edit record)
  proof job_meets_request(job, request, output, record)
  proof job_does_no_harm(job, output, record)
  proof changes_are_counted(job, output, record)
  count
}

fn check_scan(pixels: [u8], width: Int, height: Int, radius: Int) fails Problem {
  if radius < 0 or radius > max_radius { fail :bad_radius(radius) }
  if width < 0 or height < 0 or width.checked_mul(height) != pixels.size {
    fail :bad_dimensions(width, height, pixels.size)
  }
}

fn check_settings(dark: Int, light: Int, margin: Int, limit: Int?) fails Problem {
  if u8.of(dark) is none { fail :bad_dark_threshold(dark) }
  if u8.of(light) is none { fail :bad_light_threshold(light) }
  if margin < 0 or margin > max_margin { fail :bad_margin(margin) }
  if limit is some(most) and most < 0 { fail :bad_limit(most) }
}

fn check_buffers(needed: Size, mask: [u8]?, output_size: Size, record_size: Size) fails Problem {
  if mask is some(bytes) and bytes.size != needed { fail :bad_mask_size(bytes.size, needed) }
  if output_size != needed { fail :bad_output_size(output_size, needed) }
  if record_size != needed { fail :bad_record_size(record_size, needed) }
}

// A refusal has to leave the buffers alone, and there's no other room for the medians. So a call
// with a limit finds them twice.
fn check_limit(job: Job, radius: Radius, limit: Int) fails Problem {
  proved require job.has_medians(radius)

  changes = job.count_changes(radius)
  if changes > limit { fail :too_many_changes(changes, limit) }
}

// Writes the retouched scan and its record, and returns the count. The output holds every median
// until the whole record is made, so they take no other memory.
fn carry_out(job: Job, radius: Radius, edit output: [u8], edit record: [u8]) -> Size {
  require output.size == job.pixels.size, record.size == job.pixels.size
  proved require job.has_medians(radius), job.proof_medians.size == job.pixels.size
  claim is_done(job, output, record) and result == record.count(mark => mark != 0)

  bands.filter(Scan(job.pixels, job.width, job.height), radius, edit output)
  job.mark(output, edit record)
  restoring.restore(job.pixels, record, edit output)
}
