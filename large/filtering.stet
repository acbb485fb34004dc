// Compares the optimized filter with the plain medians.

import error
import glassplate { max_radius, median }
import random
import ../bench/negative
import ../tests/plain

pub fn check(plate: [u8], width: Int, height: Int) {
  for radius in [1, 2, 8, 16] { check_lines(plate, width, height, radius) }
  for radius in [127, 128, 243, 244, 1500, max_radius] {
    check_points(plate, width, height, radius)
  }

  for radius in [10, 127, 128, 243, max_radius] { check_flat(width, height, radius) }
  check_busy_scans()
  check_generated_scans()
}

// Compares every pixel of scans that have several strips, and several bands.
fn check_busy_scans() {
  for (across, down) in [(4300, 140), (500, 700)] {
    pixels = negative.make(across, down, seed: 3)
    for radius in [2, 4, 8, 10, 11, 16, 40, 100, 200, 244] {
      check_every_pixel(pixels, across, down, radius)
    }
  }
}

// Each is a patchwork of any shape, whose patches and grain are of any size.
fn check_generated_scans() {
  var rng = random.new(1)
  for _ in 0..400 {
    (across, down) = (1 + rng.below(1 << rng.between(1, 9)), 1 + rng.below(1 << rng.between(1, 8)))
    (patch, grain) = (rng.between(1, 90), 1 << rng.between(0, 8))
    shades = rng.bytes(251)
    pixels = List.filled_by(across * down, i => {
      shades[(i % across / patch + i / across / patch * 17) % 251] +% u8(rng.below(grain))
    })

    check_every_pixel(pixels, across, down, rng.below(1 << rng.between(2, 10)))
  }
}

fn check_every_pixel(pixels: [u8], across: Int, down: Int, radius: Int) {
  if median(pixels, across, down, radius) != plain.slid_medians(pixels, across, down, radius) {
    fail error.other("a scan of {across} by {down} is wrong at radius {radius}")
  }
}

// Sorts the windows along all four edges, and along a cross that goes through every band.
fn check_lines(plate: [u8], width: Int, height: Int, radius: Int) {
  cleaned = median(plate, width, height, radius)
  var points = List<(Int, Int)>()
  for x in 0..width { points.extend([(x, 0), (x, height / 2), (x, height - 1)]) }
  for y in 0..height { points.extend([(0, y), (width / 2, y), (width - 1, y)]) }
  for (x, y) in points {
    if cleaned[y * width + x] != plain.by_sorting(plate, width, height, radius, x, y) {
      fail error.other("the pixel at {x}, {y} is wrong at radius {radius}")
    }
  }
}

fn check_points(plate: [u8], width: Int, height: Int, radius: Int) {
  cleaned = median(plate, width, height, radius)
  for y in [0, height / 2 - 1, height / 2, height - 1] {
    for x in [0, 3600, width - 1] {
      if cleaned[y * width + x] != plain.by_counting(plate, width, height, radius, x, y) {
        fail error.other("the pixel at {x}, {y} is wrong at radius {radius}")
      }
    }
  }
}

fn check_flat(width: Int, height: Int, radius: Int) {
  for grey in [u8(0), 119, 255] {
    flat = List.filled(width * height, grey)
    if median(flat, width, height, radius) != flat {
      fail error.other("a flat scan of {grey} changed at radius {radius}")
    }
  }
}
