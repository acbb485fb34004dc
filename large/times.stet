// Holds the optimized package to its limits on time. Nothing else should run beside these checks.

import error
import glassplate { max_margin, max_radius }
import random
import glassplate/sample
import ../bench/timing
import ../tests/call { Call }

pub fn check(plate: [u8], width: Int) {
  var rng = random.new(2)
  check_margins(rng.bytes(plate.size), width)

  // On the tall scan, starting a wide window again for every few rows would stand out most.
  check_cost_of_limit(plate, width: 100, max_radius)
  check_cost_of_limit(plate, width, radius: 8)

  check_radii(plate, width, runs: 30, limits: [(127, 6), (1024, 13)])
}

// Times the largest radius, and a scan of 115 million pixels.
pub fn check_largest(plate: [u8], width: Int) {
  check_radii(plate, width, runs: 30, limits: [(max_radius, 24)])
  check_radii(sample.plate(12_000, 9600, seed: 7), 12_000, runs: 4, limits: [(5000, 32)])
}

// large/work.sh holds the work to a close limit. This catches what that can't see, which is waiting
// for memory or for one busy core. Each limit is a multiple of radius 8's time, and is about
// twice what's been measured, since it varies with the machine.
fn check_radii(plate: [u8], width: Int, runs: Int, limits: [(Int, Int)]) {
  radii = [8] + limits.map(((radius, _)) => radius)
  var output = List.filled(plate.size, u8(0))
  best = timing.best_times(radii, runs, radius => {
    glassplate.median_into(plate, width, plate.size / width, radius, edit output)
  })

  for i, (radius, multiple) in limits {
    if best[i + 1] > 10s or best[i + 1] > best[0] * multiple {
      fail error.other("radius {radius} took {best[i + 1]}, and radius 8 took {best[0]}")
    }
  }
}

// Nine in ten pixels of the noise are blemishes.
fn check_margins(noise: [u8], width: Int) {
  height = noise.size / width
  var output = List.filled(noise.size, u8(0)), record = List.filled(noise.size, u8(0))
  best = timing.best_times([0, max_margin], runs: 8, margin => {
    call = Call { scan: noise, width, height, radius: 8, dark: 10, light: 10, margin }
    _ = call.retouch_into(edit output, edit record)
  })

  if best.any(time => time > 750ms) or best[1] > best[0] * 2 {
    fail error.other("margin {max_margin} took {best[1]}, and margin 0 took {best[0]}")
  }
}

// It's usually under three times as long, and the rest is room for a busy machine.
fn check_cost_of_limit(pixels: [u8], width: Int, radius: Int) {
  height = pixels.size / width
  var output = List.filled(pixels.size, u8(0)), record = List.filled(pixels.size, u8(0))
  best = timing.best_times([none, some(pixels.size - 1)], runs: 4, limit => {
    call = Call { scan: pixels, width, height, radius, margin: max_margin, limit }
    _ = call.retouch_into(edit output, edit record)
  })

  if best[1] > best[0] * 6 {
    fail error.other("radius {radius} took {best[1]} with a limit, and {best[0]} without")
  }
}
