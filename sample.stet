// Made-up glass-plate negatives, for trying the filter without a real scan.
//
// The picture is a lighthouse among hills, under a low sun. It's a negative, so the sky is dark.
// Dust blocks the scanner's light and comes out black, and a scratch removes the emulsion and comes
// out white. The same arguments always give the same pixels.

pub module

import math { tau }
import random

// A radius that clears these plates' blemishes, apart from a few that touch the border or an edge
// in the picture. Half of it would remove them too, but would leave faint ghosts of the wider
// scratches.
pub const clearing_radius = 8

const largest_speck_radius = 3
const pixels_per_speck = 2500
const pixels_per_scratch = 100_000

type DiscRadius = Int where 0 <= it <= largest_speck_radius

// Returns a plate that has grain, but no blemishes.
pub fn plate(width: Size, height: Size, seed: Int) -> List<u8> {
  claim result.size == width * height

  var rng = random.new(seed), pixels = List<u8>()
  skylines = List.filled_by(width, x => skyline_at(F64(x) / F64(width)))
  for y in 0..height {
    for x, skyline in skylines {
      light = light_at(F64(x) / F64(width), F64(y) / F64(height), F64(width) / F64(height), skyline)
      grain = 12.0 * (rng.float() - rng.float())
      pixels.push(u8((235.0 - 215.0 * light + grain).to_int_clamped(0, 255)))
    }
  }

  pixels
}

// Scatters dust and scratches over a scan.
pub fn blemish(edit pixels: [u8], width: Size, height: Size, seed: Int) {
  require pixels.size == width * height

  var rng = random.stream(seed, 1)
  for _ in 0..pixels.size.ceil_div(pixels_per_speck) {
    x = rng.below(width)
    y = rng.below(height)
    paint_disc(
      edit pixels,
      width,
      height,
      x,
      y,
      rng.below(largest_speck_radius + 1),
      u8(rng.below(12)),
    )
  }

  // A scratch is a gentle arc, one or three pixels wide.
  for _ in 0..pixels.size.ceil_div(pixels_per_scratch) {
    var x = F64(rng.below(width)), y = F64(rng.below(height)), heading = tau * rng.float()
    bend = (rng.float() - 0.5) / 250.0
    half_width = Int(rng.chance(0.25))
    for _ in 0..rng.between(100, 500) {
      column = x.to_int(0, width - 1) else break
      row = y.to_int(0, height - 1) else break
      paint_disc(edit pixels, width, height, column, row, half_width, 255)
      (x, y, heading) = (x + heading.cos(), y + heading.sin(), heading + bend)
    }
  }
}

fn paint_disc(
  edit pixels: [u8],
  width: Size,
  height: Size,
  x: Size,
  y: Size,
  radius: DiscRadius,
  grey: u8,
) {
  require pixels.size == width * height

  for row in max(y - radius, 0)..min(y + radius + 1, height) {
    for column in max(x - radius, 0)..min(x + radius + 1, width) {
      if (column - x).pow(2) + (row - y).pow(2) <= radius * radius {
        pixels[row * width + column] = grey
      }
    }
  }
}

// Below, u runs from 0 at the left to 1 at the right, and v from 0 at the top to 1 at the bottom.

// The v of each ridge's crest.
data Skyline { far: F64, near: F64 }

fn skyline_at(u: F64) -> Skyline {
  Skyline {
    far: 0.56 + 0.05 * (9.0 * u + 1.0).sin() + 0.015 * (31.0 * u).sin(),
    near: 0.78 - 0.1 * (4.5 * u - 1.7).sin() + 0.008 * (43.0 * u).sin(),
  }
}

// How bright the scene was, from 0 to 1.
fn light_at(u: F64, v: F64, aspect: F64, skyline: Skyline) -> F64 {
  if v > skyline.near { return 0.08 + 0.4 * (v - skyline.near) }

  from_tower = (u - 0.72).abs() * aspect
  if 0.14 < v < 0.19 and from_tower < 0.9 * (v - 0.14) { return 0.1 }  // The roof.
  if 0.19 <= v < 0.25 and from_tower < 0.03 { return 0.98 }            // The lamp.
  if v >= 0.25 and from_tower < 0.02 + 0.08 * v {
    return if (v * 7.0 - 1.75) % 1.0 < 0.5 { 0.15 } else { 0.88 }
  }

  if v > skyline.far { return 0.3 + 0.6 * (v - skyline.far) }

  from_sun = (((u - 0.26) * aspect).powi(2) + (v - 0.3).powi(2)).sqrt()
  if from_sun < 0.07 { 1.0 } else { 0.5 + 0.2 * v + 0.03 / (from_sun + 0.04) }
}
