// Made-up negatives that are as busy as an archive's. The package's sample plate is mostly sky,
// which would flatter a filter that's quick on smooth parts. So these add a town, for its sharp
// edges, and a wood, for its fine detail.

import random
import glassplate/sample

const building_count = 24

// Returns a grainy, blemished negative. The same arguments always give the same pixels.
pub fn make(width: Size, height: Size, seed: Int) -> List<u8> {
  require width >= 100, height >= 100

  var pixels = sample.plate(width, height, seed), rng = random.stream(seed, 2)
  for _ in 0..building_count { paint_building(edit pixels, width, height, edit rng) }
  paint_wood(edit pixels, width, height, edit rng)
  sample.blemish(edit pixels, width, height, seed)
  pixels
}

// A building is a wall with rows of windows. Its left and top edges fade in over a few pixels, as
// they would through a lens, and the other edges are hard.
fn paint_building(edit pixels: [u8], width: Size, height: Size, edit rng: random.Rng) {
  (across, tall) = (rng.between(width / 50, width / 12), rng.between(height / 20, height / 5))
  (left, top) = (rng.below(width - across), rng.between(height / 2, height * 3 / 4) - tall)
  wall = F64(rng.between(60, 220))
  pitch = rng.between(40, 160)
  for y in 0..tall {
    for x in 0..across {
      is_window = x % pitch > pitch * 2 / 3 and y % pitch > pitch / 2
      grey = grain(edit rng) + if is_window { wall - 45.0 } else { wall }
      cover = F64(min(min(x, y) + 1, 4)) / 4.0
      edit pixel = pixels[(top + y) * width + left + x]
      pixel = to_pixel(cover * grey + (1.0 - cover) * F64(pixel))
    }
  }
}

// The wood covers an eighth of the picture. Its leaves are three pixels wide, in clumps of several
// sizes.
fn paint_wood(edit pixels: [u8], width: Size, height: Size, edit rng: random.Rng) {
  shades = List.filled_by(256 * 256, _ => rng.float() - 0.5)
  left = rng.below(width / 2)
  for y in height * 7 / 10..height * 19 / 20 {
    for x in left..left + width / 2 {
      leaves = 90.0 * shade_at(shades, x, y, 3)
      clumps = 60.0 * shade_at(shades, x, y, 14) + 50.0 * shade_at(shades, x, y, 90)
      pixels[y * width + x] = to_pixel(140.0 + leaves + clumps + grain(edit rng))
    }
  }
}

// Blends the four nearest of a grid of shades that are `spacing` pixels apart.
fn shade_at(shades: [F64], x: Int, y: Int, spacing: Int) -> F64 {
  (u, v) = (F64(x % spacing) / F64(spacing), F64(y % spacing) / F64(spacing))
  at = y / spacing % 255 * 256 + x / spacing % 255
  upper = shades[at] * (1.0 - u) + shades[at + 1] * u
  lower = shades[at + 256] * (1.0 - u) + shades[at + 257] * u
  upper * (1.0 - v) + lower * v
}

fn grain(edit rng: random.Rng) -> F64 { 12.0 * (rng.float() - rng.float()) }

fn to_pixel(grey: F64) -> u8 { u8(grey.to_int_clamped(0, 255)) }
