// Every pixel is the median that sorting its window would give.

import glassplate { max_radius, median }
import random
import ./plain

type Side = Int where 1 <= it <= 20
type SmallRadius = Int where 0 <= it <= 14

// Each of these moves the median between coarse bins in a different way.
type Texture = noise | black_and_white | across_two_bins | ramp | stripes

fn picture(texture: Texture, width: Int, height: Int, seed: Int) -> List<u8> {
  var rng = random.new(seed)
  List.filled_by(width * height, i => u8(match texture {
    :noise => rng.below(256)
    :black_and_white => 255 * rng.below(2)
    :across_two_bins => 126 + rng.below(4)
    :ramp => (i % width * 13 + i / width * 7 + rng.below(24)) % 256
    :stripes => i % width % 2 * 224 + rng.below(32)
  }))
}

test "a scan, worked by hand" {
  pixels: List<u8> = [10, 20, 30, 40, 255, 60, 70, 80, 0]
  expect median(pixels, 3, 3, 1) == [20, 30, 30, 40, 40, 30, 70, 70, 60]
  expect median(pixels, 3, 3, 0) == pixels
}

test "generated scans match sorting" (
  texture: Texture,
  width: Side,
  height: Side,
  radius: SmallRadius,
  seed: u32,
) {
  pixels = picture(texture, width, height, seed)
  expect median(pixels, width, height, radius)
    == plain.sorted_medians(pixels, width, height, radius)
}

test "every tiny shape matches sorting, with windows smaller and larger than the scan" {
  for width in 1..=5 {
    for height in 1..=5 {
      pixels = picture(:noise, width, height, 10 * width + height)
      for radius in 0..=6 {
        expect median(pixels, width, height, radius)
          == plain.sorted_medians(pixels, width, height, radius)
      }
    }
  }
}

test "wide windows inside a long scan match" {
  texture = each(Texture.all)
  (width, height) = each((300, 2), (2, 300))
  pixels = picture(texture, width, height, 1)
  for radius in [40, 127, 128, 244] {
    expect median(pixels, width, height, radius)
      == plain.counted_medians(pixels, width, height, radius)
  }
}

// These radii are on each side of where a column, a window or what it gains across a tile outgrows
// 8, 15, 16 or 31 bits.
const boundary_radii = [
  7,
  8,
  10,
  11,
  63,
  64,
  90,
  91,
  127,
  128,
  243,
  244,
  16_383,
  16_384,
  23_169,
  23_170,
  max_radius,
]

test "a flat scan stays flat, where counts are at their largest" {
  radius = each(boundary_radii)
  for grey in 0..256 {
    pixels = List.filled(6, u8(grey))
    expect median(pixels, 3, 2, radius) == pixels
  }
}

test "uneven scans match, where counts are at their largest" {
  texture = each(Texture.all)
  pixels = picture(texture, 3, 3, 2)
  for radius in boundary_radii {
    expect median(pixels, 3, 3, radius) == plain.counted_medians(pixels, 3, 3, radius)
  }
}
