// The scans and masks that several tests use.

import random

// A row with one speck of dust and one scratch.
pub const two_specks: List<u8> = [100, 102, 10, 101, 99, 250, 100, 103]

// A row with a speck whose rim is too faint to be a blemish. It needs radius 3.
pub const soft_rim: List<u8> = [100, 100, 100, 100, 104, 90, 10, 92, 103, 100, 100, 100, 100]

// A speck at the right border, with pixels that differ from their medians in and out of its margin.
pub const five_by_four: List<u8> = [
  50, 50, 50, 50, 50,
  50, 50, 50, 50, 0,
  47, 50, 46, 45, 50,
  50, 50, 50, 50, 44,
]

// Grain with a few specks. Most pixels differ from their medians, so a margin's edge shows.
pub fn specked(size: Size, speck_count: Int, edit rng: random.Rng) -> List<u8> {
  var pixels = rng.bytes(size).map(byte => 120 + byte % 16)
  for _ in 0..speck_count { pixels[rng.below(size)] = u8(rng.below(256)) }
  pixels
}

// Protects about three pixels in ten, with bytes of any size.
pub fn mask(size: Size, edit rng: random.Rng) -> List<u8> {
  List.filled_by(size, _ => if rng.chance(0.3) { u8(rng.below(256)) } else { 0 })
}

pub fn mask_if(has_mask: Bool, size: Size, edit rng: random.Rng) -> List<u8>? {
  if has_mask { mask(size, edit rng) } else { none }
}
