// Times the filter on twenty million pixels, at each of several radii.

import glassplate
import random
import glassplate/sample

const width = 5000
const height = 4000
const radii = [1, 2, 8, 32, 127, 128, 512, 2048, glassplate.max_radius]

fn main() {
  var plate = sample.plate(width, height, seed: 1)
  sample.blemish(edit plate, width, height, seed: 1)

  // In pure noise, a small window's median changes its coarse bin at almost every step.
  var rng = random.new(1)
  noise = rng.bytes(width * height)

  Console.print("Milliseconds for {width} by {height} pixels, the best of five runs")
  Console.print("radius   plate   noise")
  for radius in radii {
    cells = [radius, best_time(plate, radius).ms(), best_time(noise, radius).ms()]
    Console.print(cells.map(cell => "{cell}".pad_start(6)).join("  "))
  }
}

fn best_time(pixels: [u8], radius: Int) -> Duration {
  var output = List.filled(pixels.size, u8(0)), best = 24h
  for _ in 0..5 {
    start = Clock.monotonic()
    glassplate.median_into(pixels, width, height, radius, edit output)
    best = min(best, Clock.monotonic() - start)
  }

  best
}
