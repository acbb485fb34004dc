// Times the filter on twenty million pixels, at each of several radii.

import glassplate
import random
import glassplate/sample
import ./timing

const width = 5000
const height = 4000
const radii = [1, 2, 8, 32, 127, 128, 512, 2048, glassplate.max_radius]

fn main() {
  var plate = sample.plate(width, height, seed: 1)
  sample.blemish(edit plate, width, height, seed: 1)

  // In pure noise, a small window's median changes its coarse bin at almost every step.
  var rng = random.new(1)
  noise = rng.bytes(width * height)

  Console.print("Milliseconds for {width} by {height} pixels, the best of five runs")
  Console.print("radius   plate   noise")
  (plate_times, noise_times) = (time_radii(plate), time_radii(noise))
  for i, radius in radii {
    cells = [radius, plate_times[i].ms(), noise_times[i].ms()]
    Console.print(cells.map(cell => "{cell}".pad_start(6)).join("  "))
  }
}

fn time_radii(pixels: [u8]) -> List<Duration> {
  var output = List.filled(pixels.size, u8(0))
  timing.best_times(radii, runs: 5, radius => {
    glassplate.median_into(pixels, width, height, radius, edit output)
  })
}
