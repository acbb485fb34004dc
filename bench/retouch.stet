// Times retouching on twenty million pixels, at each of several margins, with and without a limit.

import glassplate
import random
import glassplate/sample

const width = 5000
const height = 4000

fn main() {
  var plate = sample.plate(width, height, seed: 1)
  sample.blemish(edit plate, width, height, seed: 1)

  // In pure noise, most pixels are blemishes.
  var rng = random.new(1)
  noise = rng.bytes(width * height)

  Console.print("Milliseconds for {width} by {height} pixels at radius 8, the best of five runs")
  Console.print("margin   plate   noise   plate   noise  (the last two have a limit)")
  for margin in [0, 2, 20, glassplate.max_margin] {
    var cells: List<Int> = [margin]
    for limit in [none, some(width * height)] {
      cells.extend([best_time(plate, margin, limit).ms(), best_time(noise, margin, limit).ms()])
    }

    Console.print(cells.map(cell => "{cell}".pad_start(6)).join("  "))
  }
}

fn best_time(pixels: [u8], margin: Int, limit: Int?) -> Duration {
  var output = List.filled(pixels.size, u8(0)), record = List.filled(pixels.size, u8(0)), best = 24h
  for _ in 0..5 {
    start = Clock.monotonic()
    _ = glassplate.retouch_into(
      pixels,
      width,
      height,
      8,
      20,
      20,
      margin,
      edit output,
      edit record,
      limit: limit,
    )
    best = min(best, Clock.monotonic() - start)
  }

  best
}
