// Times retouching on twenty million pixels, at each of several margins, with and without a limit.

import glassplate
import random
import glassplate/sample
import ../tests/call { Call }
import ./timing

const width = 5000
const height = 4000
const margins = [0, 2, 20, glassplate.max_margin]

fn main() {
  var plate = sample.plate(width, height, seed: 1)
  sample.blemish(edit plate, width, height, seed: 1)

  // In pure noise, most pixels are blemishes.
  var rng = random.new(1)
  noise = rng.bytes(width * height)

  Console.print("Milliseconds for {width} by {height} pixels at radius 8, the best of five runs")
  Console.print("margin   plate   noise   plate   noise  (the last two have a limit)")
  var columns = List<List<Duration>>()
  for limit in [none, some(width * height)] {
    columns.extend([time_margins(plate, limit), time_margins(noise, limit)])
  }

  for i, margin in margins {
    cells = [margin] + columns.map(times => times[i].ms())
    Console.print(cells.map(cell => "{cell}".pad_start(6)).join("  "))
  }
}

fn time_margins(scan: [u8], limit: Int?) -> List<Duration> {
  var output = List.filled(scan.size, u8(0)), record = List.filled(scan.size, u8(0))
  timing.best_times(margins, runs: 5, margin => {
    call = Call { scan, width, height, radius: 8, margin, limit }
    _ = call.retouch_into(edit output, edit record)
  })
}
