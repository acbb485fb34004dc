// Checks the optimized package, with its vector code and threads, at twenty million pixels.
// test/full_size.sh builds this and runs `pixels` and `times`, and slow/largest.sh runs `largest`.

import error
import glassplate/sample
import ./filtering
import ./retouching
import ./times

const width = 5000
const height = 4000

fn main() {
  var plate = sample.plate(width, height, seed: 7)
  sample.blemish(edit plate, width, height, seed: 7)

  match Env.args() {
    ["pixels"] => {
      filtering.check(plate, width, height)
      retouching.check(plate, width, height)
    }
    ["times"] => times.check(plate, width)
    ["largest"] => times.check_largest(plate, width)
    else => fail error.other("the argument must be pixels, times or largest")
  }
}
