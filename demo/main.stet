// Makes a blemished plate, filters it and retouches it, and saves each as a picture in the working
// folder, along with the record of the retouching.

import glassplate
import io
import glassplate/sample

const width = 1200
const height = 900

fn main() {
  var scan = sample.plate(width, height, seed: 1)
  sample.blemish(edit scan, width, height, seed: 1)

  cleaned = glassplate.median(scan, width, height, radius: sample.clearing_radius)
  retouched = glassplate.retouch(
    scan,
    width,
    height,
    radius: sample.clearing_radius,
    dark_threshold: 20,
    light_threshold: 20,
    margin: 1,
  )

  io.save("blemished.pgm", as_pgm(scan))
  io.save("cleaned.pgm", as_pgm(cleaned))
  io.save("retouched.pgm", as_pgm(retouched.pixels))
  io.save("record.pgm", as_pgm(retouched.record))
  Console.print("Saved blemished.pgm, cleaned.pgm, retouched.pgm and record.pgm.")
  Console.print("Each is {width} by {height}. Retouching changed {retouched.count} pixels.")
}

// A PGM file is a short header and then the pixels. Most picture viewers open it.
fn as_pgm(pixels: [u8]) -> List<u8> { concat(["P5\n{width} {height}\n255\n", pixels]) }
