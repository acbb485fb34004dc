// Makes a blemished plate, filters it, and saves both as pictures in the working folder.

import glassplate
import io
import glassplate/sample

const width = 1200
const height = 900

fn main() {
  var scan = sample.plate(width, height, seed: 1)
  sample.blemish(edit scan, width, height, seed: 1)

  cleaned = glassplate.median(scan, width, height, radius: sample.clearing_radius)

  io.save("blemished.pgm", as_pgm(scan))
  io.save("cleaned.pgm", as_pgm(cleaned))
  Console.print("Saved blemished.pgm and cleaned.pgm, each {width} by {height}.")
}

// A PGM file is a short header and then the pixels. Most picture viewers open it.
fn as_pgm(pixels: [u8]) -> List<u8> { concat(["P5\n{width} {height}\n255\n", pixels]) }
