// Times an archive's batch of forty scans, filtered one after another. Every tenth is a large one,
// and the radius changes from each scan to the next.

import glassplate
import ./negative

const scan_count = 40
const radii = [2, 4, 8, 16, 40, 100, 200]

data Scan { pixels: List<u8>, width: Size, height: Size }

fn Scan.new(width: Size, height: Size, seed: Int) -> Scan {
  Scan { pixels: negative.make(width, height, seed), width, height }
}

fn main() {
  // A few different scans take turns, which is enough to keep them out of the cores' caches.
  ordinary = List.filled_by(5, seed => Scan(5000, 4000, seed))
  large = Scan(12_000, 9600, seed: 5)

  var batch_times = List<Duration>(), best_times = [24h; radii.size], checksum: u32 = 0
  start = Clock.monotonic()
  while Clock.monotonic() - start < 4s {
    var batch_time = 0s
    checksum = 0
    for number in 0..scan_count {
      scan = if number % 10 == 9 { large } else { ordinary[number % ordinary.size] }
      turn = number % radii.size

      before = Clock.monotonic()
      cleaned = glassplate.median(scan.pixels, scan.width, scan.height, radii[turn])
      time = Clock.monotonic() - before

      batch_time += time
      best_times[turn] = min(best_times[turn], time)
      for at in 0..cleaned.size by 1009 { checksum = checksum *% 31 +% u32(cleaned[at]) }
    }

    batch_times.push(batch_time)
  }

  for turn, radius in radii {
    Console.print("radius {radius}: at best {best_times[turn]} a scan")
  }

  batch_times.sort()
  Console.print("The middle batch of {batch_times.size} took {batch_times[batch_times.size / 2]}.")
  Console.print("Its checksum is {checksum.hex(8)}.")
}
