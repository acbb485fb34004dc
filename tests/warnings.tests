// These hold the package to README.md's warnings. Those on dark parts are in dark_parts.tests.

import glassplate { max_radius }
import glassplate/sample
import ./call { Call }

test "a fine line is erased, within a limit, unless it's protected" {
  row: List<u8> = [200, 200, 30, 200, 200]
  scan = row + row + row
  call = Call { scan, width: 5, height: 3 }
  erased = Call { ..call, limit: each(none, some(3)) }.retouch()
  expect erased.pixels == List.filled(15, u8(200)) and erased.count == 3

  mask = scan.map(grey => u8(Int(grey == 30)))
  spared = Call { ..call, mask, limit: 0 }.retouch()
  expect spared.pixels == scan and spared.count == 0
}

test "a scratch along the outermost row stays at any radius, and one further in goes" {
  (scratch, grey) = (List.filled(4, u8(255)), List.filled(4, u8(100)))
  scan = scratch + grey + grey
  outermost = Call { scan, width: 4, height: 3, radius: each(1, max_radius) }.retouch()
  expect outermost.pixels == scan and outermost.count == 0

  middle = Call { scan: grey + scratch + grey, width: 4, height: 3 }.retouch()
  expect middle.pixels == grey + grey + grey and middle.count == 4
}

test "retouching a retouched row changes it again" {
  first = Call { scan: [0, 200, 0, 200, 0, 200, 0], width: 7 }.retouch()
  expect first.pixels == [0, 0, 200, 0, 200, 0, 0] and first.count == 5

  second = Call { scan: first.pixels, width: 7 }.retouch()
  expect second.pixels == [0, 0, 0, 200, 0, 0, 0] and second.count == 3

  third = Call { scan: second.pixels, width: 7 }.retouch()
  expect third.pixels == [0, 0, 0, 0, 0, 0, 0] and third.count == 1
}

test "a swapped width and height are accepted, and spoil the scan" {
  scan: List<u8> = [10, 10, 200, 200, 10, 10, 200, 200]
  right = Call { scan, width: 4, height: 2 }.retouch()
  expect right.pixels == scan and right.count == 0

  swapped = Call { scan, width: 2, height: 4 }.retouch()
  expect swapped.pixels == [10, 10, 10, 10, 200, 200, 200, 200] and swapped.count == 4
}

test "README.md's counts for the demo's plate, retouched again and with its sizes swapped" {
  set_time_limit(120s)
  (width, height) = (1200, 900)
  var scan = sample.plate(width, height, seed: 1)
  sample.blemish(edit scan, width, height, seed: 1)

  call = Call { scan, width, height, radius: 8, margin: 1 }
  retouched = call.retouch()
  expect retouched.count == 26_827
  expect Call { ..call, scan: retouched.pixels }.retouch().count == 4185
  expect Call { ..call, width: height, height: width }.retouch().count == 460_504
}
