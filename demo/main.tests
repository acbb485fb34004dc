import system { FakeDisk, FakeStdout }
import ../tests/plain

with Fs, Disk, FileInfo, FileControl = FakeDisk.new(), Console = FakeStdout.new()

test "the demo saves three different pictures, and the record of its retouching" {
  set_time_limit(120s)
  expect main() == 0
  blemished = io.read("blemished.pgm")
  cleaned = io.read("cleaned.pgm")
  header = "P5\n1200 900\n255\n"
  expect blemished.starts_with(header) and blemished.size == header.size + 1200 * 900
  expect cleaned.starts_with(header) and cleaned.size == blemished.size and cleaned != blemished

  retouched = io.read("retouched.pgm")
  expect retouched.starts_with(header) and retouched.size == blemished.size
  changes = plain.record(blemished[header.size..], retouched[header.size..])
  expect io.read("record.pgm") == concat([header, changes])

  // Blemishes cover about a hundredth of the plate, and their margins nearly twice that.
  expect changes.size / 100 < changes.count(mark => mark == 255) < changes.size * 3 / 100
}
