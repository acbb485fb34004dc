import system { FakeDisk, FakeStdout }

with Fs, Disk, FileInfo, FileControl = FakeDisk.new(), Console = FakeStdout.new()

test "the demo saves two different pictures" {
  set_time_limit(120s)
  expect main() == 0
  blemished = io.read("blemished.pgm")
  cleaned = io.read("cleaned.pgm")
  header = "P5\n1200 900\n255\n"
  expect blemished.starts_with(header) and blemished.size == header.size + 1200 * 900
  expect cleaned.starts_with(header) and cleaned.size == blemished.size and cleaned != blemished
}
