// What the search knows of a tile as it goes.

part of search

// No pixel has been raised past its median.
spec fn is_sound<W: Windows>(windows: W) -> Bool {
  (wanted, found) = (windows.wanted(), windows.found())
  windows.is_valid()
    and found.size == wanted.size
    and every i in 0..wanted.size { found[i] <= wanted[i] }
}

pub spec fn can_try_all<W: Windows>(windows: W, from: Int, to: Int) -> Bool {
  every grey in max(from, 1)..min(to, 256) { windows.can_try(grey) }
}

// Pixels have only risen since `before`, and only levels in `from..to` have been used up.
spec fn has_tried_within<W: Windows>(windows: W, before: W, from: Int, to: Int) -> Bool {
  (found, lower) = (windows.found(), before.found())
  is_sound(windows)
    and windows.wanted() == before.wanted()
    and found.size == lower.size
    and (every i in 0..found.size { found[i] >= lower[i] })
    and every grey in 1..256 {
      from <= grey < to or windows.can_try(grey) == before.can_try(grey)
    }
}

// The count is the true one, and the pixels that it counts have been raised.
spec fn Trial.is_right<W: Windows>(self, windows: W) -> Bool {
  (wanted, found) = (windows.wanted(), windows.found())
  @reached == reaching(wanted, @grey, wanted.size)
    and found.size == wanted.size
    and every i in 0..wanted.size { wanted[i] < @grey or found[i] >= @grey }
}

// Each pixel whose median is in `from..to` has reached it.
spec fn is_settled<W: Windows>(windows: W, from: Int, to: Int) -> Bool {
  (wanted, found) = (windows.wanted(), windows.found())
  found.size == wanted.size and every i in 0..wanted.size {
    if from <= wanted[i] < to { found[i] >= wanted[i] }
  }
}

proof fn ends(medians: [u8], n: Int) {
  require 0 <= n <= medians.size
  decreases n
  claim reaching(medians, 0, n) == n and reaching(medians, 256, n) == 0

  if n > 0 { ends(medians, n - 1) }
}

// If two levels are reached by as many medians, there are none between them.
proof fn none_between(medians: [u8], low: Int, high: Int, n: Int) {
  require 0 <= n <= medians.size, low <= high
  decreases n
  claim reaching(medians, low, n) >= reaching(medians, high, n)
  claim if reaching(medians, low, n) == reaching(medians, high, n) {
    every i in 0..n { medians[i] < low or medians[i] >= high }
  }

  if n > 0 { none_between(medians, low, high, n - 1) }
}
