// Chooses which levels of the histograms a tile needs.
//
// The histograms hold running totals: level g counts the pixels whose grey is at least g. A
// window's median is at least g if that's more than half of its pixels. So a tile's medians are
// settled once, for each of them, its own level and the next have been tried. If two levels are
// reached by the same number of medians, there are none between them, and the levels there are
// never counted.

part proofs/search

import ./scan { Level }

// Every sixteenth level is a coarse one, and those in between are fine.
const bin_size = 16

// The windows of a tile's pixels, and what's known so far of their medians.
pub trait Windows {
  // The true medians, and what their pixels have been raised to.
  spec wanted(self) -> List<u8>
  spec found(self) -> List<u8>

  // Whatever the windows keep from one level to the next is right.
  spec is_valid(self) -> Bool

  // A level may be good for only one try in each tile.
  spec can_try(self, grey: Int) -> Bool

  size(self) -> Int
    claim result == @wanted().size

  // Raises each pixel whose median is at least `grey` to at least that, and returns their number.
  raise_to(edit self, grey: Level) -> Int
    proved require @is_valid(), @can_try(grey)
    claim @is_valid() and @wanted() == (old self).wanted()
    claim result == reaching(@wanted(), grey, @wanted().size)
    claim is_raised(@found(), (old self).found(), @wanted(), grey)
    claim every other in 1..256 {
      other == grey or @can_try(other) == (old self).can_try(other)
    }
}

// How many of the first n medians are at least `grey`.
pub spec fn reaching(medians: [u8], grey: Int, n: Int) -> Int {
  opaque

  claim 0 <= result <= max(n, 0)

  if 0 < n <= medians.size {
    reaching(medians, grey, n - 1) + Int(medians[n - 1] >= grey)
  } else {
    0
  }
}

pub spec fn is_raised(found: [u8], before: [u8], wanted: [u8], grey: u8) -> Bool {
  found.size == wanted.size and before.size == wanted.size and every i in 0..wanted.size {
    found[i] == if wanted[i] >= grey { max(before[i], grey) } else { before[i] }
  }
}

// A grey, and the number of medians that are at least that.
data Trial { grey: Int where 0 <= it <= 256, reached: Int }

// Raises each pixel from 0 to its median. Any guess will do, but one of the medians is quickest. No
// level is tried twice.
pub fn settle<W: Windows>(edit windows: W, guess: u8) {
  proved require windows.is_valid(), can_try_all(windows, 1, 256)
  proved require windows.found().size == windows.wanted().size,
    every pixel in windows.found() { pixel == 0 }
  claim windows.is_valid() and windows.wanted() == (old windows).wanted()
  claim windows.found() == windows.wanted()

  start = try_level(edit windows, guess)
  settle_above(edit windows, start)
  settle_below(edit windows, start)
}

fn settle_above<W: Windows>(edit windows: W, start: Trial) {
  proved require is_sound(windows),
    start.is_right(windows),
    can_try_all(windows, start.grey + 1, 256)
  claim has_tried_within(windows, old windows, start.grey + 1, 256)
  claim is_settled(windows, start.grey, 256)

  // In most tiles, the medians are a run of greys with no gap in it.
  var level = start
  while level.reached > 0 and level.grey < 256 {
    invariant start.grey <= level.grey
      and level.is_right(windows)
      and is_settled(windows, start.grey, level.grey)
    invariant has_tried_within(windows, old windows, start.grey + 1, level.grey + 1)

    below = level
    level = try_level(edit windows, below.grey + 1)
    if level.reached == below.reached { break }
  }

  // Past a gap, as at an edge, the coarse levels locate the rest.
  while level.reached > 0 and level.grey < 256 {
    invariant start.grey <= level.grey
      and level.is_right(windows)
      and is_settled(windows, start.grey, level.grey)
    invariant has_tried_within(windows, old windows, start.grey + 1, level.grey + 1)

    below = level
    level = try_level(edit windows, (below.grey + 1).round_up(bin_size))
    settle_between(edit windows, below, level)
  }

  proof none_between(windows.wanted(), level.grey, 256, windows.wanted().size)
}

fn settle_below<W: Windows>(edit windows: W, start: Trial) {
  proved require is_sound(windows), start.is_right(windows), can_try_all(windows, 1, start.grey)
  claim has_tried_within(windows, old windows, 1, start.grey)
  claim is_settled(windows, 0, start.grey)

  var level = start
  while level.reached < windows.size() and level.grey > 0 {
    invariant level.grey <= start.grey
      and level.is_right(windows)
      and is_settled(windows, level.grey, start.grey)
    invariant has_tried_within(windows, old windows, level.grey, start.grey)

    above = level
    level = try_level(edit windows, above.grey - 1)
    if level.reached == above.reached { break }
  }

  while level.reached < windows.size() and level.grey > 0 {
    invariant level.grey <= start.grey
      and level.is_right(windows)
      and is_settled(windows, level.grey, start.grey)
    invariant has_tried_within(windows, old windows, level.grey, start.grey)

    above = level
    level = try_level(edit windows, (above.grey - 1).round_down(bin_size))
    settle_between(edit windows, level, above)
  }

  proof none_between(windows.wanted(), 0, level.grey, windows.wanted().size)
}

// Tries the fine levels that are needed inside one coarse bin.
fn settle_between<W: Windows>(edit windows: W, low: Trial, high: Trial) {
  decreases high.grey - low.grey
  proved require is_sound(windows), low.is_right(windows), high.is_right(windows)
  proved require low.grey <= high.grey, can_try_all(windows, low.grey + 1, high.grey)
  claim has_tried_within(windows, old windows, low.grey + 1, high.grey)
  claim is_settled(windows, low.grey, high.grey)

  proof none_between(windows.wanted(), low.grey, high.grey, windows.wanted().size)
  if low.reached == high.reached or high.grey - low.grey < 2 { return }
  middle = try_level(edit windows, (low.grey + high.grey) / 2)
  settle_between(edit windows, low, middle)
  settle_between(edit windows, middle, high)
}

inline fn try_level<W: Windows>(edit windows: W, grey: Int) -> Trial {
  require 0 <= grey <= 256
  proved require is_sound(windows), can_try_all(windows, grey, grey + 1)
  claim has_tried_within(windows, old windows, grey, grey + 1)
  claim result.grey == grey and result.is_right(windows)

  proof ends(windows.wanted(), windows.wanted().size)
  reached = match grey {
    0 => windows.size()
    256 => 0
    else => windows.raise_to(u8(grey))
  }

  Trial { grey, reached }
}
