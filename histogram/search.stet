// Chooses which levels of the histograms a tile needs.
//
// The histograms hold running totals: level g counts the pixels whose grey is at least g. A
// window's median is at least g if that's more than half of its pixels. So a tile's medians are
// settled once, for each of them, its own level and the next have been tried. If two levels are
// reached by the same number of medians, there are none between them, and the levels there are
// never counted.

import ./scan { Level }

// Every sixteenth level is a coarse one, and those in between are fine.
const bin_size = 16

// The windows of a tile's pixels, and what's known so far of their medians.
pub trait Windows {
  size(self) -> Int

  // Raises each pixel whose median is at least `grey` to at least that, and returns their number.
  raise_to(edit self, grey: Level) -> Int
}

// A grey, and the number of medians that are at least that.
data Trial { grey: Int where 0 <= it <= 256, reached: Int }

// Raises each pixel from 0 to its median. Any guess will do, but one of the medians is quickest. No
// level is tried twice.
pub fn settle<W: Windows>(edit windows: W, guess: u8) {
  start = try_level(edit windows, guess)
  settle_above(edit windows, start)
  settle_below(edit windows, start)
}

fn settle_above<W: Windows>(edit windows: W, start: Trial) {
  // In most tiles, the medians are a run of greys with no gap in it.
  var level = start
  while level.reached > 0 and level.grey < 256 {
    below = level
    level = try_level(edit windows, below.grey + 1)
    if level.reached == below.reached { break }
  }

  // Past a gap, as at an edge, the coarse levels locate the rest.
  while level.reached > 0 and level.grey < 256 {
    below = level
    level = try_level(edit windows, (below.grey + 1).round_up(bin_size))
    settle_between(edit windows, below, level)
  }
}

fn settle_below<W: Windows>(edit windows: W, start: Trial) {
  var level = start
  while level.reached < windows.size() and level.grey > 0 {
    above = level
    level = try_level(edit windows, above.grey - 1)
    if level.reached == above.reached { break }
  }

  while level.reached < windows.size() and level.grey > 0 {
    above = level
    level = try_level(edit windows, (above.grey - 1).round_down(bin_size))
    settle_between(edit windows, level, above)
  }
}

// Tries the fine levels that are needed inside one coarse bin.
fn settle_between<W: Windows>(edit windows: W, low: Trial, high: Trial) {
  decreases high.grey - low.grey

  if low.reached == high.reached or high.grey - low.grey < 2 { return }
  middle = try_level(edit windows, (low.grey + high.grey) / 2)
  settle_between(edit windows, low, middle)
  settle_between(edit windows, middle, high)
}

inline fn try_level<W: Windows>(edit windows: W, grey: Int) -> Trial {
  require 0 <= grey <= 256

  reached = match grey {
    0 => windows.size()
    256 => 0
    else => windows.raise_to(u8(grey))
  }

  Trial { grey, reached }
}
