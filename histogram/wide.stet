// Filters with a window of any width, by sliding it over the columns' histograms.
//
// A level of the window's histogram only follows it through the tiles that need that level, and
// otherwise stays where it was last used. When it's needed again it catches up, or is added up
// afresh if that's less work. Neither costs more than the steps that it missed, apart from its
// first use in a row. So a pixel takes at most a fixed amount of work, whatever the radius is.

import cpu/simd512
import ./columns { Columns }
import ./scan { Radius, Scan, window_area }
import ./search { Windows }
import ./slide { Corners, Gain, Shortfalls }
import ./tile { Tile }

// The windows of the tile whose left edge is at x.
type Slider<G: Gain> {
  corners: Corners,
  medians: Tile,

  // For each level, the shortfalls of the windows just left of some tile, and that tile's x.
  parked: [Shortfalls; 256],
  parked_at: [Int; 256],
  columns: Columns,
  radius: Radius,
  x: Size,
}

// Fills a band whose first row is `top`.
pub simd fn filter_band<G: Gain>(scan: Scan, radius: Radius, top: Size, edit band: [u8]) {
  proved require slide.largest_gain(radius) < G.limit

  simd512.enable()

  var slider = Slider<G> {
    corners: Corners(),
    medians: tile.blank(),
    parked: [[i32(0); tile.height]; 256],
    parked_at: [0; 256],
    columns: Columns(scan, radius),
    radius,
    x: 0,
  }

  var first_guess = scan.row(top)[0]
  for y in 0..band.size / scan.width by tile.height {
    slider.columns.move_to(top + y)
    slider.parked_at.fill(-radius - 1)  // That's too far back to be reused.

    // A tile's spare lane is written too, and then the next tile covers it.
    var guess = first_guess
    for x in 0..scan.width by slide.width {
      slider.x = x
      slider.corners.load(scan, radius, x, top + y)
      slider.medians = tile.blank()
      search.settle(edit slider, guess)
      slide.unweave(edit slider.medians)
      tile.write(slider.medians, edit band, scan.width, x, y)

      guess = slider.medians[tile.height / 2][slide.width - 1]
      if x == 0 { first_guess = slider.medians[tile.height - 1][0] }
    }
  }
}

Slider<G: Gain> is Windows {
  inline fn size(self) -> Int { tile.height * slide.width }
  inline fn raise_to(edit self, grey: u8) -> Int { @slide_level(grey) }
}

simd fn Slider.slide_level(edit self, grey: u8) -> Int {
  simd512.enable()

  if @parked_at[grey] != @x { @catch_up(grey) }
  @parked_at[grey] = @x + slide.width

  entering = @columns.counts_from(grey, @x + @radius)
  leaving = @columns.counts_from(grey, @x - @radius - 1)
  slide.across<G>(@corners, entering, leaving, grey, edit @parked[grey], edit @medians)
}

// Brings a level to the windows just left of this tile.
simd fn Slider.catch_up(edit self, grey: u8) {
  simd512.enable()

  (x, radius, was) = (@x, @radius, @parked_at[grey])
  edit shortfalls = @parked[grey]
  if x - was > radius {
    counts = @columns.totals(grey, x - radius - 1, x + radius)
    for i in 0..tile.height { shortfalls[i] = i32(window_area(radius) / 2) -% counts[i] }
  } else {
    entered = @columns.totals(grey, was + radius, x + radius)
    left = @columns.totals(grey, was - radius - 1, x - radius - 1)
    for i in 0..tile.height { shortfalls[i] = shortfalls[i] -% entered[i] +% left[i] }
  }
}
