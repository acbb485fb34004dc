// Filters with a window of any width, by sliding it over the columns' histograms.
//
// A level of the window's histogram only follows it through the tiles that need that level, and
// otherwise stays where it was last used. When it's needed again it catches up, or is added up
// afresh if that's less work. Neither costs more than the steps that it missed, apart from its
// first use in a row. So a pixel takes at most a fixed amount of work, whatever the radius is.
//
// Sliding across a tile also moves the window's steps down to the tile's last row. They're kept as
// a lid for the tile below, which then needn't bring its columns up to date.

import ./columns { Columns }
import ./scan { Level, Radius, Scan, window_area, window_side }
import ./search { Windows }
import ./slide { Corners, Gain, Gains, Shortfalls }
import ./tile { Tile }

// One level of the windows just left of the tile at x. `corner` is the shortfall one row higher.
data Side {
  shortfalls: Shortfalls,
  corner: i32,
  x: Int where -(1 << 16) <= it <= (1 << 56) + slide.width,
}

// One level of the windows just above the tile at `top`. `corner` is the shortfall to their left.
// Its grey is 0 until it's first used.
data Lid<G: Gain> { gains: Gains<G>, corner: i32, grey: u8, top: Int }

// A tile leaves this many levels for the one below it, which mostly needs the same ones. The number
// is odd so that the coarse levels don't all take the same place.
const lid_count = 59

// The windows of the tile at (x, top), whose own lids start at `first_lid`.
type Slider<G: Gain> {
  corners: Corners,
  medians: Tile,
  sides: [Side; 256],
  lids: List<Lid<G>>,
  columns: Columns,
  radius: Radius,
  x: Size = 0,
  top: Size = 0,
  first_lid: Size = 0,
} where first_lid + lid_count <= lids.size

inline fn Slider.new(scan: Scan, radius: Radius, tiles_across: Size) -> Slider<G> {
  require tiles_across > 0

  no_lid = Lid<G> { gains: [G.wrap(0); tile.lanes], corner: 0, grey: 0, top: 0 }
  Slider {
    corners: Corners(),
    medians: tile.blank(),
    sides: [Side { shortfalls: [i32(0); tile.height], corner: 0, x: 0 }; 256],
    lids: List.filled(tiles_across * lid_count, no_lid),
    columns: Columns(scan, radius),
    radius,
  }
}

// Fills a band whose first row is `top`. It's done in strips, so that a wide scan takes no more
// memory than a narrow one, and the rows that a window covers stay in the processor's cache.
pub fn filter_band<G: Gain>(scan: Scan, radius: Radius, top: Size, edit band: [u8]) {
  require top + band.size / scan.width <= scan.height
  proved require slide.largest_gain(radius) < G.limit

  width = strip_width(scan.width, radius)
  for left in 0..scan.width by width {
    filter_strip<G>(scan, radius, top, left, min(left + width, scan.width), edit band)
  }
}

// A strip also has to count the columns that its windows reach on each side, so it's kept several
// windows wide.
fn strip_width(width: Size, radius: Radius) -> Size {
  require width > 0

  strip_count = width.ceil_div(max(1536, 4 * window_side(radius)))
  width.ceil_div(strip_count).round_up(slide.width)
}

// Fills a band's columns in `left..right`. A tile's spare lanes are written too, and then the next
// tile or strip covers them.
simd fn filter_strip<G: Gain>(
  scan: Scan,
  radius: Radius,
  top: Size,
  left: Size,
  right: Size,
  edit band: [u8],
) {
  require left < right <= scan.width, top + band.size / scan.width <= scan.height
  proved require slide.largest_gain(radius) < G.limit

  origin = max(left - radius - 1, 0)
  strip = scan.crop(origin, min(right + radius, scan.width))
  tiles_across = (right - left).ceil_div(slide.width)
  var slider = Slider<G>(strip, radius, tiles_across), first_guess = scan.row(top)[left]
  for y in 0..band.size / scan.width by tile.height {
    slider.start_row(top + y)
    var guess = first_guess
    for number in 0..tiles_across {
      x = left + number * slide.width
      (slider.x, slider.first_lid) = (x - origin, number * lid_count)
      slider.corners.load(strip, radius, x - origin, top + y)
      slider.medians = tile.blank()
      search.settle(edit slider, guess)
      slide.unweave(edit slider.medians)
      tile.write(slider.medians, edit band, scan.width, x, y)

      guess = slider.medians[tile.height / 2][slide.width - 1]
      if number == 0 { first_guess = slider.medians[tile.height - 1][0] }
    }
  }
}

inline fn Slider.start_row(edit self, top: Size) {
  @top = top
  @columns.move_to(top)
  for edit side in @sides { side.x = -@radius - 1 }  // That's too far back to be reused.
}

Slider<G: Gain> is Windows {
  inline fn size(self) -> Int { tile.height * slide.width }
  inline fn raise_to(edit self, grey: Level) -> Int { @slide_level(grey) }
}

simd fn Slider.slide_level(edit self, grey: Level) -> Int {
  edit side = @sides[grey]
  edit lid = @lids[@first_lid + grey % lid_count]
  has_lid = lid.grey == grey and lid.top == @top
  if side.x != @x {
    corner = if has_lid { lid.corner } else { corner_at(edit @columns, side, @radius, grey, @x) }
    side.move_to(@columns, @radius, grey, @x, corner)
  }

  if not has_lid {
    read_gains<G>(edit @columns, @radius, grey, @x, edit lid.gains)
  }

  // The slide leaves what the tiles to the right and below will start from.
  (side.x, side.corner) = (@x + slide.width, side.corner -% slide.last_gain(lid.gains).value())
  (lid.grey, lid.top, lid.corner) = (grey, @top + tile.height, side.shortfalls[tile.height - 1])
  slide.across<G>(@corners, grey, edit lid.gains, edit side.shortfalls, edit @medians)
}

simd fn read_gains<G: Gain>(
  edit columns: Columns,
  radius: Radius,
  grey: Level,
  x: Size,
  edit gains: Gains<G>,
) {
  entering = columns.counts_from(grey, x + radius)
  leaving = columns.counts_from(grey, x - radius - 1)
  gains = slide.gains_from<G>(entering, leaving)
}

// Returns the shortfall of the window that's just above and left of the tile at x.
fn corner_at(edit columns: Columns, side: Side, radius: Radius, grey: Level, x: Size) -> i32 {
  (left, right) = (x - radius - 1, x + radius)
  missed = x - side.x
  if missed > radius {
    return i32(window_area(radius) / 2) -% columns.total(grey, left, right)
  }

  side.corner
    -% columns.total(grey, right - missed, right)
    +% columns.total(grey, left - missed, left)
}

// Brings a level to the tile at x, whose corner is known.
simd fn Side.move_to(
  edit self,
  columns: Columns,
  radius: Radius,
  grey: Level,
  x: Size,
  corner: i32,
) {
  (left, right) = (x - radius - 1, x + radius)
  missed = x - @x
  if missed > radius {
    growth = columns.growth(grey, left, right)
    for i in 0..tile.height { @shortfalls[i] = corner -% growth[i] }
  } else {
    entered = columns.growth(grey, right - missed, right)
    gone = columns.growth(grey, left - missed, left)
    for i in 0..tile.height {
      @shortfalls[i] +%= corner -% @corner -% entered[i] +% gone[i]
    }
  }

  (@corner, @x) = (corner, x)
}
