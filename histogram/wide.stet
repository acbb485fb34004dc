// Filters with a window of any width, by sliding it over the columns' histograms.
//
// A level of the window's histogram only follows it through the tiles that need that level, and
// otherwise stays where it was last used. When it's needed again it catches up, or is added up
// afresh if that's less work. Neither costs more than the steps that it missed, apart from its
// first use in a row. So a pixel takes at most a fixed amount of work, whatever the radius is.
//
// Sliding across a tile also moves the window's steps down to the tile's last row. They're kept as
// a lid for the tile below, which then needn't bring its columns up to date.

part proofs/wide

import ./columns { Columns }
import ./model
import ./scan { Level, Radius, Scan, window_area, window_side }
import ./search { Windows }
import ./slide { Corners, Gain, Gains, Shortfalls }
import ./tile { Tile }

// One level of the windows just left of the tile at x. `corner` is the shortfall one row higher.
data Side {
  shortfalls: Shortfalls,
  corner: i32,
  x: Int where -(1 << 16) <= it <= (1 << 56) + slide.width,
}

// One level of the windows just above the tile at `top`. `corner` is the shortfall to their left.
// Its grey is 0 until it's first used.
data Lid<G: Gain> { gains: Gains<G>, corner: i32, grey: u8, top: Int }

// A tile leaves this many levels for the one below it, which mostly needs the same ones. The number
// is odd so that the coarse levels don't all take the same place.
const lid_count = 59

// The windows of the tile at (x, top), whose own lids start at `first_lid`.
type Slider<G: Gain> {
  corners: Corners,
  medians: Tile,
  sides: [Side; 256],
  lids: List<Lid<G>>,
  columns: Columns,
  radius: Radius,
  x: Size = 0,
  top: Size = 0,
  first_lid: Size = 0,
  first_x: ProofOnly<Int> = proof_only(0),  // Where the strip's first tile starts.
} where first_lid + lid_count <= lids.size

inline fn Slider.new(scan: Scan, radius: Radius, tiles_across: Size) -> Slider<G> {
  require tiles_across > 0
  claim identical(result.columns.scan, scan)
    and result.columns.radius == radius
    and result.columns.top == 0
  claim result.radius == radius and result.lids.size == tiles_across * lid_count
  claim every lid in result.lids { lid.grey == 0 }

  no_lid = Lid<G> { gains: [G.wrap(0); tile.lanes], corner: 0, grey: 0, top: 0 }
  Slider {
    corners: Corners(),
    medians: tile.blank(),
    sides: [Side { shortfalls: [i32(0); tile.height], corner: 0, x: 0 }; 256],
    lids: List.filled(tiles_across * lid_count, no_lid),
    columns: Columns(scan, radius),
    radius,
  }
}

// Fills a band whose first row is `top`. It's done in strips, so that a wide scan takes no more
// memory than a narrow one, and the rows that a window covers stay in the processor's cache.
pub fn filter_band<G: Gain>(scan: Scan, radius: Radius, top: Size, edit band: [u8]) {
  require top + band.size / scan.width <= scan.height
  proved require slide.largest_gain(radius) < G.limit
  claim scan.has_medians(band, radius, top, 0, scan.width, 0, band.size / scan.width)

  width = strip_width(scan.width, radius)
  for left in 0..scan.width by width {
    var strip = Strip<G>(scan, radius, left, min(left + width, scan.width))
    strip.filter(top, edit band)
  }
}

// A strip also has to count the columns that its windows reach on each side, so it's kept several
// windows wide.
fn strip_width(width: Size, radius: Radius) -> Size {
  require width > 0

  strip_count = width.ceil_div(max(1536, 4 * window_side(radius)))
  width.ceil_div(strip_count).round_up(slide.width)
}

// A scan's columns in `left..right`, which are filtered from the top downward. The slider sees only
// the columns that their windows reach, and the first of those is `origin`.
pub type Strip<G: Gain> {
  slider: Slider<G>,
  scan: Scan,
  origin: Size,
  left: Size,
  right: Size,
  first_guess: u8? = none,
}
  where origin <= left < right <= scan.width,
    slider.lids.size == (right - left).ceil_div(slide.width) * lid_count

pub inline fn Strip.new(scan: Scan, radius: Radius, left: Size, right: Size) -> Strip<G> {
  require left < right <= scan.width
  proved require slide.largest_gain(radius) < G.limit
  claim result.is_ready(scan, radius, left, right, 0)

  origin = max(left - radius - 1, 0)
  reached = scan.crop(origin, min(right + radius, scan.width))
  var slider = Slider<G>(reached, radius, (right - left).ceil_div(slide.width))
  slider.first_x = proof_only(left - origin)
  Strip { slider, scan, origin, left, right }
}

// Fills the strip's columns of a band whose first row is `top`, and keeps the counts for the band
// below. A tile's spare lanes are written too, and then the next tile or strip covers them.
pub simd fn Strip.filter(edit self, top: Size, edit band: [u8]) {
  spec rows = band.size / (old @scan).width

  require top + band.size / @scan.width <= @scan.height
  proved require @is_ready(@scan, @slider.radius, @left, @right, top)
  proved require @scan.has_medians(band, @slider.radius, top, 0, @left, 0, rows)
  claim @is_ready(old @scan, old @slider.radius, old @left, old @right, top + rows)
  claim @scan.has_medians(band, @slider.radius, top, 0, @right, 0, rows)

  (scan, origin, left, right) = (@scan, @origin, @left, @right)
  edit slider = @slider
  (strip, radius) = (slider.columns.scan, slider.radius)
  tiles_across = (right - left).ceil_div(slide.width)

  // A pixel is a worse guess than a median from above, since its level may have to be counted.
  var first_guess = @first_guess else scan.row(top)[left]
  for y in 0..band.size / scan.width by tile.height {
    invariant slider.is_for(strip, radius, left - origin, tiles_across)
      and slider.columns.top <= top + min(y, rows)
    invariant scan.has_medians(band, radius, top, 0, left, 0, rows)

    slider.start_row(top + y)
    var guess = first_guess
    for number in 0..tiles_across {
      invariant slider.is_for(strip, radius, left - origin, tiles_across)
        and slider.is_in_row(top + y)

      // No level's side has passed this tile, so each can be tried once.
      invariant are_sides(
        slider.sides,
        strip,
        radius,
        top + y,
        left - origin + number * slide.width,
      )
      invariant scan.has_medians(band, radius, top, left, right, 0, y)
      invariant scan.has_medians(
        band,
        radius,
        top,
        left,
        min(left + number * slide.width, right),
        y,
        y + tile.height,
      )

      x = left + number * slide.width
      (slider.x, slider.first_lid) = (x - origin, number * lid_count)
      slider.corners.load(strip, radius, x - origin, top + y)
      slider.medians = tile.blank()
      proof sides_move_on(slider.sides, strip, radius, top + y, x - origin)
      search.settle(edit slider, guess)
      spec (woven, before) = (slider.medians, band)
      slide.unweave(edit slider.medians)
      proof settled_tile(slider.medians, woven, strip, radius, x - origin, top + y)
      proof strip_has_the_same_medians(
        slider.medians,
        scan,
        strip,
        radius,
        origin,
        left,
        right,
        x,
        top + y,
      )
      tile.write(slider.medians, edit band, scan.width, x, y)

      guess = slider.medians[tile.height / 2][slide.width - 1]
      if number == 0 { first_guess = slider.medians[tile.height - 1][0] }
    }
  }

  @first_guess = first_guess
}

inline fn Slider.start_row(edit self, top: Size) {
  proved require top >= @columns.top
  claim @is_in_row(top)
    and identical(@columns.scan, old @columns.scan)
    and @columns.radius == old @columns.radius
  claim every x in 0..(1 << 56) + 1 { are_sides(@sides, @columns.scan, @radius, top, x) }

  @top = top
  @columns.move_to(top)
  for edit side in @sides { side.x = -@radius - 1 }  // That's too far back to be reused.
}

Slider<G: Gain> is Windows {
  spec fn wanted(self) -> List<u8> { true_medians(@columns.scan, @radius, @x, @top) }
  spec fn found(self) -> List<u8> { tile.listed(@medians, slide.width) }
  spec fn is_valid(self) -> Bool { @is_at_tile() }

  // A level's side moves past the tile when it's tried, and can't be brought back.
  spec fn can_try(self, grey: Int) -> Bool { 0 <= grey < 256 and @sides[grey].x <= @x }

  inline fn size(self) -> Int { tile.height * slide.width }
  inline fn raise_to(edit self, grey: Level) -> Int { @slide_level(grey) }
}

simd fn Slider.slide_level(edit self, grey: Level) -> Int {
  proved require @is_at_tile(), @sides[grey].x <= @x
  claim @is_at_tile() and identical(@columns.scan, old @columns.scan)
  claim every other in 0..256 { other == grey or @sides[other].x == (old @sides)[other].x }
  claim result == search.reaching(
    true_medians(@columns.scan, @radius, @x, @top),
    grey,
    tile.height * slide.width,
  )
  claim search.is_raised(
    tile.listed(@medians, slide.width),
    tile.listed(old @medians, slide.width),
    true_medians(@columns.scan, @radius, @x, @top),
    grey,
  )

  spec (scan, at) = (@columns.scan, @first_lid + grey % lid_count)
  proof side_and_lid_are_right<G>(
    @sides, @lids, scan, @radius, grey, @top, @first_x, @first_lid, @x,
  )
  edit side = @sides[grey]
  edit lid = @lids[@first_lid + grey % lid_count]
  has_lid = lid.grey == grey and lid.top == @top
  if side.x != @x {
    corner = if has_lid { lid.corner } else { corner_at(edit @columns, side, @radius, grey, @x) }
    side.move_to(@columns, @radius, grey, @x, corner)
  }

  if not has_lid {
    read_gains<G>(edit @columns, @radius, grey, @x, edit lid.gains)
  }

  spec (left, above) = (side, lid.gains)
  spec start = slide.Start.of<G>(@corners, grey, lid.gains, side.shortfalls, @medians)
  proof slide_has_room<G>(start, left, above, scan, @radius, @x, @top)

  // The slide leaves what the tiles to the right and below will start from.
  (side.x, side.corner) = (@x + slide.width, side.corner -% slide.last_gain(lid.gains).value())
  (lid.grey, lid.top, lid.corner) = (grey, @top + tile.height, side.shortfalls[tile.height - 1])
  reached = slide.across<G>(@corners, grey, edit lid.gains, edit side.shortfalls, edit @medians)
  proof side_moves_right<G>(start, side, left, above, scan, @radius, @x, @top)
  proof lid_moves_down<G>(start, lid, left, scan, @radius, @x, @top)
  proof medians_are_raised(start, @medians, left, scan, @radius, @x, @top)
  proof one_side_changes(@sides, old @sides, scan, @radius, grey, @top, @x + slide.width)
  proof one_lid_changes<G>(@lids, old @lids, scan, @radius, @first_x, at)
  reached
}

simd fn read_gains<G: Gain>(
  edit columns: Columns,
  radius: Radius,
  grey: Level,
  x: Size,
  edit gains: Gains<G>,
) {
  proved require columns.radius == radius, slide.largest_gain(radius) < G.limit
  claim is_unmoved(columns, old columns)
  claim are_gains<G>(gains, columns.scan, radius, grey, x, columns.top - 1)

  entering = columns.counts_from(grey, x + radius)
  leaving = columns.counts_from(grey, x - radius - 1)
  proof columns_fit(entering, columns.scan, radius, grey, x + radius, columns.top - 1)
  proof columns_fit(leaving, columns.scan, radius, grey, x - radius - 1, columns.top - 1)
  prove tile.lanes * window_side(radius) <= G.limit by { prove gains[0].value() <= G.limit }
  gains = slide.gains_from<G>(entering, leaving)
  proof nets_are_gains<G>(gains, entering, leaving, columns.scan, radius, grey, x, columns.top - 1)
}

// Returns the shortfall of the window that's just above and left of the tile at x.
fn corner_at(edit columns: Columns, side: Side, radius: Radius, grey: Level, x: Size) -> i32 {
  proved require columns.radius == radius,
    side.can_reach(columns.scan, radius, grey, columns.top, x)
  claim is_unmoved(columns, old columns)
  claim result == shortfall(columns.scan, radius, grey, x - 1, columns.top - 1)

  proof shortfall_fits(columns.scan, radius, grey, x - 1, columns.top - 1)
  (left, right) = (x - radius - 1, x + radius)
  missed = x - side.x
  if missed > radius {
    return i32(window_area(radius) / 2) -% columns.total(grey, left, right)
  }

  side.corner
    -% columns.total(grey, right - missed, right)
    +% columns.total(grey, left - missed, left)
}

// Brings a level to the tile at x, whose corner is known.
simd fn Side.move_to(
  edit self,
  columns: Columns,
  radius: Radius,
  grey: Level,
  x: Size,
  corner: i32,
) {
  proved require columns.radius == radius, columns.is_loaded()
  proved require @can_reach(columns.scan, radius, grey, columns.top, x)
  proved require corner == shortfall(columns.scan, radius, grey, x - 1, columns.top - 1)
  claim @x == x and @is_right(columns.scan, radius, grey, columns.top)

  (left, right) = (x - radius - 1, x + radius)
  missed = x - @x
  if missed > radius {
    growth = columns.growth(grey, left, right)
    for i in 0..tile.height { @shortfalls[i] = corner -% growth[i] }
  } else {
    entered = columns.growth(grey, right - missed, right)
    gone = columns.growth(grey, left - missed, left)
    for i in 0..tile.height {
      @shortfalls[i] +%= corner -% @corner -% entered[i] +% gone[i]
    }
  }

  prove every i in 0..tile.height {
    @shortfalls[i] == shortfall(columns.scan, radius, grey, x - 1, columns.top + i)
  } by {
    shortfall_fits(columns.scan, radius, grey, x - 1, columns.top + i)
    prove model.wraps_to(
      shortfall(columns.scan, radius, grey, x - 1, columns.top + i),
      @shortfalls[i],
    )
  }

  (@corner, @x) = (corner, x)
}
