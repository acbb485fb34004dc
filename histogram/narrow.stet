// Filters with a window that's narrow enough for a tile and all that its windows cover to fit in
// one vector's width.
//
// Each lane holds one level of one column's histogram, and follows the window down the tile. So few
// rows are in a window that it's quicker to count them again for each tile than to store the
// histograms, and so few columns that adding them up takes fewer steps than sliding does.

part proofs/narrow

import ./model
import ./scan { Level, Scan }
import ./search { Windows }
import ./tile { Row, Tile, lanes }

// Half of this window is 220 pixels. Half of a wider one wouldn't fit in a byte.
pub const max_radius = 10

pub type Radius = Int where 1 <= it <= max_radius

claim every radius: Radius { scan.window_area(radius) / 2 < u8.max_value() }

type Pixels = [Row; tile.height + 2 * max_radius]

// A tile's medians, and the pixels from `radius` above it and to its left.
type Patch { pixels: Pixels, medians: Tile, radius: Radius, place: ProofOnly<Place> }

// A tile's top left corner.
spec data Place { scan: Scan, x: Int, y: Int }

// Fills a band whose first row is `top`.
pub simd fn filter_band(scan: Scan, radius: Radius, top: Size, edit band: [u8]) {
  claim scan.has_medians(band, radius, top, 0, scan.width, 0, band.size / scan.width)

  var patch = Patch {
    pixels: [[u8(0); lanes]; tile.height + 2 * max_radius],
    medians: tile.blank(),
    radius,
    place: proof_only(Place { scan, x: 0, y: 0 }),
  }

  for y in 0..band.size / scan.width by tile.height {
    invariant patch.radius == radius

    var guess = scan.row(top + y)[0]

    // A tile's spare lanes are written too, and then the next tile covers them.
    for x in 0..scan.width by tile_width(radius) {
      patch.place = proof_only(Place { scan, x, y: top + y })
      scan.copy_block(x - radius, top + y - radius, edit patch.pixels[..tile.height + 2 * radius])
      patch.medians = tile.blank()
      search.settle(edit patch, guess)
      proof settled_patch(patch.medians, Place { scan, x, y: top + y }, radius)
      spec before = band
      tile.write(patch.medians, edit band, scan.width, x, y)
      proof scan.one_more_tile(
        band,
        before,
        patch.medians,
        radius,
        top,
        0,
        scan.width,
        x,
        y,
        tile_width(radius),
      )
      guess = patch.medians[tile.height / 2][tile_width(radius) - 1]
    }
  }
}

// The number of lanes that have a whole window to their right.
inline fn tile_width(radius: Radius) -> Size { lanes - 2 * radius }

Patch is Windows {
  spec fn wanted(self) -> List<u8> { @place.medians(@radius) }
  spec fn found(self) -> List<u8> { tile.listed(@medians, tile_width(@radius)) }
  spec fn is_valid(self) -> Bool { @place.is_copied(@pixels, @radius) }
  spec fn can_try(self, _grey: Int) -> Bool { true }

  inline fn size(self) -> Int { tile.height * tile_width(@radius) }

  // Lanes can only be moved quickly by a fixed distance, so each radius has its own machine code.
  fn raise_to(edit self, grey: Level) -> Int {
    match @radius {
      1 => raise<1>(@pixels, grey, edit @medians, @place)
      2 => raise<2>(@pixels, grey, edit @medians, @place)
      3 => raise<3>(@pixels, grey, edit @medians, @place)
      4 => raise<4>(@pixels, grey, edit @medians, @place)
      5 => raise<5>(@pixels, grey, edit @medians, @place)
      6 => raise<6>(@pixels, grey, edit @medians, @place)
      7 => raise<7>(@pixels, grey, edit @medians, @place)
      8 => raise<8>(@pixels, grey, edit @medians, @place)
      9 => raise<9>(@pixels, grey, edit @medians, @place)
      else => raise<10>(@pixels, grey, edit @medians, @place)
    }
  }
}

simd fn raise<radius>(
  pixels: Pixels,
  grey: Level,
  edit medians: Tile,
  place: ProofOnly<Place>,
) -> Int {
  spec wanted = place.medians(radius)
  spec width = tile_width(radius)
  proved require place.is_copied(pixels, radius)
  claim result == search.reaching(wanted, grey, wanted.size)
  claim search.is_raised(tile.listed(medians, width), tile.listed(old medians, width), wanted, grey)

  half = u8(scan.window_area(radius) / 2)
  var columns = [u8(0); lanes], reached = [u8(0); lanes]
  for y in 0..2 * radius {
    spec before = columns
    tile.count_in(edit columns, pixels[y], grey)
    proof row_enters(place, pixels, columns, before, radius, grey, 0, y)
  }

  for y in 0..tile.height {
    // The columns hold all of row y's window but its last row, which enters below.
    invariant place.has_counted(columns, radius, grey, y, y + 2 * radius)
    invariant place.has_raised(medians, old medians, radius, grey, y)
    invariant place.has_reached(reached, radius, grey, y)

    spec (before, lower, fewer) = (columns, medians, reached)
    tile.count_in(edit columns, pixels[y + 2 * radius], grey)
    proof row_enters(place, pixels, columns, before, radius, grey, y, y + 2 * radius)
    windows = add_up<radius>(columns)
    prove every k in 0..width { (windows[k] > half) == (place.median(radius, k, y) >= grey) } by {
      window_decides(place, columns, windows, radius, grey, k, y)
    }

    for k in 0..lanes {
      invariant every lane in 0..lanes {
        medians[y][lane]
          == if lane < k and windows[lane] > half {
            max(lower[y][lane], grey)
          } else {
            lower[y][lane]
          }
      }

      medians[y][k] = if windows[k] > half { max(medians[y][k], grey) } else { medians[y][k] }
    }

    tile.count_in(edit reached, windows, half + 1)
    spec full = columns
    tile.count_out(edit columns, pixels[y], grey)
    proof row_leaves(place, pixels, columns, full, radius, grey, y, y + 2 * radius + 1)
  }

  proof lanes_add_up(place, reached, radius, grey, width)
  tile.sum(reached, tile_width(radius))
}

// Adds up each run of 2 * radius + 1 columns, from runs whose lengths are powers of two.
inline fn add_up<radius>(columns: Row) -> Row {
  claim are_runs(result, columns, 2 * radius + 1)

  proof single_runs(columns)
  two = join(columns, 1, columns)
  four = join(two, 2, two)
  eight = join(four, 4, four)
  sixteen = join(eight, 8, eight)

  var run = columns
  if radius & 1 != 0 { run = join(two, 2, run) }
  if radius & 2 != 0 { run = join(four, 4, run) }
  if radius & 4 != 0 { run = join(eight, 8, run) }
  if radius & 8 != 0 { run = join(sixteen, 16, run) }
  run
}

// Adds each run in `first` to the run in `second` that starts where it ends. A sum stops at 255,
// which is more than half of any of these windows, and that's all that is asked of it.
inline fn join(first: Row, first_length: Size, second: Row) -> Row {
  claim is_joined(result, first, first_length, second)

  var next = [u8(0); lanes], sum = [u8(0); lanes]
  for k in 0..lanes { next[k] = second[(k + first_length) % lanes] }
  for k in 0..lanes { sum[k] = first[k].saturating_add(next[k]) }
  sum
}
