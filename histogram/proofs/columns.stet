// Why each column's count is the true one, though it wraps on its way.

part of columns

// The place in `from..=to` that's nearest to `at`.
inline spec fn within(at: Int, from: Int, to: Int) -> Int { max(min(at, to), from) }

// A block's spare lanes hold nothing of use, so only these are described.
inline spec fn Rows.used_lanes(self) -> Int { min(lanes, @scan.width - @x) }

// How many of lane k's pixels in rows `from..to` reach the group's level j.
inline spec fn Rows.hits(self, j: Int, k: Int, from: Int, to: Int) -> Int {
  model.down(@scan, @base + 1 + j, @x + k, to) - model.down(@scan, @base + 1 + j, @x + k, from)
}

spec fn Rows.are_flags(self, row: Row, y: Int) -> Bool {
  every k in 0..@used_lanes() {
    flags.is_flagged(row[k], model.pixel(@scan, @x + k, y), @base)
  }
}

spec fn Rows.has_counted(self, digits: flags.Digits<8>, from: Int, to: Int) -> Bool {
  opaque

  every k in 0..@used_lanes() {
    every j in 0..group_size { flags.count_of(digits, k, j) == @hits(j, k, from, to) }
  }
}

proof fn counts_one(
  rows: Rows,
  digits: flags.Digits<8>,
  before: flags.Digits<8>,
  row: Row,
  from: Int,
  y: Int,
) {
  require 0 <= y - from < 255, rows.has_counted(before, from, y), rows.are_flags(row, y)
  require every k in 0..lanes {
    every j in 0..group_size {
      flags.count_of(digits, k, j) == (flags.count_of(before, k, j) + flags.bit(row[k], j)) % 256
    }
  }

  claim rows.has_counted(digits, from, y + 1)

  prove every k in 0..rows.used_lanes() {
    every j in 0..group_size { flags.count_of(digits, k, j) == rows.hits(j, k, from, y + 1) }
  } by {
    model.down_is_bounded(rows.scan, rows.base + 1 + j, rows.x + k, from, y)
  }
}

proof fn flagged_rows_are_hits(rows: Rows, eight: [Row; 8], y: Int, n: Int, k: Int, j: Int) {
  require 0 <= n <= 8, 0 <= k < rows.used_lanes(), 0 <= j < group_size
  require every i in 0..8 { rows.are_flags(eight[i], y + i) }
  decreases n
  claim flags.flagged(eight, n, k, j) == rows.hits(j, k, y, y + n)

  if n > 0 { flagged_rows_are_hits(rows, eight, y, n - 1, k, j) }
}

proof fn counts_eight(
  rows: Rows,
  digits: flags.Digits<8>,
  before: flags.Digits<8>,
  eight: [Row; 8],
  from: Int,
  y: Int,
) {
  require 0 <= y - from <= 255 - 8, rows.has_counted(before, from, y)
  require every i in 0..8 { rows.are_flags(eight[i], y + i) }
  require every k in 0..lanes {
    every j in 0..group_size {
      flags.count_of(digits, k, j)
        == (flags.count_of(before, k, j) + flags.flagged(eight, 8, k, j)) % 256
    }
  }

  claim rows.has_counted(digits, from, y + 8)

  prove every k in 0..rows.used_lanes() {
    every j in 0..group_size { flags.count_of(digits, k, j) == rows.hits(j, k, from, y + 8) }
  } by {
    flagged_rows_are_hits(rows, eight, y, 8, k, j)
    model.down_is_bounded(rows.scan, rows.base + 1 + j, rows.x + k, from, y)
  }
}

inline spec fn signed(sign: Int, n: Int) -> Int {
  if sign > 0 { n } else { -n }
}

// A count is what's left of an exact number once it has wrapped.
inline spec fn is_wrapped(count: Int, exact: Int) -> Bool { count == exact.floor_mod(1 << 16) }

spec fn Rows.has_added(
  self,
  levels: [Counts],
  before: [Counts],
  from: Int,
  to: Int,
  sign: Int,
) -> Bool {
  opaque

  levels.size == group_size and before.size == group_size and every j in 0..group_size {
    every k in 0..@used_lanes() {
      is_wrapped(levels[j][k], before[j][k] + signed(sign, @hits(j, k, from, to)))
    }
  }
}

// The first `done` levels have had copies of row y added.
spec fn Rows.has_copied(
  self,
  levels: [Counts],
  before: [Counts],
  y: Int,
  copies: Int,
  done: Int,
) -> Bool {
  done <= levels.size and done <= before.size and every j in 0..done {
    every k in 0..@used_lanes() {
      is_wrapped(
        levels[j][k],
        before[j][k] + if model.pixel(@scan, @x + k, y) > @base + j { copies } else { 0 },
      )
    }
  }
}

spec fn is_sum(level: Counts, before: Counts, counts: Row, sign: Int) -> Bool {
  every k in 0..lanes { is_wrapped(level[k], before[k] + signed(sign, counts[k])) }
}

proof fn copies_are_rows(
  rows: Rows,
  levels: [Counts],
  before: [Counts],
  y: Int,
  from: Int,
  to: Int,
  sign: Int,
) {
  require levels.size == group_size, before.size == group_size, from <= to
  require every row in from..to { model.nearest(row, rows.scan.height) == y }
  require rows.has_copied(levels, before, y, signed(sign, to - from), group_size)
  claim rows.has_added(levels, before, from, to, sign)

  prove every j in 0..group_size {
    every k in 0..rows.used_lanes() {
      is_wrapped(levels[j][k], before[j][k] + signed(sign, rows.hits(j, k, from, to)))
    }
  } by {
    model.down_repeats(rows.scan, rows.base + 1 + j, rows.x + k, y, from, to)
  }
}

// The levels are the true counts of the block at x, in the row above `top`.
spec fn are_counts(levels: [Counts], scan: Scan, radius: Int, x: Int, base: Int, top: Int) -> Bool {
  opaque

  levels.size == group_size and every j in 0..group_size {
    every k in 0..min(lanes, scan.width - x) {
      levels[j][k] == model.column(scan, radius, base + 1 + j, x + k, top - 1)
    }
  }
}

inline spec fn Group.holds(self, scan: Scan, radius: Int, x: Int, base: Int) -> Bool {
  are_counts(@levels, scan, radius, x, base, @top)
}

proof fn counted_afresh(rows: Rows, radius: Radius, top: Int, levels: [Counts], zeros: [Counts]) {
  require every j in 0..zeros.size {
    every k in 0..lanes { zeros[j][k] == 0 }
  }

  require rows.has_added(levels, zeros, top - radius - 1, top + radius, 1)
  claim are_counts(levels, rows.scan, radius, rows.x, rows.base, top)

  prove every j in 0..group_size {
    every k in 0..rows.used_lanes() {
      levels[j][k] == model.column(rows.scan, radius, rows.base + 1 + j, rows.x + k, top - 1)
    }
  } by {
    model.down_is_bounded(rows.scan, rows.base + 1 + j, rows.x + k, top - radius - 1, top + radius)
  }
}

proof fn caught_up(
  rows: Rows,
  radius: Radius,
  top: Int,
  levels: [Counts],
  entered: [Counts],
  was: Group,
) {
  require was.holds(rows.scan, radius, rows.x, rows.base)
  require rows.has_added(entered, was.levels, was.top + radius, top + radius, 1)
  require rows.has_added(levels, entered, was.top - radius - 1, top - radius - 1, -1)
  claim are_counts(levels, rows.scan, radius, rows.x, rows.base, top)

  prove every j in 0..group_size {
    every k in 0..rows.used_lanes() {
      levels[j][k] == model.column(rows.scan, radius, rows.base + 1 + j, rows.x + k, top - 1)
    }
  } by {
    model.down_is_bounded(rows.scan, rows.base + 1 + j, rows.x + k, top - radius - 1, top + radius)
  }
}

spec fn Group.is_right(self, scan: Scan, radius: Int, top: Int, number: Int, index: Int) -> Bool {
  @top <= top and (@levels.is_empty() or @holds(scan, radius, number * lanes, index * group_size))
}

spec fn are_right(blocks: [Block], scan: Scan, radius: Int, top: Int) -> Bool {
  opaque

  every number in 0..blocks.size {
    every index in 0..group_count {
      blocks[number].groups[index].is_right(scan, radius, top, number, index)
    }
  }
}

spec fn Block.is_loaded(self, scan: Scan, radius: Int, top: Int, number: Int) -> Bool {
  every i in 0..tile.height {
    scan.holds_row(@entering[i], number * lanes, top + radius + i)
      and scan.holds_row(@leaving[i], number * lanes, top - radius - 1 + i)
  }
}

spec fn are_loaded(blocks: [Block], scan: Scan, radius: Int, top: Int) -> Bool {
  opaque

  every number in 0..blocks.size { blocks[number].is_loaded(scan, radius, top, number) }
}

proof fn pairs_add_up(sums: [i32], before: [i32], kept: Counts, n: Int) {
  require sums.size == lanes / 2, before.size == lanes / 2, 0 <= n <= lanes / 2
  require every k in 0..lanes / 2 {
    sums[k] == before[k] +% (i32(kept[2 * k]) + i32(kept[2 * k + 1]))
  }

  decreases n
  claim model.is_congruent(sums[..n].sum(), before[..n].sum() + kept[..2 * n].sum())

  if n > 0 { pairs_add_up(sums, before, kept, n - 1) }
}

proof fn kept_add_up(
  scan: Scan,
  radius: Int,
  grey: Int,
  y: Int,
  kept: Counts,
  x: Int,
  from: Int,
  to: Int,
  n: Int,
) {
  require from <= to, 0 <= n <= lanes
  require every k in 0..lanes {
    kept[k] == if from <= x + k < to { model.column(scan, radius, grey, x + k, y) } else { 0 }
  }

  decreases n
  claim kept[..n].sum()
    == model.span(scan, radius, grey, within(x, from, to), within(x + n, from, to), y)

  if n > 0 { kept_add_up(scan, radius, grey, y, kept, x, from, to, n - 1) }
}

// How much a level of the columns in `from..to` grows between the tiles' row i and the one above.
inline spec fn Columns.change(self, grey: Int, from: Int, to: Int, i: Int) -> Int {
  @span(grey, from, to, @top + i) - @span(grey, from, to, @top + i - 1)
}

// Each lane is within `blocks` of where it started.
spec fn are_near(changes: Tile, blocks: Int) -> Bool {
  every i in 0..tile.height {
    every k in 0..lanes { max_blocks - blocks <= changes[i][k] <= max_blocks + blocks }
  }
}

proof fn changes_add_up(
  scan: Scan,
  radius: Int,
  grey: Int,
  y: Int,
  changes: Row,
  before: Row,
  x: Int,
  from: Int,
  to: Int,
  n: Int,
) {
  spec (left, right) = (within(x, from, to), within(x + n, from, to))

  require from <= to, 0 <= n <= lanes
  require every k in 0..lanes {
    changes[k] - before[k]
      == if from <= x + k < to {
        model.hit(scan, grey, x + k, y + radius) - model.hit(scan, grey, x + k, y - radius - 1)
      } else {
        0
      }
  }

  decreases n

  claim changes[..n].sum() - before[..n].sum()
    == model.span(scan, radius, grey, left, right, y)
      - model.span(scan, radius, grey, left, right, y - 1)

  if n > 0 {
    changes_add_up(scan, radius, grey, y, changes, before, x, from, to, n - 1)
  }
}

// Past each side, the growth is that of the nearest column, several times over.
proof fn edges_grow(columns: Columns, grey: Int, from: Int, to: Int, i: Int) {
  spec width = columns.scan.width

  require from <= to

  claim if from < 0 {
    columns.grown(grey, from, min(to, 0), i) == (min(to, 0) - from) * columns.grown(grey, 0, 1, i)
  }

  claim if to > width {
    columns.grown(grey, max(from, width), to, i)
      == (to - max(from, width)) * columns.grown(grey, width - 1, width, i)
  }

  model.edges_repeat(columns.scan, columns.radius, grey, from, to, columns.top + i)
  model.edges_repeat(columns.scan, columns.radius, grey, from, to, columns.top - 1)
}
