// A tally is one level of a histogram: sixteen bins, which fill one or two vector registers.
//
// It holds running totals. Lane k has the number of values in the bins below k, so lane 0 is always
// 0 and the lanes never decrease. Running totals can be added and subtracted just as plain counts
// can, and the bin that holds a given rank is then found by one comparison instead of a search.

import masks

pub const bin_count = 16

pub type Bin = Int where 0 <= it < bin_count
pub type Tally<N: Count> = [N; bin_count]

// An unsigned integer that a tally counts in.
//
// Its arithmetic wraps, because an overflow test on each lane would cost more than the filter does.
// A sum may wrap on its way, as when a column enters a full window before another leaves. The
// result is exact as long as the true total is at most `limit`, so choose the type by that.
pub trait Count: Plain + Ordered {
  const limit: Int

  wrap(n: Int) -> Self
  value(self) -> u32
  plus(self, other: Self) -> Self
  minus(self, other: Self) -> Self
  times(self, other: Self) -> Self
}

pub u8 is Count {
  limit = u8.max_value()

  inline fn wrap(n: Int) -> u8 { u8.wrap(n) }
  inline fn value(self) -> u32 { self }
  inline fn plus(self, other: u8) -> u8 { self +% other }
  inline fn minus(self, other: u8) -> u8 { self -% other }
  inline fn times(self, other: u8) -> u8 { self *% other }
}

pub u16 is Count {
  limit = u16.max_value()

  inline fn wrap(n: Int) -> u16 { u16.wrap(n) }
  inline fn value(self) -> u32 { self }
  inline fn plus(self, other: u16) -> u16 { self +% other }
  inline fn minus(self, other: u16) -> u16 { self -% other }
  inline fn times(self, other: u16) -> u16 { self *% other }
}

pub u32 is Count {
  limit = u32.max_value()

  inline fn wrap(n: Int) -> u32 { u32.wrap(n) }
  inline fn value(self) -> u32 { self }
  inline fn plus(self, other: u32) -> u32 { self +% other }
  inline fn minus(self, other: u32) -> u32 { self -% other }
  inline fn times(self, other: u32) -> u32 { self *% other }
}

// For each bin, the tally of a single value in that bin.
pub const single: [Tally<u8>; bin_count] = singles()

fn singles() -> [Tally<u8>; bin_count] {
  var tallies = [[u8(0); bin_count]; bin_count]
  for bin in 0..bin_count {
    for k in bin + 1..bin_count { tallies[bin][k] = 1 }
  }

  tallies
}

pub inline fn empty<N: Count>() -> Tally<N> { [N.wrap(0); bin_count] }

// In these four, the part may count in a narrower type than the total does.
pub inline fn add<N: Count, M: Count>(edit total: Tally<N>, part: Tally<M>) {
  for k in 0..bin_count { total[k] = total[k].plus(N.wrap(part[k].value())) }
}

pub inline fn subtract<N: Count, M: Count>(edit total: Tally<N>, part: Tally<M>) {
  for k in 0..bin_count { total[k] = total[k].minus(N.wrap(part[k].value())) }
}

pub inline fn add_copies<N: Count, M: Count>(edit total: Tally<N>, part: Tally<M>, copies: N) {
  for k in 0..bin_count {
    total[k] = total[k].plus(N.wrap(part[k].value()).times(copies))
  }
}

pub inline fn exchange<N: Count, M: Count>(
  edit total: Tally<N>,
  leaving: Tally<M>,
  entering: Tally<M>,
) {
  add(edit total, entering)
  subtract(edit total, leaving)
}

// Returns a bit for each bin that starts at or before a rank. The smallest value has rank 0.
pub inline fn bins_reached<N: Count>(tally: Tally<N>, rank: N) -> u16 {
  masks.bitmask_x16(k => tally[k] <= rank)
}

// Returns the bin that holds the value of a rank, which is the last bin that the rank reaches.
pub inline fn bin_at<N: Count>(tally: Tally<N>, rank: N) -> Bin {
  (bins_reached(tally, rank) >> 1).bit_width()
}
