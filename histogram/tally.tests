fn tally_of(bins: [Bin]) -> Tally<u16> {
  var total = empty<u16>()
  for bin in bins { add(edit total, single[bin]) }
  total
}

test "each lane counts the values in the bins below it" (bins: List<Bin>) {
  total = tally_of(bins)
  for k in 0..bin_count { expect total[k] == bins.count(bin => bin < k) }
}

test "each rank is found in the bin where sorting puts it" (bins: List<Bin>) {
  total = tally_of(bins)
  for rank, bin in bins.sorted() { expect bin_at(total, u16(rank)) == bin }
}

test "an exchange leaves no trace of what left" (
  kept: List<Bin>,
  left: List<Bin>,
  entered: List<Bin>,
) {
  var total = tally_of(kept + left)
  exchange(edit total, tally_of(left), tally_of(entered))
  expect total == tally_of(kept + entered)
}

test "an exchange is exact in a tally that's full" {
  var total = empty<u16>()
  add_copies(edit total, single[0], 0xffff)
  exchange(edit total, single[0], single[1])
  expect total[1] == 0xfffe and total[2] == 0xffff
  expect bin_at(total, 0xfffd) == 0 and bin_at(total, 0xfffe) == 1
}

test "a wide total holds more than its narrow parts could" {
  var part = empty<u16>(), total = empty<u32>()
  add_copies(edit part, single[3], 0xffff)
  add_copies(edit total, part, 0xffff)
  expect total[3] == 0 and total[4] == 0xffff * 0xffff
  expect bin_at(total, 0xffff * 0xffff - 1) == 3
}
