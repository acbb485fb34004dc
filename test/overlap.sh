#!/bin/sh
# It's the compiler that keeps a mask from being overwritten, by refusing a call that passes it as
# the output or the record. It also has to refuse one buffer as both of those.
set -e

check_call() {
  cat > tmp/overlap.stet <<END
import glassplate { retouch_into }

fn main() {
  var scan: List<u8> = [90, 0, 90], mask: List<u8> = [1, 0, 1], other: List<u8> = [7, 7, 7]
  (width, height, radius, dark, light, margin) = (3, 1, 1, 20, 20, 0)
  _ = retouch_into(scan, width, height, radius, dark, light, margin, edit $1, edit $2, mask)
}
END
  stet check tmp/overlap.stet 2>&1
}

mkdir -p tmp
check_call scan other
check_call mask other | grep edit-overlap
check_call other mask | grep edit-overlap
check_call scan scan | grep edit-overlap
