#!/bin/sh
# Times the largest radius and a scan of 12,000 by 9,600, on all cores and on one, and counts the
# work on twenty million pixels and on a ramp. With these, test/full_size.sh would take over a
# minute.
set -e

stet build large/main.stet -o tmp/full_size
tmp/full_size largest
STET_CORES=1 tmp/full_size largest

sh large/work.sh plate 5000 4000 230 1024 2048 32767
sh large/work.sh ramp 2000 1600 260 11 127
sh large/work.sh ramp 2000 1600 1100 512 1024 2048 32767
