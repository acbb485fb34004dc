#!/bin/sh
# Builds large/main.stet, so that it checks optimized code. A script that's run directly isn't
# optimized. The second build covers the vector code for processors without AVX-512.
set -e

stet build large/main.stet -o tmp/full_size
stet build large/main.stet --no-avx512 -o tmp/full_size_avx2

for checks in pixels times; do
  tmp/full_size $checks
  STET_CORES=1 tmp/full_size $checks
  tmp/full_size_avx2 $checks
done

# These would disturb the timings above if they ran beside them, as a script of their own would.
# Each limit is about a tenth over the largest share that's counted today. On the long, thin
# scans, a cost that followed the window's width or its height would stand out most.
sh large/work.sh plate 2000 1600 200 11 32 127 243 244 512 1024 2048 32767
sh large/work.sh plate 40000 32 115 11 127 1024 5000 32767
sh large/work.sh plate 64 20000 160 11 127 1024 5000 32767
sh large/work.sh stripes 40000 32 400 11 127 1024 5000 32767

# A ramp's work does grow with the radius, until the window covers the scan. See README.md.
sh large/work.sh ramp 40000 32 270 11 127 1024
sh large/work.sh ramp 40000 32 2250 32767
