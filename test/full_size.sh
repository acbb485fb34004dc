#!/bin/sh
# Runs the checks in large/. They're built first, since code that's run directly isn't optimized.
# The second build covers the vector code for processors without AVX-512.
#
# The gate runs all of this folder's scripts side by side. So these checks share one script, which
# keeps the rest of them from disturbing the timings.
set -e

stet build large/main.stet -o tmp/full_size
stet build large/main.stet --no-avx512 -o tmp/full_size_avx2

started=
start() {
  "$@" &
  started="$started $!"
}

# A busy machine can't change these answers, so they're all worked out at once.
start tmp/full_size pixels
start env STET_CORES=1 tmp/full_size pixels
start tmp/full_size_avx2 pixels

# Each limit is about a tenth over the largest share that's counted today. On the long, thin
# scans, a cost that followed the window's width or its height would stand out most.
start sh large/work.sh plate 2000 1600 200 11 32 127 243 244 512 1024 2048 32767
start sh large/work.sh plate 40000 32 115 11 127 1024 5000 32767
start sh large/work.sh plate 64 20000 160 11 127 1024 5000 32767
start sh large/work.sh stripes 40000 32 400 11 127 1024 5000 32767

# A ramp's work does grow with the radius, until the window covers the scan. See DESIGN.md.
start sh large/work.sh ramp 40000 32 270 11 127 1024
start sh large/work.sh ramp 40000 32 2250 32767

failures=0
for job in $started; do wait "$job" || failures=$((failures + 1)); done
[ "$failures" -eq 0 ]

# The timings have the machine to themselves.
tmp/full_size times
STET_CORES=1 tmp/full_size times
tmp/full_size_avx2 times
