#!/bin/sh
# Limits how much more work a wider window is. `stet eval` counts the work, so the answer
# is the same on any machine, however busy. It doesn't count waiting for memory.
#
#     sh large/work.sh plate|stripes|ramp WIDTH HEIGHT PERCENT RADIUS...
#
# Each radius may take PERCENT of the work that radius 8 takes.
set -e

picture=$1 width=$2 height=$3 percent=$4
shift 4

# On the stripes, the medians keep leaving a level and coming back, so it has to catch up.
# On the ramp, a tile needs few levels, but a wide window counts all of them across the whole scan.
case $picture in
  plate) pixels="sample.plate($width, $height, 7)" ;;
  stripes) pixels="List.filled_by($width * $height, i => u8(20 + i % $width / 200 % 2 * 200))" ;;
  ramp) pixels="List.filled_by($width * $height, i => u8(i % $width * 256 / $width))" ;;
esac

lines() {
  echo "import glassplate/sample"
  for radius in "$@"; do
    echo "median($pixels, $width, $height, $radius).size"
  done
}

lines 8 "$@" | stet eval tests/exact.tests --cost |
  awk -v scan="$picture, $width by $height" -v percent="$percent" -v radii="8 $*" '
    BEGIN { count = split(radii, radius) }
    / => / && $NF !~ /^[0-9]+$/ { print; failed = 1 }
    $1 == "cost:" { work[++found] = $2 }
    END {
      if (failed || found != count) { print scan ": not every radius was counted"; exit 1 }
      for (i = 2; i <= count; i++) {
        share = 100 * work[i] / work[1]
        verdict = share > percent ? ", which is over " percent "%" : ""
        printf "%s: radius %d is %d%% of the work of radius 8%s\n", scan, radius[i], share, verdict
        if (verdict) failed = 1
      }
      exit failed
    }'
