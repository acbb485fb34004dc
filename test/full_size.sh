#!/bin/sh
# Builds tests/full_size.stet, so that it checks optimized code. A script that's run directly isn't
# optimized. The second build covers the vector code for processors without AVX-512.
set -e

stet build tests/full_size.stet -o tmp/full_size
tmp/full_size
STET_CORES=1 tmp/full_size

stet build tests/full_size.stet --no-avx512 -o tmp/full_size_avx2
tmp/full_size_avx2
