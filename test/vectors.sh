#!/bin/sh
# Tests run vector code a lane at a time. This runs large.stet's checks on the instructions
# themselves, in the widest vectors that the processor has, and then without AVX-512.
set -e
stet build test/large.stet -o tmp/large-widest
tmp/large-widest
stet build test/large.stet --no-avx512 -o tmp/large-narrower
tmp/large-narrower
