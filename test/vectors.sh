#!/bin/sh
# Tests run vector code a lane at a time. This runs the checks of large.stet and large_divisions.stet
# on the instructions themselves, in the widest vectors that the processor has, and then without
# AVX-512.
set -e
for name in large large_divisions; do
  stet build test/$name.stet -o tmp/$name-widest
  tmp/$name-widest
  stet build test/$name.stet --no-avx512 -o tmp/$name-narrower
  tmp/$name-narrower
done
