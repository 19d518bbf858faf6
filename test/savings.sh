#!/bin/sh
# Counts what windows save, over ten shapes and several hundred sizes, and compares that with
# PERFORMANCE.md's table. If a change is meant to move the counts, put the new table there.
set -e
stet build costs/savings.stet -o tmp/savings
tmp/savings > tmp/savings.md
sed -n '/^| n | /,/^$/p' PERFORMANCE.md | grep . | diff - tmp/savings.md
