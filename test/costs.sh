#!/bin/sh
# Checks the rules about cost on thousands of drawn windows, and on the plans for millions. That takes
# an optimized build.
set -e
stet build bench/costs.stet -o tmp/costs
tmp/costs
stet build bench/search.stet -o tmp/search
tmp/search
