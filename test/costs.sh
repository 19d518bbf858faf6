#!/bin/sh
# Checks the rules about cost on thousands of drawn windows, which takes an optimized build.
set -e
stet build bench/costs.stet -o tmp/costs
tmp/costs
