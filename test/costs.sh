#!/bin/sh
# Checks the rules about cost on thousands of drawn windows and divisions, and on the plans for
# millions of windows. That takes an optimized build.
set -e
stet build bench/costs.stet -o tmp/costs
tmp/costs
stet build bench/search.stet -o tmp/search
tmp/search
stet build bench/division_costs.stet -o tmp/division_costs
tmp/division_costs
