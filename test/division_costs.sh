#!/bin/sh
# Checks the rules about division's cost on thousands of shapes. That takes an optimized build.
set -e
stet build costs/divisions.stet -o tmp/division_costs
tmp/division_costs
