#!/bin/sh
# Checks the rules about cost on thousands of drawn windows, and on the plans for millions. That takes
# an optimized build.
set -e
stet build costs/windows.stet -o tmp/window_costs
tmp/window_costs
stet build costs/plans.stet -o tmp/planned_costs
tmp/planned_costs
