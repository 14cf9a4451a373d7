#!/bin/sh
# Times loops whose stores often hit their early loads, which needs an optimized build.
set -e
stet build tests/overlaps.stet -o tmp/overlaps
tmp/overlaps
