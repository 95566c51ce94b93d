#!/bin/sh
# Runs the largest volume through a very tall column, which should part three liquids cleanly.
set -eu

sed -e 's/"milliliters": 30/"milliliters": 300000/' \
  -e 's/"milliliters": 50/"milliliters": 500000/' \
  -e 's/"milliliters": 40/"milliliters": 200000/' \
  -e 's/"stages": 6/"stages": 200, "leave_percent": 1/' \
  -e 's/"returned_percent": 75/"returned_percent": 99.9/' \
  "$(dirname "$0")/../examples/three-alkanes.json" > large.json

"$PROGRAM" large.json --detail stages --change-at-degrees 50 --change-at-degrees 100 > out

[ "$(grep -c 'A plateau begins' out)" = 3 ]
[ "$(grep -c '^Stage 200, at the top' out)" = "$(grep -c '^Event ' out)" ]
grep -q '^Flask 1 .* 99.9 percent pentane' out
grep -q '^Flask 2 .* 99.[89] percent hexane' out
grep -q '^Flask 3 .* 99.9 percent octane' out
grep -qx 'The pot is left with 10000 milliliters, which is more than 99.9 percent octane.' out
