#!/bin/sh
# Checks that advice adds at most two seconds, on the runs that give it the most to do.
set -eu

# Liquids that boil alike, so that every drop has the shares that were poured in.
liquid() {
  printf '{"name": "%s", "milliliters": %s, "grams_per_milliliter": 0.876, ' "$1" "$2"
  printf '"grams_per_mole": 78.11, "antoine": {"a": 6.90565, "b": 1211.033, "c": 220.79}}'
}

write_setup() {
  printf '{"stages": 0, "watts": 500, "returned_percent": 0, "leave_percent": 1, ' > setup.json
  printf '"antoine_units": "mmhg_celsius", "liquids": [%s]}' "$1" >> setup.json
}

# Prints the milliseconds of processor time that a run takes, which other scripts can't lengthen.
time_run() {
  ("$PROGRAM" setup.json "$@" > out && times > spent)
  tail -n 1 spent | tr ms '  ' | awk '{ printf "%d", 1000 * (60 * ($1 + $3) + $2 + $4) }'
}

expect_quick_advice() {
  without=$(time_run "$@")
  with=$(time_run "$@" --advise)
  echo "$without ms without advice, and $with ms with it"
  [ $((with - without)) -le 2000 ]
}

# The largest volume has the most spoken totals, and the lowest purity allows the most flasks.
write_setup "$(liquid first 600000), $(liquid second 400000)"
expect_quick_advice --purity 50.1
grep -qx 'The advice recovers 99 percent of all the first, which is 594000 milliliters.' out
expect_quick_advice --purity 50.1 --delay 10m
grep -qx 'The advice recovers 99 percent of all the first, which is 594000 milliliters.' out

# Drops within a picoliter of the purity make for thousands of changes, here among 302 liquids.
liquids="$(liquid first 949.999997), $(liquid second 20.000004)"
for number in $(seq 300); do liquids="$liquids, $(liquid "trace $number" 0.1)"; done
write_setup "$liquids"
expect_quick_advice
[ "$(grep -c '^Advised flask' out)" -gt 5000 ]

# A delayed change lands on the first step of a second, so here each step has to take that long.
sed 's/"watts": 500/"watts": 5/' setup.json > slow.json
mv slow.json setup.json
expect_quick_advice --delay 1s
[ "$(grep -c '^Advised flask .* is due ' out)" -gt 5000 ]
