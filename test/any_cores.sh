#!/bin/sh
# The plans mustn't depend on the number of cores. The load prints a fingerprint of each.
# A count above the machine's only uses the cores that it has.
set -eu

work=$(mktemp -d)
trap 'rm -rf "$work"' EXIT
stet build bench/load.stet -o "$work/load"

# Prints a load's plans without their times, and fails if it was refused any.
plans() {
  STET_CORES=$1 "$work/load" $2 >"$work/timed"
  grep -q fingerprint "$work/timed"
  if grep -v fingerprint "$work/timed" >&2; then return 1; fi
  cut -f 2 "$work/timed"
}

# Each load is a number of pieces and their noise. They fill 1, 9 and 74 tiles.
for load in "700 0.1" "17001 0.6" "150000 0.2"; do
  plans 1 "$load" >"$work/wanted"
  for cores in 2 3 4 16; do
    echo "$load on $cores cores"
    plans $cores "$load" >"$work/found"
    diff "$work/wanted" "$work/found"
  done
done
