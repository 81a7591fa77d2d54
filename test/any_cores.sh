#!/bin/sh
# The plans mustn't depend on the number of cores. The load prints a fingerprint of each.
# A count above the machine's only uses the cores that it has.
set -eu

work=$(mktemp -d)
trap 'rm -rf "$work"' EXIT
stet build bench/load.stet -o "$work/load"

# Each load is a number of pieces and their noise. They fill 1, 9 and 74 tiles.
for load in "700 0.1" "17001 0.6" "150000 0.2"; do
  STET_CORES=1 "$work/load" $load >"$work/wanted"
  grep -q fingerprint "$work/wanted"
  for cores in 2 3 4 16; do
    echo "$load on $cores cores"
    STET_CORES=$cores "$work/load" $load >"$work/found"
    diff "$work/wanted" "$work/found"
  done
done
