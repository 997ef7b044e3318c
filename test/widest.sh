#!/bin/sh
# Checks that the built program, $PROGRAM, stops at a million cartons when the upper layers are far
# wider than the deck. The plain grid holds 400,000, so the job isn't refused.
set -eu

# Without that limit, the first job would go a little over, and the second would fill the memory.
for max_weight in 1001 10000000; do
  (
    ulimit -t 60
    "$PROGRAM" --carton 1000x1x1 --weight 0.001 --crush 1000 --pallet 1x1 --max-height 100000 \
      --max-weight $max_weight --overhang 2000 --support 0 > out
  ) || { echo "--max-weight $max_weight: failed, or took over a minute"; exit 1; }
  count=$(head -n 1 out | cut -d ' ' -f 1)
  last=$(tail -n 1 out | awk '{ print $1 }')
  if [ "$count" != 1000000 ] || [ "$last" != 1000000 ]; then
    echo "--max-weight $max_weight: expected 1000000 cartons, but got $count and listed $last"
    exit 1
  fi
done
