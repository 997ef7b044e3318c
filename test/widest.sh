#!/bin/sh
# Checks that the built program, $PROGRAM, stops at a million cartons when the upper layers are far
# wider than the deck. The plain grid holds 400,000, so the job isn't refused.
set -eu

. "$(dirname "$0")/helpers.sh"

# Without that limit, the first job would go a little over, and the second would fill the memory.
for max_weight in 1001 10000000; do
  expect_at_least 1000000 --carton 1000x1x1 --weight 0.001 --crush 1000 --pallet 1x1 \
    --max-height 100000 --max-weight $max_weight --overhang 2000 --support 0
done
