#!/bin/sh
# Runs the built program, $PROGRAM, on very large loads and on the ends of each number's range.
set -eu

. "$(dirname "$0")/helpers.sh"

# A million cartons: in a cube, in one layer, and in 100,000 layers.
expect_at_least 1000000 --carton 10x10x10 --crush 1000
expect_at_least 1000000 --carton 1.1x1x1000 --crush 1000
expect_at_least 1000000 --carton 400x300x0.01 --crush 1000000

# The same in one long row across the deck, and in thin cartons that stand side by side.
expect_at_least 1000000 --carton 1x0.1x1000 --crush 1000 --pallet 1x100000
expect_at_least 1000000 --carton 1000x0.01x200 --crush 1000

# Sheets whose upper layers hold more than the deck does, so the full height would crush them.
expect_at_least 72000 --carton 300x300x0.05 --crush 36000 --pallet 500x300 --overhang 200 \
  --support 50

# Close to the largest layer that's searched. Its best plain grid holds 891,684.
expect_at_least 891685 --carton 9.7x7.1x20 --crush 50.5 --overhang 10

expect_at_least 4 --carton 100000x100000x100000 --pallet 100000x100000 --max-height 100000 \
  --overhang 100000 --support 0 --crush 10000000 --max-weight 10000000
expect_at_least 1000 --carton 0.001x0.001x0.001 --pallet 100000x100000 --max-height 100000 \
  --weight 10000 --crush 10000000 --max-weight 10000000

# Nearly a million cartons with every way allowed, in thin cartons that could cross by the thousand.
# The best plain grid holds 872,720.
expect_at_least 872721 --carton 1000x0.011x200 --max-height 1790 --crush 100000 \
  --side-crush 100000 --end-crush 100000
expect_at_least 900000 --carton 400x300x0.02 --crush 1000000 --side-crush 1000 --end-crush 1000

# Centering about a million cartons: in one layer, in 100,000 layers, and where a limit stops the
# slide short of the middle.
expect_at_least 1000000 --carton 1.1x1x1000 --crush 1000 --center
expect_at_least 999995 --carton 400x300x0.01 --crush 1000000 --max-weight 999995 --center
expect_at_least 891685 --carton 9.7x7.1x20 --crush 50.5 --overhang 10 --center

# The longest sides, with a slide to match.
expect_at_least 3 --carton 100000x100000x50000 --pallet 100000x100000 --max-height 100000 \
  --overhang 100000 --support 0 --crush 10000000 --max-weight 3 --center
