#!/bin/sh
# Checks that the time of the built program, $PROGRAM, depends on how many cartons a load has, and
# not on its shape. Each job takes a few seconds, and would take minutes if any part of the program
# grew with the square of its size.
set -eu

slow_jobs=0

# Takes the seconds of processor time that a job may use, and then its options.
expect_within() {
  seconds=$1
  shift
  if ! (ulimit -t "$seconds"; "$PROGRAM" "$@" > /dev/null); then
    echo "$*: failed, or took over $seconds seconds of processor time"
    slow_jobs=$((slow_jobs + 1))
  fi
}

expect_quick() { expect_within 30 --weight 1 --max-weight 300000 --json "$@"; }

# Tens of thousands of layers, which end at the height limit or at the crush limit.
for shape in "300x300x0.05 --pallet 500x300 --support 50" \
  "445x330x0.05 --pallet 1200x800 --support 70" \
  "410x250x0.05 --pallet 800x600 --support 60"; do
  for crush in 1000000 25000 25000.5; do
    expect_quick --carton $shape --overhang 200 --max-height 1800 --crush $crush
  done
done

# Two layers of 150,000, with square and thin cartons on square and narrow decks, each both ways.
for shape in "1x1 400x375" "1x1 2x75000" "1x1 75000x2" \
  "400x0.01 1200x500" "400x0.01 500x1200" "0.01x400 1200x500" "0.01x400 500x1200"; do
  set -- $shape
  expect_quick --carton "$1x100" --pallet "$2" --max-height 200 --crush 1
done

ordinary="--weight 6 --crush 21 --max-height 1900 --max-weight 1300 --overhang 50 --support 60"

# An ordinary job has two seconds, for all four orders of its sides together.
for carton in 490x200x190 470x200x380 270x160x290 299x235x184 510x150x280; do
  for pallet in 1200x800 1000x1200 1219x1016; do
    expect_within 2 --carton $carton --pallet $pallet $ordinary
  done
done

# With every way allowed, it has ten.
for carton in 490x200x190 270x160x290 299x235x184; do
  expect_within 10 --carton $carton --pallet 1219x1016 --side-crush 27 --end-crush 15 $ordinary
done

[ $slow_jobs = 0 ]
