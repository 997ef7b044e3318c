#!/bin/sh
# Checks that the built program, $PROGRAM, doesn't lose cartons when a limit is loosened. A load
# that keeps the tighter limit keeps the looser one too.
set -eu

count_with() {
  "$PROGRAM" $job "$@" > out
  head -n 1 out | cut -d ' ' -f 1
}

failures=0

# Takes the least that the job has to hold, an option, and a tighter and a looser value for it.
expect_no_fewer() {
  tighter=$(count_with "$2" "$3")
  looser=$(count_with "$2" "$4")
  if [ "$tighter" -lt "$1" ] || [ "$looser" -lt "$tighter" ]; then
    echo "$job $2: holds $tighter with $3 and $looser with $4, and should hold at least $1"
    failures=$((failures + 1))
  fi
}

limits="--max-height 1800 --max-weight 1000"
job="--carton 444x286x337 --weight 12 --crush 1000 --side-crush 48 $limits"
expect_no_fewer 48 --pallet 1140x1140 1165x1165
job="--carton 308x156x196 --weight 2 --crush 1000 $limits --overhang 50 --support 80"
expect_no_fewer 268 --pallet 1140x1140 1165x1165
job="--carton 300x250x210 --weight 17 --crush 64.6 --max-height 1500 --max-weight 1500"
expect_no_fewer 76 --pallet 1200x1000 1219x1016
job="--carton 129x238x126 --weight 2 --crush 100 --pallet 1200x1000 $limits --max-weight 2000"
expect_no_fewer 658 --overhang 110 120
job="--carton 145x318x413 --weight 2 --crush 8 --side-crush 1 --pallet 1200x800 $limits --support 60"
expect_no_fewer 113 --overhang 100 140
job="--carton 135x73x319 --weight 1 --crush 100 --pallet 1200x1000 $limits"
expect_no_fewer 669 --overhang 50 75

[ $failures = 0 ]
