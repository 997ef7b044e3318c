#!/bin/sh
# Checks that the built program, $PROGRAM, doesn't lose cartons when a limit is loosened. A load
# that keeps the tighter limit keeps the looser one too.
#
# The search doesn't promise that of every job, so the drawn jobs are the same in every run. To
# measure it on others, give a number of jobs and a seed.
set -eu

jobs=${1:-25}
seed=${2:-2}

count_with() {
  "$PROGRAM" $job "$@" > out
  head -n 1 out | cut -d ' ' -f 1
}

failures=0

# Takes the least that the job has to hold, an option, and a tighter and a looser value for it.
expect_no_fewer() {
  tighter=$(count_with "$2" "$3")
  looser=$(count_with "$2" "$4")
  if [ "$tighter" -lt "$1" ] || [ "$looser" -lt "$tighter" ]; then
    echo "$job $2: holds $tighter with $3 and $looser with $4, and should hold at least $1"
    failures=$((failures + 1))
  fi
}

limits="--max-height 1800 --max-weight 1000"
job="--carton 444x286x337 --weight 12 --crush 1000 --side-crush 48 $limits"
expect_no_fewer 48 --pallet 1140x1140 1165x1165
job="--carton 308x156x196 --weight 2 --crush 1000 $limits --overhang 50 --support 80"
expect_no_fewer 268 --pallet 1140x1140 1165x1165
job="--carton 300x250x210 --weight 17 --crush 64.6 --max-height 1500 --max-weight 1500"
expect_no_fewer 76 --pallet 1200x1000 1219x1016
job="--carton 129x238x126 --weight 2 --crush 100 --pallet 1200x1000 $limits --max-weight 2000"
expect_no_fewer 658 --overhang 110 120
job="--carton 145x318x413 --weight 2 --crush 8 --side-crush 1 --pallet 1200x800 $limits --support 60"
expect_no_fewer 113 --overhang 100 140
job="--carton 135x73x319 --weight 1 --crush 100 --pallet 1200x1000 $limits"
expect_no_fewer 669 --overhang 50 75

# Sets `drawn` to a number in a range.
between() {
  seed=$((seed * 48271 % 2147483647))
  drawn=$(($1 + seed / 7 % ($2 - $1 + 1)))
}

# Sets `drawn` to one of its arguments.
one_of() {
  between 1 $#
  eval "drawn=\${$drawn}"
}

draw_job() {
  between 220 520 && length=$drawn
  between 140 360 && width=$drawn
  between 120 420 && job="--carton ${length}x${width}x$drawn --weight 10 --max-weight 10000"
  one_of 1500 1800 2200 && job="$job --max-height $drawn"
  one_of 60 75 75 80 && job="$job --support $drawn"
  between 20 90 && one_of 1000 1000 "$drawn" && job="$job --crush $drawn"
  between 0 90 && one_of "" "--side-crush $drawn" && job="$job $drawn"
}

steps=0
small_losses=0
large_losses=0

# Takes an option and its values, from the tightest.
loosen() {
  option=$1
  before=$(count_with "$option" "$2")
  shift 2
  for value in "$@"; do
    count=$(count_with "$option" "$value")
    steps=$((steps + 1))
    if [ "$count" -eq $((before - 1)) ]; then
      small_losses=$((small_losses + 1))
    elif [ "$count" -lt "$before" ]; then
      large_losses=$((large_losses + 1))
      echo "$job $option $value: holds $count, and held $before a step before"
    fi
    before=$count
  done
}

for _ in $(seq "$jobs"); do
  draw_job
  one_of 0 0 25 50 && job="$job --overhang $drawn"
  loosen --pallet 1100x1100 1120x1120 1140x1140 1165x1165 1190x1190
  draw_job
  one_of 1200x800 1200x1000 1140x1140 && job="$job --pallet $drawn"
  loosen --overhang 50 75 100 120 140
done

echo "Of $steps steps, $small_losses lost one carton, and $large_losses lost more."
[ $failures = 0 ] && [ $large_losses = 0 ]
