#!/bin/sh
# Tests the output and exit codes of the built program, $PROGRAM. It runs in an empty folder.
set -eu

# Runs a command, saves what it prints in the files out and err, and checks its exit code.
expect_exit() {
  expected_code=$1
  shift
  code=0
  "$@" > out 2> err || code=$?
  if [ "$code" != "$expected_code" ]; then
    echo "$*: expected exit code $expected_code, but got $code: $(cat err)"
    exit 1
  fi
}

expect_text() {
  grep -qF -- "$2" "$1" || { echo "expected '$2' in $1, but got: $(cat "$1")"; exit 1; }
}

euro="--pallet 1200x800 --max-height 1500 --max-weight 1000"

expect_exit 0 "$PROGRAM" $euro --carton 400x200x250 --weight 10 --crush 100
expect_text out '72 cartons in 6 layers'

expect_exit 1 "$PROGRAM" $euro --carton 1300x200x250 --weight 10 --crush 100
expect_text err 'no carton fits'

expect_exit 2 "$PROGRAM" $euro
expect_text err '--carton'

# One carton more than a million is refused. largest.sh has the same job with exactly a million.
expect_exit 2 "$PROGRAM" --carton 10x10x10 --weight 1 --crush 1000 --pallet 1200x1000 \
  --max-height 1800 --max-weight 1000001 --json
expect_text err 1000000
[ ! -s out ] || { echo "a job that was refused printed a load"; exit 1; }

expect_exit 0 "$PROGRAM" --help
expect_text out usage

# Output that can't be written, to a full disk or a closed stream, is never taken for success.
to_full_disk() { "$@" > /dev/full; }
to_closed_stream() { "$@" >&-; }

job="$euro --carton 400x200x250 --weight 10 --crush 100"
for arguments in "$job" "$job --json" "$job --carton 40x20x250 --weight 0.01" --help; do
  for destination in to_full_disk to_closed_stream; do
    expect_exit 3 $destination "$PROGRAM" $arguments
    expect_text err 'the output is incomplete'
  done
done
