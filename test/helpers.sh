# Shared by largest.sh and widest.sh. It has no #! line, so it isn't run as a test.

# Checks that the load has from the given number of cartons to a million, and that the last one is
# listed. Each job takes seconds, so it's stopped after a minute of processor time. The options
# that are given override those here.
expect_at_least() {
  least=$1
  shift
  (
    ulimit -t 60
    "$PROGRAM" --pallet 1200x1000 --max-height 1800 --weight 1 --max-weight 1000000 "$@" > out
  ) || { echo "$*: failed, or took over a minute"; exit 1; }
  count=$(head -n 1 out | cut -d ' ' -f 1)
  last=$(tail -n 1 out | awk '{ print $1 }')
  if [ "$last" != "$count" ] || [ "$count" -lt "$least" ] || [ "$count" -gt 1000000 ]; then
    echo "$*: expected $least to 1000000 cartons, but got $count and listed $last"
    exit 1
  fi
}
