#!/bin/sh
# Runs the built program, $PROGRAM, on large settings. The referee checks the rules as it goes.
set -eu

# Expects a run that finishes with every one of $1 passengers picked up.
expect_all_picked_up() {
  count=$1
  shift
  "$PROGRAM" --show summary --passengers "$count" "$@" > out
  tr -d , < out | grep -Eq "^  picked up +$count\$" || { echo "$*:"; cat out; exit 1; }
  grep -q 'no rule was broken' out
}

expect_all_picked_up 100000 --crashes 20
expect_all_picked_up 3000 --crashes 1000
expect_all_picked_up 1000 --floors 254 --crashes 20
expect_all_picked_up 5 --floors 254 --tolerate 255 --crashes 30
expect_all_picked_up 6 --loss 99

# With checkpoints, no controller holds 1,000 records or messages, however long the run is.
expect_small_memory() {
  expect_all_picked_up "$@"
  test "$(grep -Ec '^Most (records held|messages kept) +[0-9]{1,3}$' out)" = 2 || { cat out; exit 1; }
}

expect_small_memory 200000 --floors 8 --crashes 4 --checkpoint 50
expect_small_memory 3000 --crashes 1000 --checkpoint 2
expect_small_memory 1000 --floors 254 --crashes 20 --checkpoint 2
expect_small_memory 6 --loss 99 --checkpoint 2

# With short counts, the restart counts come to less than $1 bytes a frame.
expect_short_counts() {
  limit=$1
  shift
  expect_all_picked_up "$@" --short-counts
  frames=$(sed -n 's/^Frames sent *//p' out | tr -d ,)
  bytes=$(sed -n 's/^  restart counts *//p' out | tr -d ,)
  test "$bytes" -lt $((limit * frames)) || { cat out; exit 1; }
}

expect_short_counts 5 200000 --floors 20 --crashes 60 --checkpoint 50
expect_short_counts 3 20000 --floors 254 --crashes 2
expect_all_picked_up 3000 --crashes 1000 --checkpoint 2 --short-counts
expect_all_picked_up 5 --floors 254 --tolerate 255 --crashes 30 --short-counts
expect_all_picked_up 6 --loss 99 --short-counts

# Every choice that's counted as replayed is printed.
"$PROGRAM" --passengers 200 --crashes 100 > out
printed=$(grep -Ec '^ +[0-9]+\. (from|sensed)' out)
tr -d , < out | grep -Eq "^  replayed +$printed\$"

code=0
"$PROGRAM" --tolerate 0 --overlap 1 > out || code=$?
test "$code" = 1

# Every controller of the tallest building fails at once, so the first to pool halts.
code=0
"$PROGRAM" --floors 254 --overlap 256 --crashes 256 --show summary > out || code=$?
test "$code" = 1
grep -Eq '^  most failed at once +256$' out
