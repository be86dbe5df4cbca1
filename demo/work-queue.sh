#!/bin/sh
# Prints a made-up work queue as CSV. The argument is how many rows it has.
set -e

awk -v rows="$1" 'BEGIN {
  split("ana ben cho dev eli fay gus", preparers)
  split("open open review filed filed filed rejected", statuses)
  print "id,client,preparer,status,fee,due"
  state = 1
  for (id = 1; id <= rows; id++) {
    state = state * 16807 % 2147483647
    printf "%d,Client %d,%s,%s,%d.%02d,2027-%02d-15\n", id, state % 1000003,
      preparers[1 + int(state / 7) % 7], statuses[1 + state % 7],
      50 + int(state / 49) % 950, state % 100, 1 + int(state / 1000) % 10
  }
}'
