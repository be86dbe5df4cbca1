#!/bin/sh
# Prints the work queue that bench/run.sh times, as CSV. The argument is how many rows it has.
# It has a million clients, 40 preparers, four statuses and 270 due dates.
set -e

awk -v rows="$1" 'function draw(count) {
  state = state * 48271 % 2147483647
  return state % count
}
BEGIN {
  split("ana ben cho dev eli fay gus hal", names)
  split("open open review filed filed filed rejected", statuses)
  print "id,client,preparer,status,fee,due"
  state = 1
  for (id = 1; id <= rows; id++) {
    printf "%d,Client %d,%s%d,%s,%d.%02d,2027-%02d-%02d\n", id, draw(1000000),
      names[1 + draw(8)], draw(5), statuses[1 + draw(7)], 50 + draw(950), draw(100),
      1 + draw(10), 1 + draw(27)
  }
}'
