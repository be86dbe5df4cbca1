#!/bin/sh
# Prints the 500 queries that bench/run.sh times, one on each line. The argument is how many rows
# the table has.
set -e

awk -v rows="$1" 'function draw(count) {
  state = state * 48271 % 2147483647
  return state % count
}
function preparer() { return "preparer = " names[1 + draw(8)] draw(5) }
function status() { return "status = " statuses[1 + draw(4)] }
function fee() { return "fee > " 100 * (1 + draw(9)) }
function due(operator) { return sprintf("due %s 2027-%02d-15", operator, 1 + draw(10)) }
function week(  month) {
  month = 1 + draw(10)
  return sprintf("due >= 2027-%02d-01 and due <= 2027-%02d-14", month, month)
}
BEGIN {
  split("ana ben cho dev eli fay gus hal", names)
  split("open review filed rejected", statuses)
  state = 7
  for (n = 0; n < 500; n++) {
    kind = draw(10)
    if (kind < 2) print "total count, sum(fee) by preparer where " status() " and " due("<=")
    else if (kind < 3) print "total count, sum(fee), max(fee) by status where " preparer() " and " fee()
    else if (kind < 4) print "total count, sum(fee) by due where " status() " and " fee()
    else if (kind < 7) print "list id, client, fee where " preparer() " and " status() " and " week()
    else if (kind < 8) print "list id, client, status where client contains " 1000 + draw(9000)
    else if (kind < 9) print "list * where id = " 1 + draw(rows)
    else print "list * where client = \047Client " draw(1000000) "\047"
  }
}'
