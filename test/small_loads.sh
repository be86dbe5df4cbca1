#!/usr/bin/env bash
# Changes a table whose rows were loaded one at a time. It runs in an empty folder. An argument says
# how many rows: 20,000 take about half an hour to load.
#
# It counts the processor's time, which a busy machine or a slow disk hardly alters.
set -eu

fail() { echo "$1"; exit 1; }

"$(dirname "$0")/../bench/queue.sh" "${1:-2000}" > queue.csv
"$PROGRAM" db create id:int client:text preparer:text status:text fee:money due:date \
  --index id --index client --index status --index due
header=$(head -n 1 queue.csv)
tail -n +2 queue.csv | while read -r row; do
  printf '%s\n' "$header" "$row" | "$PROGRAM" db load - > /dev/null
done

# Prints the milliseconds that a command computes for, as the least of three tries on a copy.
cost_of() {
  local TIMEFORMAT='%U %S'
  for _ in 1 2 3; do
    rm -rf copy
    cp -R db copy
    { time "$PROGRAM" copy "$@" > printed; } 2>&1
  done | awk '{ print int(1000 * ($1 + $2)) }' | sort -n | head -n 1
}

scan_cost=$(cost_of ask 'list *')

# expect_quick SCANS COMMAND CHANGE CONDITION: it may cost as much as that many scans.
expect_quick() {
  local cost count
  cost=$(cost_of "$2" "$3 where $4")
  count=$("$PROGRAM" db ask "total count where $4" | tail -n 1)
  tr -d , < printed | grep -q "^$2d $count row" || fail "$count rows match, but it $(cat printed)"
  echo "$2 $3 where $4: $cost ms, and a scan takes $scan_cost ms"
  [ "$cost" -le $(($1 * scan_cost)) ] || fail "that's more than $1 scans"
}

expect_quick 4 update 'preparer = ana' 'fee > 998'
expect_quick 4 delete '' 'fee > 5000'
expect_quick 4 update 'fee = 1' 'fee > 0'

# These also edit or drop the runs that every load added to the indexes.
expect_quick 10 update 'status = late, client = new' 'fee > 0'
expect_quick 10 delete '' 'fee > 0'
