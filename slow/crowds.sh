#!/usr/bin/env bash
# Times crowds of commands on ten million rows, with the built program, $PROGRAM. It runs in an empty
# folder, and needs four cores to itself.
set -eu

fail() { echo "$1"; exit 1; }

# Prints how many milliseconds a command takes.
time_of() {
  local TIMEFORMAT=%R
  { time "$@" > /dev/null 2>> errors; } 2>&1 | awk '{ print int(1000 * $1) }'
}

"$(dirname "$0")/../bench/queue.sh" 10000000 > queue.csv

new_table() {
  rm -rf db
  "$PROGRAM" db create id:int client:text preparer:text status:text fee:money due:date --index id
  "$PROGRAM" db load queue.csv > /dev/null
}

total='total count, sum(fee)'

by_one_run() {
  for k in $(seq "$1"); do "$PROGRAM" db submit "$total where fee > $k"; done
  "$PROGRAM" db run
  for k in $(seq "$1"); do "$PROGRAM" db answer "$k" > "expected.$k"; done
}

together() {
  for k in $(seq "$1"); do "$PROGRAM" db ask "$total where fee > $k" > "answer.$k" & done
  wait
}

for count in 500 1000; do
  new_table
  least=$(time_of by_one_run $count)
  new_table
  taken=$(time_of together $count)
  echo "$count asks take $taken ms together, and $least ms by submit, run and answer"
  for k in $(seq $count); do cmp "answer.$k" "expected.$k"; done
  [ "$taken" -le $((2 * least)) ] || fail "that's more than twice as long"
done

for streams in 4 64; do
  new_table
  rm -f stop
  end=$((SECONDS + 60))
  for _ in $(seq $streams); do
    while [ ! -e stop ] && [ $SECONDS -lt $end ]; do
      "$PROGRAM" db submit "list * where id = $((300 * RANDOM))"
    done > /dev/null &
  done
  sleep 2
  taken=$(time_of "$PROGRAM" db ask "$total")
  touch stop
  wait
  echo "An ask takes $taken ms beside $streams streams of submits"
  "$PROGRAM" db status | grep -q "done .*$total" || fail "it wasn't answered"
  [ "$taken" -le 4000 ] || fail "that's more than a few seconds"
done
