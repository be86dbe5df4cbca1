#!/usr/bin/env bash
# Times updates and deletes, and queries after them: bench/changes.sh PROGRAM FOLDER [ROWS [CHANGES]]
#
# The input is made once and kept in FOLDER.
set -euo pipefail

here=$(cd "$(dirname "$0")" && pwd)
program=$(realpath "$1")
rows=${3:-10000000}
changes=${4:-10000}
mkdir -p "$2"
cd "$2"
[ -f "queue.$rows.csv" ] || "$here/queue.sh" "$rows" > "queue.$rows.csv"
rm -rf db
"$program" db create id:int client:text preparer:text status:text fee:money due:date \
  --index id --index client
"$program" db load "queue.$rows.csv" > /dev/null
sync

timed() {
  TIMEFORMAT="$(printf '%-32s' "$1") %R s"
  time "${@:2}" > /dev/null
}

# Runs a command many times. In its text, N stands for the count so far and ID for some row's id.
repeat() {
  for n in $(seq "$1"); do
    text=${3//N/$n}
    "$program" db "$2" "${text//ID/$((1 + n * n * 48271 % 2147483647 % rows))}"
  done
}

queries() {
  timed "  10 scans" repeat 10 ask 'total count, sum(fee)'
  timed "  100 lookups" repeat 100 ask 'list * where id = ID'
  echo "  $(du -smc db/pages db/indexes | tail -n 1 | cut -f 1) MB"
}

queries
timed "$changes updates of a fee" repeat "$changes" update 'fee = N where id = ID'
queries
timed "$changes updates of two keys" repeat "$changes" update 'id = -N, client = N where id = ID'
queries
timed "update every row" "$program" db update 'fee = 1, client = nobody where not id = 0'
queries
timed "delete every row" "$program" db delete 'where not id = 0'
