#!/usr/bin/env bash
# Times a load of 500 queries: bench/run.sh PROGRAM FOLDER [ROWS]
#
# The input is made once and kept in FOLDER. The answers are left in FOLDER/answers, and their
# checksum is printed, so that two builds can be compared.
set -euo pipefail

here=$(cd "$(dirname "$0")" && pwd)
program=$(realpath "$1")
rows=${3:-10000000}
mkdir -p "$2"
cd "$2"
[ -f "queue.$rows.csv" ] || "$here/queue.sh" "$rows" > "queue.$rows.csv"
mapfile -t queries < <("$here/queries.sh" "$rows")
rm -rf db answers
mkdir answers
sync

load() {
  "$program" db create id:int client:text preparer:text status:text fee:money due:date \
    --index id --index client
  "$program" db load "queue.$rows.csv" > /dev/null
}
submit() { "$program" db submit "${queries[@]:0:450}" > /dev/null; }
scan() {
  "$program" db run &
  for n in $(seq 451 500); do "$program" db ask "${queries[n - 1]}" > "answers/$n" & done
  wait
}
answers() { for n in $(seq 450); do "$program" db answer "$n" > "answers/$n"; done; }
by_client() { "$program" db ask 'total count, sum(fee) by client' > answers/by_client; }
every_row() { "$program" db ask 'list *' > answers/every_row; }

whole() {
  for part in load submit scan answers by_client every_row; do
    TIMEFORMAT="$(printf '%-10s' $part) %R s (%U user, %S system)"
    time $part
  done
  TIMEFORMAT="total      %R s (%U user, %S system)"
}

time whole
du -sh db
cat answers/* | cksum
