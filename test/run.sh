#!/bin/sh
# Tries the built program, $PROGRAM, on a million rows with real processes and real kills, and
# compares its answers with awk's. It runs in an empty folder.
set -eu

"$(dirname "$0")/../demo/work-queue.sh" 1000000 > queue.csv
pages=1954

fail() { echo "$1"; exit 1; }

new_table() {
  rm -rf db
  "$PROGRAM" db create id:int client:text preparer:text status:text fee:money due:date \
    --index id --index client
  [ "$("$PROGRAM" db load queue.csv)" = "loaded 1,000,000 rows" ]
}

# Prints the number on the line of the report that has this label.
reported() { "$PROGRAM" db report | sed -n "s/^ *$1  *\([0-9]*\)$/\1/p"; }

expect_reported() {
  [ "$(reported "$1")" = "$2" ] || fail "expected $1 to be $2, but it's $(reported "$1")"
}

# The query for a number from 1 to 20, and what it should answer.
query() { echo "list id, fee where status = rejected and fee >= $((950 + $1))"; }
awk -F, 'NR == 1 { for (n = 1; n <= 20; n++) print "id,fee" > ("expected." n) }
  $4 == "rejected" { for (n = 1; n <= 20 && $5 >= 950 + n; n++) print $1 "," $5 > ("expected." n) }
' queue.csv

echo "Every row reads back, and narrow searches find theirs in a few reads."
new_table
"$PROGRAM" db ask 'list *' | cmp - queue.csv
"$PROGRAM" db ask 'list * where id >= 262140 and id <= 262149' > found  # This spans two index runs.
awk -F, 'NR == 1 || ($1 >= 262140 && $1 <= 262149)' queue.csv | cmp - found
"$PROGRAM" db ask "list * where client = 'Client 16807'" > found
awk -F, 'NR == 1 || $2 == "Client 16807"' queue.csv | cmp - found
[ $(($(reported "page reads") + $(reported "index reads"))) -le $((pages + 18)) ]

echo "A total with very many groups is added up in sections."
"$PROGRAM" db ask 'total count, sum(id), min(status) by client' | tail -n +2 > found
awk -F, 'NR > 1 { count[$2]++; sum[$2] += $1; if (!($2 in least) || $4 < least[$2]) least[$2] = $4 }
  END { for (client in count) print client "," count[client] "," sum[client] "," least[client] }
' queue.csv | LC_ALL=C sort -t, -k1,1 | cmp - found

echo "A pipe loads the same rows, and a late mistake is reported on its own line."
[ "$(cat queue.csv | "$PROGRAM" db load -)" = "loaded 1,000,000 rows" ]
"$PROGRAM" db ask 'list *' | tail -n 1000000 > found
tail -n +2 queue.csv | cmp - found
sed '900000s/,2027-/,2027-x/' queue.csv | "$PROGRAM" db load - 2> found && fail "it was loaded"
[ "$(cat found)" = "sharescan: line 900000: due has to be a date such as 2027-04-15" ]

echo "A scan that's killed again and again gives each query each page once."
new_table
for n in $(seq 20); do "$PROGRAM" db submit "$(query "$n")" > /dev/null; done
for _ in $(seq 15); do
  "$PROGRAM" db run --batch 2 --reads 100 > /dev/null &
  sleep 0.01
  kill -9 $! 2> /dev/null || true
  wait $! 2> /dev/null || true
done
"$PROGRAM" db run
for n in $(seq 20); do "$PROGRAM" db answer "$n" | cmp - "expected.$n"; done
expect_reported "page reads" $pages
expect_reported "reads saved" $((19 * pages))

echo "Staff who ask at the same time get their own answers."
askers=
for n in $(seq 20); do
  "$PROGRAM" db ask "$(query "$n")" > "answer.$n" &
  askers="$askers $!"
done
for asker in $askers; do wait "$asker"; done
for n in $(seq 20); do cmp "answer.$n" "expected.$n"; done
expect_reported "reads if each query scanned alone" $((40 * pages))

echo "A thousand queries take one pass, and forgetting them frees their space."
seq 1000 | sed 's/.*/total count, sum(fee) by preparer where fee > &/' | tr '\n' '\0' > queries
reads_before=$(reported "page reads")
xargs -0 "$PROGRAM" db submit < queries > /dev/null
"$PROGRAM" db run
expect_reported "page reads" $((reads_before + pages))
expect_reported "queries answered" 1040
"$PROGRAM" db forget $(seq 1040)
[ -z "$(ls db/findings)" ] || fail "findings were left behind"

echo "A thousand totals of 270 groups each keep their findings small."
"$(dirname "$0")/../bench/queue.sh" 100000 > dated.csv
"$PROGRAM" dated create id:int client:text preparer:text status:text fee:money due:date
"$PROGRAM" dated load dated.csv > /dev/null
seq 1000 | sed 's/.*/total count, sum(fee) by due where id != &/' | tr '\n' '\0' > queries
xargs -0 "$PROGRAM" dated submit < queries > /dev/null
"$PROGRAM" dated run
found_bytes=$(cat dated/findings/* | wc -c)
answer_bytes=$((1000 * $("$PROGRAM" dated answer 1 | wc -c)))
[ "$found_bytes" -le $answer_bytes ] || fail "$found_bytes bytes hold $answer_bytes of answers"

echo "Lists with limits get their first rows, wherever they join the scan."
new_table
askers=
for n in $(seq 20); do
  "$PROGRAM" db ask "$(query "$n") limit $((n * n * 20))" > "answer.$n" &
  askers="$askers $!"
done
for asker in $askers; do wait "$asker"; done
for n in $(seq 20); do head -n $((n * n * 20 + 1)) "expected.$n" | cmp - "answer.$n"; done

echo "A short list takes one batch and stores little, and a long one ends at its limit."
new_table
"$PROGRAM" db ask 'list * limit 20' > /dev/null
expect_reported "by limits" $((pages - 256))
[ "$(cat db/findings/* | wc -c)" -lt 20000 ] || fail "the findings are too large"
for limit in 20 500000 999999 1000001; do
  "$PROGRAM" db ask "list * limit $limit" > found
  head -n $((limit + 1)) queue.csv | cmp - found
done

echo "Queries keep their answers through changes, and indexes follow across their runs."
new_table
"$PROGRAM" db submit 'list *' > /dev/null
"$PROGRAM" db run --reads 700
[ "$("$PROGRAM" db update 'client = moved where id >= 262140 and id <= 262149')" = "updated 10 rows" ]
[ "$("$PROGRAM" db update 'fee = 1 where id > 0')" = "updated 1,000,000 rows" ]
"$PROGRAM" db delete 'where status = rejected or id > 700000' > /dev/null
awk -F, -v OFS=, 'NR > 1 { $5 = "1.00"; if ($1 >= 262140 && $1 <= 262149) $2 = "moved" }
  NR == 1 || ($4 != "rejected" && $1 <= 700000)' queue.csv > changed.csv
"$PROGRAM" db ask 'list *' | cmp - changed.csv
"$PROGRAM" db run
"$PROGRAM" db answer 1 | cmp - queue.csv
"$PROGRAM" db ask 'list * where client = moved or id = 900000' > found
awk -F, 'NR == 1 || $2 == "moved"' changed.csv | cmp - found
expect_reported "page reads" $((2 * pages + 2))

echo "An update that's killed happens whole or not at all."
for n in 1 2 3 4 5 6; do
  "$PROGRAM" db update "fee = 1$n where id > 0" > /dev/null &
  sleep 0.0$n
  kill -9 $! 2> /dev/null || true
  wait $! 2> /dev/null || true
  [ "$("$PROGRAM" db ask 'total count by fee' | wc -l)" -eq 2 ] || fail "only some fees changed"
done

echo "Of staff who claim a return at once just one gets it, and their own updates all count."
new_table
claimers=
for n in $(seq 20); do
  {
    "$PROGRAM" db update "preparer = new$n where id = 7 and not preparer contains new"
    "$PROGRAM" db update "fee = 0 where id = $n" > /dev/null
  } > "claim.$n" &
  claimers="$claimers $!"
done
for claimer in $claimers; do wait "$claimer"; done
[ "$(cat claim.* | grep -cx 'updated 1 row')" = 1 ] || fail "there wasn't just one winner"
[ "$("$PROGRAM" db ask 'total count where fee = 0' | tail -n 1)" = 20 ] || fail "an update was lost"

echo "An update of one cell takes under 50 KB."
for n in $(seq 100); do "$PROGRAM" db update "fee = 2 where id = $((n * 997))" > /dev/null; done
[ "$(wc -c < db/pages/-1)" -lt 5000000 ] || fail "the file of changes is too large"

# The deepest condition that the parser accepts mustn't overflow the stack anywhere else.
opening=$(printf '(id > 0 and (id < 0 or %.0s' $(seq 127))
closing=$(printf '))%.0s' $(seq 127))
[ "$("$PROGRAM" db ask "total count where $opening id = 5 $closing" | tail -n 1)" = 1 ]
