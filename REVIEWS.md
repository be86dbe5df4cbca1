# Reviews

## 2027-01-08, at 4e368e5

Two bugs, in both of which a scan takes minutes where seconds would do. Both need a table of very
many pages. I saw no panic, and no wrong answer from a database whose files were left alone.

### Bugs

Times are of `run`, on four cores. Both start from this table, which has 200,000 pages:

    bench/queue.sh 10000000 > queue.csv
    sharescan db create id:int client:text preparer:text status:text fee:money due:date \
      --index id --page-rows 50
    sharescan db load queue.csv

**1. An index makes 500 totals 80 times slower.** Each is of its own range of ids.

    for k in $(seq 0 20000 9980000); do
      sharescan db submit "total count, sum(fee) where id > $k and id <= $((k + 20000))"
    done
    sharescan db run

- Right: a few seconds, since "sharing and indexes only save work" (NOTES.md, rule 4). Without the
  index, the same run takes 1.9 s. With it, asking the 500 one after another takes 5.6 s.
- Seen: **152 s**, for the same 200,000 page reads and the same answers. 1,000 ranges with
  `--page-rows 100` take 72 s, against 2.4 s without indexes. At the default page size the 500 take
  2.4 s. README.md warns of 14 s with a waiting limit of 0, but these have the default limit.

**2. Limits make lists 40 times slower.** No row matches these.

    for k in $(seq 1000 2999); do sharescan db submit "list id where fee > $k limit 20"; done
    sharescan db run

- Right: a few seconds. A limit is there to save work, and the same lists without one take 3.1 s.
- Seen, on the table without its index: **129 s**, for the same 200,000 page reads and the same
  answers. At the default page size it's 3.8 s against 1.8 s.
- Lists that get their rows are slow too. `list * where id > $k limit 20`, for the 500 values of k
  in bug 1, takes 138 s without the index. With it, they take 115 s and store 383 MB for 0.5 MB of
  answers. With `and id <= $((k + 20))` in place of the limit, the same answers take 1.9 s without
  the index, and 0.3 s and 0.5 MB with it.

### For the owner to decide

I tried each of these. Most are in README.md or NOTES.md, but each could hurt someone.

- **Should there be a way to repair a table?** After one changed byte in a page, `list *` fails and
  the page's rows can't be deleted. With one byte cut from pages/-1, every change fails.
- **Should `load` refuse an empty input, or a last line with no line break?** If the first half of
  `old ask 'list *' | new load -` fails, the second says `loaded 0 rows` and the pipe exits with 0.
  That's README.md's way to get space back. A file cut inside its last text cell loads as it is.
- **Should `delete` erase?** `grep` still found a deleted row's Social Security number in pages/.
- **Should a repeated load be refused?** A load that couldn't print its message exited with 3, but
  had added its rows. Loading the same file again adds them again.
- **Should bad copies be noticed?** With the catalog from before an update put back, `ask` gave the
  old value with no warning. And after `cp -al db copy`, which makes hard links, an update of db and
  then one of the copy left db damaged. No page warns of that one.
- **Should commands give up behind a suspended scan?** Even `ask 'list id limit 0'` waits.
- **Would any N rows do for a limit?** This is NOTES.md's open question. A list that took 2,304 pages
  alone took 4,352 when it joined a scan midway, and was done after 6,656 reads.
- **Should `forget` free shared space?** A one-row answer kept 34 MB of a forgotten `list *`.

### What I tried without finding a bug

- 1,712 random histories against a separate model: loads, updates, deletes, totals, lists with
  limits, partial runs, cancels and forgets. They had up to about 280,000 rows, pages of 1 to
  300,000 rows, extreme numbers and dates, columns named like keywords, and texts with quotes, line
  breaks, zero bytes and byte order marks.
- 1,282 databases with changed, cut or missing files of pages. Each query gave the right answer or
  an error, and the same one of those whether it ran alone or among others.
- Twelve callers at once for 150 s, who killed or interrupted about 1,800 commands. All of about
  6,500 answers were right, and none saw part of an update.
- Malformed CSV, the edges of each kind of value and of `limit N`, the deepest condition, a database
  piped into itself or kept inside another, and symbolic links. One from inside the folder to
  outside it is refused.
- On ten million rows: 1,000 queries with a revision each, 5,000 comparisons in one query, a long
  text set in millions of rows, and deleting every row.

### What's called proved

In a scratch copy, `stet prove` still passed with three slips planted together: a list forgets its
count and its damaged page after each batch, `submit` gives every query the first one's pages and
row limit, and the scheduler hands a batch no reads. I didn't run the tests on them. README.md now
says that those jobs are only tested.

## 2027-01-08, at 1fcec40

A second look at the same code, in other places. Four more bugs: one loses data, and three are about
speed at the default page size. I saw no panic.

### Bugs

Times are on four cores. queue.csv is as above, and COLUMNS stands for the six columns there.

**1. A command that's running when its folder is replaced ruins the new database.** This is
README.md's way to get space back, with the new database then moved into place during a load.

    sharescan db create id:int
    printf 'id\n1\n2\n3\n' | sharescan db load -
    sharescan db delete 'where id = 3'
    sharescan new create id:int
    sharescan db ask 'list *' | sharescan new load -
    { printf 'id\n4\n'; sleep 2; } | sharescan db load - &
    sleep 1; mv db old; mv new db; wait
    sharescan db ask 'list *'

- Right: the load fails, or its row is in one of the two, and db still has rows 1 and 2. The load
  never began on that database. NOTES.md warns only of copying a database that's in use.
- Seen: `loaded 1 row` and exit 0, but **row 4 is in neither, and db can't be read any more**:
  `db/pages/-1: no such file or folder`. A move 0.3 s into an update of 2.9 million rows did the
  same.
- If db is instead removed, created and loaded again during the slow load, that load fails, and the
  new database loses its file pages/0, whose rows it had reported as loaded.
- An `ask` can print **another query's answer, with exit 0**. Give db and new the ids 1 to 3, and
  run `new ask 'total count'`. With `flock db/locks/scan sleep 2 &` standing in for someone's scan,
  start `db ask 'total count where id = 1'`, and make the same moves. It printed 3, and not 1.

**2. Many asks at once take far longer than the same asks in turn.**

    sharescan db create COLUMNS --index id
    sharescan db load queue.csv
    for k in $(seq 1000); do sharescan db ask "total count, sum(fee) where fee > $k" > $k.csv & done
    wait

- Right: seconds, since this is the job that SPEC.md describes, and sharing only saves work (rule
  4). A `submit` for each, one `run` and an `answer` for each take 7 s in all. Asking one after
  another, with nothing shared, takes 54 s.
- Seen: **764 s**, and nobody had an answer until the last two seconds. The answers were right, and
  took 20,812 page reads. Another try took over 480 s. 500 at once take 45 to 52 s, against 4 s and
  29 s. 300 take 6 s, and 100 take 1 s.

**3. After many small loads, a change that has to scan takes minutes.** `load` is the only way to
add a row, so this is a queue whose returns were added as they came. It takes 20 minutes to build.

    sharescan db create COLUMNS --index id --index client --index status
    sed -n 2,40001p queue.csv | while read -r row; do
      printf '%s\n' id,client,preparer,status,fee,due "$row" | sharescan db load -
    done
    sharescan db update 'preparer = ana where fee > 998'

- Right: about a second. `ask` finds the same 83 rows in 0.25 s, and no indexed column changes. If
  the 40,000 rows came in one load, the update takes 0.01 s.
- Seen: **186 s**. After 20,000 loads it's 38 s, and after 10,000 it's 10 s. A `delete` that matches
  nothing is as slow: 38 s after 20,000.

**4. A few scripts that submit queries nearly stop the scan.** On the table of bug 2:

    seq 1000 1000 10000000 | xargs -P 4 -I{} sharescan db submit 'list * where id = {}' > ids &
    sleep 1; sharescan db ask 'total count, sum(fee)'

- Right: a second or so. The `ask` takes 0.2 s with `-P 1`, and SPEC.md has arriving queries join a
  scan while those that have waited longest are protected.
- Seen: **45 s and 64 s** in two tries, ending only about when the submits did. It's the same if the
  new queries need no page: beside eight loops of `submit 'list id limit 0'`, it took 59 of their
  60 s.

### For the owner to decide

- **Should a total store about a hundred times its answer?** On ten million rows with 5,000 clients,
  500 totals `by client` left 6.4 GB in findings/ until `forget`, for 69 MB of answers. With 1,000
  clients it's 220 MB. README.md says that they hold ten to fifteen times their answers in memory.
- **Should a column's name on the right of a comparison be refused?** It's taken as a text, so
  `where client != preparer` matches every row whose client isn't the word `preparer`, even in a
  `delete`.
- **Should a copy that lacks the empty folders work?** Git and some backups leave them out. Without
  locks/, `ask` and `load` exit with 3.
- **Should `ask` forget its query?** With 100,000 kept, a total takes 1.35 s in place of 0.15 s.
- **Should long texts limit the memory that a scan takes?** With a note of 10 KB in each of 150,000
  rows, `list * limit 5` took 1.4 GB, and an update 1.9 GB.

### What I tried without finding a bug

- 350 random histories that began on real builds of earlier versions (33c6126, 34035bb, 4df5fb7 and
  7fb6bff) and ended on this one, with unfinished scans, against a separate model.
- 549 random schedules of 73,007 reads in all. `--trace`, `status` and the report's counts of reads
  agreed with a separate model of the rules.
- 2,352 databases with a damaged, swapped or missing index, file of findings, catalog or record,
  which were then queried and changed. Each command gave the right answer or an error.
- 5,072 CSV files with odd line ends, marks and quotes, each at two page sizes and with an index.
- An answer from a scan that wrote 155 files, one that was forgotten while it was printed, and
  30,000 lookups in one scan.
- Pipes that stall for 130 s, closed standard streams, 90 signals to `answer | load -`, a limit on
  the size of files, and the largest value of each option.
