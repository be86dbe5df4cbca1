# Reviews

## 2027-01-08, at 4e368e5

Two bugs, in both of which a scan takes minutes where seconds would do. Both need a table of very
many pages. I saw no panic, and no wrong answer from a database whose files were left alone.

### Bugs

Times are of `run`, on four cores. Both start from this table, which has 200,000 pages:

    bench/queue.sh 10000000 > queue.csv
    sharescan db create id:int client:text preparer:text status:text fee:money due:date \
      --index id --page-rows 50
    sharescan db load queue.csv

**1. An index makes 500 totals 80 times slower.** Each is of its own range of ids.

    for k in $(seq 0 20000 9980000); do
      sharescan db submit "total count, sum(fee) where id > $k and id <= $((k + 20000))"
    done
    sharescan db run

- Right: a few seconds, since "sharing and indexes only save work" (NOTES.md, rule 4). Without the
  index, the same run takes 1.9 s. With it, asking the 500 one after another takes 5.6 s.
- Seen: **152 s**, for the same 200,000 page reads and the same answers. 1,000 ranges with
  `--page-rows 100` take 72 s, against 2.4 s without indexes. At the default page size the 500 take
  2.4 s. README.md warns of 14 s with a waiting limit of 0, but these have the default limit.

**2. Limits make lists 40 times slower.** No row matches these.

    for k in $(seq 1000 2999); do sharescan db submit "list id where fee > $k limit 20"; done
    sharescan db run

- Right: a few seconds. A limit is there to save work, and the same lists without one take 3.1 s.
- Seen, on the table without its index: **129 s**, for the same 200,000 page reads and the same
  answers. At the default page size it's 3.8 s against 1.8 s.
- Lists that get their rows are slow too. `list * where id > $k limit 20`, for the 500 values of k
  in bug 1, takes 138 s without the index. With it, they take 115 s and store 383 MB for 0.5 MB of
  answers. With `and id <= $((k + 20))` in place of the limit, the same answers take 1.9 s without
  the index, and 0.3 s and 0.5 MB with it.

### For the owner to decide

I tried each of these. Most are in README.md or NOTES.md, but each could hurt someone.

- **Should there be a way to repair a table?** After one changed byte in a page, `list *` fails and
  the page's rows can't be deleted. With one byte cut from pages/-1, every change fails.
- **Should `load` refuse an empty input, or a last line with no line break?** If the first half of
  `old ask 'list *' | new load -` fails, the second says `loaded 0 rows` and the pipe exits with 0.
  That's README.md's way to get space back. A file cut inside its last text cell loads as it is.
- **Should `delete` erase?** `grep` still found a deleted row's Social Security number in pages/.
- **Should a repeated load be refused?** A load that couldn't print its message exited with 3, but
  had added its rows. Loading the same file again adds them again.
- **Should bad copies be noticed?** With the catalog from before an update put back, `ask` gave the
  old value with no warning. And after `cp -al db copy`, which makes hard links, an update of db and
  then one of the copy left db damaged. No page warns of that one.
- **Should commands give up behind a suspended scan?** Even `ask 'list id limit 0'` waits.
- **Would any N rows do for a limit?** This is NOTES.md's open question. A list that took 2,304 pages
  alone took 4,352 when it joined a scan midway, and was done after 6,656 reads.
- **Should `forget` free shared space?** A one-row answer kept 34 MB of a forgotten `list *`.

### What I tried without finding a bug

- 1,712 random histories against a separate model: loads, updates, deletes, totals, lists with
  limits, partial runs, cancels and forgets. They had up to about 280,000 rows, pages of 1 to
  300,000 rows, extreme numbers and dates, columns named like keywords, and texts with quotes, line
  breaks, zero bytes and byte order marks.
- 1,282 databases with changed, cut or missing files of pages. Each query gave the right answer or
  an error, and the same one of those whether it ran alone or among others.
- Twelve callers at once for 150 s, who killed or interrupted about 1,800 commands. All of about
  6,500 answers were right, and none saw part of an update.
- Malformed CSV, the edges of each kind of value and of `limit N`, the deepest condition, a database
  piped into itself or kept inside another, and symbolic links. One from inside the folder to
  outside it is refused.
- On ten million rows: 1,000 queries with a revision each, 5,000 comparisons in one query, a long
  text set in millions of rows, and deleting every row.

### What's called proved

In a scratch copy, `stet prove` still passed with three slips planted together: a list forgets its
count and its damaged page after each batch, `submit` gives every query the first one's pages and
row limit, and the scheduler hands a batch no reads. I didn't run the tests on them. README.md now
says that those jobs are only tested.
