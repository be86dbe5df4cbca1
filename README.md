# sharescan

sharescan answers many searches of one large table at the same time. It's for staff, such as a tax
preparer's in filing season, who keep asking overlapping questions about the same work queue.
Searches that run together share one pass over the table, so a crowd of them costs far fewer reads
than each would alone. The table is kept in a folder, and there's no server to run.

## Try it

Build the program, make a table, and load 800 made-up tax returns into it:

    stet build -o tmp/sharescan && cd tmp
    ../demo/work-queue.sh 800 > queue.csv
    ./sharescan db create id:int client:text preparer:text status:text fee:money due:date \
      --index id --page-rows 100
    ./sharescan db load queue.csv

Then ask a question:

    ./sharescan db ask 'total count, sum(fee) by status where due < 2027-04-16'

```text
status,count,sum(fee)
filed,139,69124.01
open,92,47931.52
rejected,44,25590.56
review,37,19520.49
```

Day to day, staff only need `ask`. Those who ask at the same time share one scan, which one of their
processes runs. `--help` lists every command. The exit code is 1 for a refused request, 2 for a
wrong command line, and 3 for a file that's damaged or can't be read or written.

## Watch queries share a scan

The table is stored as pages of rows. A new query joins the scan that's under way, and collects the
pages that it missed later. Each page is read once for all the queries that are waiting for it, and
a comparison that they have in common is evaluated once. The next page is the one that most queries
want, unless a query has reached its waiting limit. Narrow searches go to an index. The scan saves
its progress after each batch of reads, and resumes from there if it's killed.

`ask` does the work of `submit`, `run` and `answer`, so use those to see it happen. Start one query,
stop after three of the eight pages, and let two more arrive:

    ./sharescan db submit 'total count, sum(fee) by preparer where status = open'
    ./sharescan db run --reads 3
    ./sharescan db submit 'list id, client, fee where status = open and fee > 985'
    ./sharescan db submit 'list * where id = 42' --wait-limit 2
    ./sharescan db run --trace

These get the ids 2 to 4. Query 3 joins at page 3. The index says that query 4 needs only page 0,
which it gets once it has waited for two reads:

```text
page 3 for 2, 3
page 4 for 2, 3
page 0 for 3, 4 (query 4 was overdue)
page 5 for 2, 3
page 6 for 2, 3
page 7 for 2, 3
page 1 for 3
page 2 for 3
```

Then see an answer, every query's state, and the reads that were saved:

    ./sharescan db answer 3
    ./sharescan db status
    ./sharescan db report

`cancel ID` stops a query. Answers are kept until `forget ID...` deletes them.

## Writing a query

```text
list * [where CONDITION] [limit N]
list COLUMN, ... [where CONDITION] [limit N]
total FIGURE, ... [by COLUMN] [where CONDITION]
```

A figure is `count`, `sum(COLUMN)`, `min(COLUMN)` or `max(COLUMN)`. A condition compares a column
with a value by `=`, `!=`, `<`, `<=`, `>`, `>=` or `contains`, and combines those with `not`, `and`,
`or` and parentheses. Put a value in single quotes unless it has only ASCII letters, digits and
`_.+-`, and write a quote inside it twice. Answers are CSV, with rows in the order that they were
loaded and groups sorted.

    ./sharescan db ask "total count, min(due) where preparer = ana or client contains '77'"

Columns can't be compared with each other, and an update can't copy one to another. So a text value
that's exactly the name of a text column is refused, as in `client != preparer`. Write `'preparer'`
if you mean the word. In a query that an earlier version accepted, it still means the word.

### Listing only the first rows

    ./sharescan db ask 'list id, client where status = open limit 20'

A list with a limit has the first N matching rows in the order that they were loaded, or all of them
if fewer match. So it's the same whoever else is scanning. N is from 0 to 9223372036854775807, and
`limit 0` gives the header without reading a page.

The list is done at the end of the batch in which it gets those rows. By itself, it begins at its
first page. If it joins a scan midway, it shares pages until it has N matches, gives up the pages
after those, and then waits like any other query for the earlier ones that it missed. `status` shows
the pages that it went through out of those planned, such as `3/4`, and `report` counts the rest as
saved `by limits`.

## Changing rows

    ./sharescan db update 'status = filed, fee = 120 where id = 42'
    ./sharescan db delete 'where status = rejected and due < 2027-01-01'

Values and conditions are written as in a query, and the `where` is required. Each command prints
how many rows met its condition. Changes and loads take effect one after another, each whole or not
at all, and don't wait for the scan. So if two people claim a return with
`update "preparer = ana where id = 7 and preparer = ''"`, just one is told `updated 1 row`.

Each query sees the table as it was when the query was submitted. A change writes a new version of
each page on which a row changed, and of no other. Queries from before and after it share all other
pages, and each version counts as a page of its own. Of equally popular versions the scan reads the
oldest, and takes the next when it comes round again.

## Looking after a database

- **Old versions stay on the disk,** and so do deleted rows. Each change adds the pages and index
  leaves that it rewrote. To get the space back, or to erase deleted data, load the answer to
  `list *` into a new database, and move that into place. A command that's running at that moment
  finishes on the old one, so the new one lacks any change that was made after the `list *`.
- **Check the count of rows after rebuilding through a pipe.** An empty input loads 0 rows and exits
  with 0, so the pipe can succeed though its `list *` failed.
- **A copy needs the empty folders,** which Git and some backups leave out. Don't make a copy of
  hard links, as `cp -al` does, since changing that copy damages the original.
- **A damaged page can't be repaired,** and its rows can't be deleted.
- A database from an earlier version of this program works as it is.

## What's proved

Each proof is about one step of the work, and none rules out a panic. The steps around them are
under [What's only tested](#whats-only-tested), by the same headings. `stet prove --list-claims`
lists the claims, and their terms are in src/*_rules.stet.

Below, a query's *plan* is the pages that it needs, and its *findings* are what it has got from them
so far. The *record* is the saved state of all queries, and the *catalog* is the file that says what
the table consists of. Each version of a page counts as a page.

**Each page once.**

- A new query waits for just the pages of the plan that it's queued with. Each waiting query is on
  the scheduler's list exactly once, and no other query is on it.
- Each read goes once to every query that still needs that page, and to no other. The scheduler can
  always choose another read while a query needs a page that can be read.
- A batch crosses off just the pages that it read, even if it's cut short. A query then fails if the
  batch found one of its pages damaged, is done if it has no page left, and otherwise goes on
  waiting. Lists with limits have their own rules, below.
- A query's new findings enter the record in the same change that crosses off their pages. They go
  to no other query, unless it asks the same thing of the same pages.

**Waiting limits.** These rules leave out pages that can't be read.

- A query is overdue once it's at its waiting limit. The next page is then one that the longest
  waiting overdue query needs, or in a tie the first to arrive. An overdue query that's passed over
  moves ahead of that one, and nobody overtakes it.
- If no query is overdue, no page is wanted by more queries than the one that's chosen.
- After each batch, the record has each query's true wait: the reads since the last that went to it.

**The right rows.**

- In the pages that were read for it, a query matches exactly the rows that meet its own condition,
  whoever shares those pages. That covers every operator, `and`, `or` and `not`, and every kind of
  column.
- A comparison that queries have in common is evaluated once each time that they're served pages
  together.
- A plan keeps every page that has a matching row, as long as the indexes are right.

**Lists with limits.**

- After a batch, a list gives up just the pages that come after the Nth row in its count, or after a
  damaged page. It ends when it has no page left, and not before.
- A query that's done is given no page. `limit 0` is done at once.
- The code that cuts an answer passes on at most a header and N rows, leaves nothing out before
  that, and never cuts a row in two.

**A table that changes.**

- As long as the scan knows when each page changed, a query is only given pages as they were when it
  was planned, whatever is read and whichever queries arrive or are canceled.
- In the pages that it reads, a change chooses exactly the rows that meet its condition.

**Other people's queries.**

- Ids only go up, so a new query never takes another's place.
- Queuing, canceling or forgetting a query leaves every other query as it was in the record, with
  the pages that it still needs and how long it has waited. A waiting query can always be canceled,
  and then gets no more pages. One that has ended can always be forgotten.
- A file of findings is only removed if no query in the record refers to it.
- A batch's findings begin a file, or go after those that the record says were written last.

**The order of syncs.** These rules say which calls come first.

- A batch replaces the saved record only after its findings and the new record are synced, and the
  folder too unless it's marked as the scan's first batch.
- A change takes the table's lock before it reads the catalog. It writes from where that says the
  earlier changes end, syncs, and then saves the catalog once.
- `submit` syncs the folder between reading the catalog and saving its queries. `cancel` and
  `forget` sync it between reading the record and removing a file.

## What's checked as it runs

- Every stored block and file is checked against its checksum each time that it's read.
- The record's rules about ids and groups are checked each time that it's read, and a record that
  breaks one counts as damaged. It's proved that this check accepts every record that the program
  can save.
- The proofs rely on five checks that only a bug could fail: sorted keys are in order, an unpacked
  column has a cell for each row, the texts to search lie end to end, a batch that's cut short
  chooses the same reads again, and each page that a query needs has a version in its revision.

## What's only tested

No proof says that the steps add up to a whole answer, or that a scan goes on to its end and resumes
after a kill. Tests alone check those, and all of the following.

- **Throughout.** `submit` and `ask` queue each query with its own plan, its own `limit N` and the
  waiting limit that was typed. The scan is right about which pages are damaged or can't be read.
  Files are loaded correctly, and the report's counts are right.
- **Each page once.** The scan fetches the pages, gathers the findings, and keeps those of earlier
  batches.
- **Waiting limits.** Of equally popular pages, the scan reads the first that it comes to.
- **The right rows.** The query is parsed, the cells are unpacked, and the rows are listed or
  totaled and added up correctly. An index is built and read correctly, and does rule pages out.
- **Lists with limits.** A list's answer is its first N matches. That takes picking and counting the
  matches, keeping the count from batch to batch, and sending the answer through the cut. A list
  fails for damage before its last row, and for no other.
- **A table that changes.** The scan finds out when each page changed, and fetches the right bytes
  for a version. A change reads all of the pages that it needs, rewrites its rows and edits the
  indexes.
- **Other people's queries.** A batch never writes over an answer. The locks keep two commands from
  changing the record at once, and everyone gets a turn.
- **The order of syncs.** That order survives a power cut. A change holds the table's lock
  throughout, and the catalog has the true end of the earlier changes.

The tests go about it in these ways.

- They compare whole answers with a plain model's, which has ints, money, dates, `contains`, and
  long, empty and quoted texts. That's done for each single comparison, and for random conditions
  and limits through random loads, updates, deletes, arrivals, cancels and power cuts. They compare
  plans, rewritten pages and edited indexes with the rows themselves.
- They compare the fast code for reading CSV, packing, totaling, sorting indexes and printing with a
  plain version of each, on generated input.
- They open databases from earlier versions of this program, change them, finish their scans, and
  check that their queries keep their meaning.
- They move a database's folder, remove it, or empty it and fill it again, before each file
  operation of ten commands.
- On a simulated machine, they try kills, power cuts and disk failures during commands, and commands
  that run at the same time. test/run.sh tries real kills, and staff who ask or update at the same
  time, on a million rows.
- They check that the scan keeps moving and others get in, beside up to 24 streams of commands, and
  that 200 waiting askers leave the machine to the scan. slow/crowds.sh times real crowds.
  `stet test` doesn't run that, so run it in an empty folder, with the program's path in `PROGRAM`.
- test/small_loads.sh checks that a change after 2,000 one-row loads costs at most ten scans.

## Limits

- With very many small pages, hundreds of indexed ranges or of lists with limits can take minutes.
  On 200,000 pages, 500 totals of a range of ids each took 152 s, and 2,000 lists with limits took
  129 s. One scan with a waiting limit of 0 took 14 s there, in place of 0.6 s. The default page
  size is 512 rows, and with that those totals and lists took under 4 s.
- Hundreds of totals with thousands of groups can store gigabytes until they're forgotten. On ten
  million rows, 500 totals of 5,000 groups stored 6.4 GB.
- Long texts can make a scan take gigabytes of memory. With 10 KB in each row, one took 1.4 GB.
- A batch ends early if its findings take too much memory. But each waiting total of keys that
  repeat holds some ten to fifteen times the size of its answer, however many are waiting.
- A page is rewritten whole, so longer rows or larger pages take more space for each change.

## Speed

`bench/run.sh PROGRAM FOLDER` times a load of 500 queries on ten million rows (510 MB of CSV, with
two indexes). On four cores with a quiet disk it takes about 1.5 s, and twice that on a busy
machine:

| Part | Time | Peak memory of a process |
|-|-|-|
| Load the rows, into 117 MB of files | 0.2 s | 30 MB |
| Submit 450 queries | 0.01 s | 8 MB |
| Scan, while 50 more are asked | 0.4 s | 29 MB |
| Print 450 answers, a process for each | 0.45 s | 4 MB |
| One total by client, with a million groups | 0.2 s | 31 MB |
| One list of every row | 0.2 to 0.4 s | 19 MB |

A long answer is printed a section at a time. Texts are quickest if they're within 8 bytes of a
prefix that a page's rows share, and CSV that has a quote inside a cell loads several times slower.
On a tiny table, starting the threads costs a command a few milliseconds.

On ten million rows, 500 totals that are asked at once take 6 s, and 1,000 take 12 s. That's up to a
third more than a `submit` each, one `run` and an `answer` each. With only one core to spare, it's
about three times as much. Beside four endless streams of `submit`, a total takes 0.5 s in place of
0.1 s, or 2 s if thousands of their queries are waiting to share its scan.

On that table, `list * limit 20` takes under 0.01 s and stores 7 KB. A limit that lets all ten
million rows through doubles the time to list them. Each list with a limit is scheduled by itself,
so 500 of them that went far into the table took 1 to 3 s, against 0.6 s without limits.

`bench/changes.sh PROGRAM FOLDER` times changes to the same table:

| Change | Time | Space that it adds |
|-|-|-|
| One row's fee, found by its id | 2 to 3 ms | 8 KB |
| One row's id and client, which are both indexed | 4 ms | 55 KB |
| Every row's fee and client | 1.5 to 3 s | 40 MB |

Ten thousand updates of a fee make a scan 10% to 50% slower, and a lookup by id stays at 3 to 4 ms.
A change of every row takes 20 to 55 MB of memory. After 20,000 one-row loads with three indexes, a
change that has to scan takes 0.4 s, or about 2 s if it alters the indexes for every row.

Builds use src/main.counts, which `stet build --profile` wrote. Take it again if the busiest code is
rewritten, with long and quoted texts among the input.
