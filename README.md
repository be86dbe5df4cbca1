# sharescan

A storage engine in which many queries share one scan. It keeps a table in a folder, as pages of
rows. A new query joins the scan that's under way, and collects the pages that it missed later. Each
page is read once for all the queries that are waiting for it, and a comparison that they have in
common is evaluated once. The next page is the one that most queries want, unless a query has
reached its waiting limit. Narrow searches go to an index. A scan that's killed resumes from its
last saved batch. Rows can be updated and deleted meanwhile, and each query sees the table as it was
when the query was submitted.

## Try it

    stet build -o tmp/sharescan && cd tmp
    ../demo/work-queue.sh 800 > queue.csv
    ./sharescan db create id:int client:text preparer:text status:text fee:money due:date \
      --index id --page-rows 100
    ./sharescan db load queue.csv

Start one query, stop after three of the eight pages, and let two more arrive:

    ./sharescan db submit 'total count, sum(fee) by preparer where status = open'
    ./sharescan db run --reads 3
    ./sharescan db submit 'list id, client, fee where status = open and fee > 985'
    ./sharescan db submit 'list * where id = 42' --wait-limit 2
    ./sharescan db run --trace

Query 2 joins at page 3. The index says that query 3 needs only page 0, which it gets at its limit:

```text
page 3 for 1, 2
page 4 for 1, 2
page 0 for 2, 3 (query 3 was overdue)
page 5 for 1, 2
page 6 for 1, 2
page 7 for 1, 2
page 1 for 2
page 2 for 2
```

Then see an answer, every query's state, and the reads that were saved:

    ./sharescan db answer 2
    ./sharescan db status
    ./sharescan db report

Day to day, staff only need `ask`, which submits a query and prints its answer. There's no server.
Those who ask at the same time share one scan, which one of their processes runs.

    ./sharescan db ask "total count, min(due) where preparer = ana or client contains '77'"

`cancel ID` stops a query. Answers are kept until `forget ID...` deletes them. `--help` lists every
command. The exit code is 1 for a refused request, 2 for a wrong command line, and 3 for a file
that's damaged or can't be read or written.

## Queries

```text
list * [where CONDITION] [limit N]
list COLUMN, ... [where CONDITION] [limit N]
total FIGURE, ... [by COLUMN] [where CONDITION]
```

A figure is `count`, `sum(COLUMN)`, `min(COLUMN)` or `max(COLUMN)`. A condition compares a column
with a value by `=`, `!=`, `<`, `<=`, `>`, `>=` or `contains`, and combines those with `not`, `and`,
`or` and parentheses. Put a value in single quotes unless it has only ASCII letters, digits and
`_.+-`, and write a quote inside it twice. Answers are CSV, with rows in the order that they were
loaded and groups sorted.

Columns can't be compared with each other, and an update can't copy one to another. So a text value
that's exactly the name of a text column is refused, as in `client != preparer`. Write `'preparer'`
if you mean the word. In a query that an earlier version accepted, it still means the word.

## Limits

    ./sharescan db ask 'list id, client where status = open limit 20'

A list with a limit has the first N matching rows in the order that they were loaded, or all of them
if fewer match. So it's the same whoever else is scanning. N is from 0 to 9223372036854775807, and
`limit 0` gives the header without reading a page.

The list is done at the end of the batch in which it gets those rows. By itself, it begins at its
first page. If it joins a scan midway, it shares pages until it has N matches, gives up the pages
after those, and then waits like any other query for the earlier ones that it missed. `status` shows
the pages that it went through out of those planned, such as `3/4`, and `report` counts the rest as
saved `by limits`.

## Changes

    ./sharescan db update 'status = filed, fee = 120 where id = 42'
    ./sharescan db delete 'where status = rejected and due < 2027-01-01'

Values and conditions are written as in a query, and the `where` is required. Each prints how many
rows met its condition. Changes and loads take effect one after another, each whole or not at all,
and don't wait for the scan. So if two people claim a return with
`update "preparer = ana where id = 7 and preparer = ''"`, just one is told `updated 1 row`.

A change writes a new version of each page on which a row changed. Queries from before and after it
share all other pages, and each version counts as a page of its own. Of equally popular versions the
scan reads the oldest, and takes the next when it comes round again.

**Old versions stay on the disk,** and so do deleted rows. Each change adds the pages and index
leaves that it rewrote. To get the space back, or to erase deleted data, load the answer to `list *`
into a new database, and move that into place. A command that's running at that moment finishes on
the old one, so the new one lacks any change that was made after the `list *`.

## What's proved

The proofs don't rule out a panic, and each is about one step of the work. That the steps add up to
a whole answer, and that a scan goes on to its end and resumes after a kill, are only tested.
`stet prove --list-claims` lists the claims, and their terms are in src/*_rules.stet.

Below, a query's *plan* is the pages that it needs, and its *findings* are what it has got from them
so far. The *record* is the saved state of all queries. Each version of a page counts as a page.

Two gaps apply throughout. It's only tested that `submit` and `ask` queue each query with its own
plan, its own `limit N` and the waiting limit that was typed. It's also only tested that the scan is
right about which pages are damaged or can't be read.

**Each page once.**

- A new query waits for just the pages of the plan that it's queued with. Each waiting query is on
  the scheduler's list exactly once, and no other query is on it.
- Each read goes once to every query that still needs that page, and to no other. The scheduler can
  always choose another read while a query needs a page that can be read.
- A batch crosses off just the pages that it read, even if it's cut short. A query then fails if one
  of its pages was damaged, is done if it has no page left, and otherwise goes on waiting. Lists with
  limits have their own rules, below.
- A query's new findings enter the record in the same change that crosses off their pages. They go
  to no other query, unless it asks the same thing of the same pages. Fetching the pages, gathering
  the findings and keeping those of earlier batches are only tested.

**Waiting limits.** These rules leave out pages that can't be read.

- A query is overdue once it's at its waiting limit. The next page is then one that the longest
  waiting overdue query needs, or in a tie the first to arrive. An overdue query that's passed over
  moves ahead of that one, and nobody overtakes it.
- If no query is overdue, no page is wanted by more queries than the one that's chosen. The order of
  equally popular pages is only tested.
- After each batch, the record has each query's true wait: the reads since the last that went to it.

**The right rows.**

- In the pages that were read for it, a query matches exactly the rows that meet its own condition,
  whoever shares those pages. That covers every operator, `and`, `or` and `not`, and every kind of
  column. Parsing the query, unpacking the cells, and listing or totaling the rows are only tested.
- A comparison that queries have in common is evaluated once each time that they're served pages
  together. The report's counts of that are only tested.
- A plan keeps every page that has a matching row, as long as the indexes are right. Building and
  reading an index, and that it rules any page out, are only tested.

**Lists with limits.**

- After a batch, a list gives up just the pages that come after the Nth row in its count, or after a
  damaged page. It ends when it has no page left, and not before.
- A query that's done is given no page. `limit 0` is done at once.
- The code that cuts an answer passes on at most a header and N rows, leaves nothing out before
  that, and never cuts a row in two.
- That a list's answer is its first N matches is only tested. That takes picking and counting the
  matches, keeping the count from batch to batch, and sending the answer through the cut. It's also
  only tested that a list fails for damage before its last row, and for no other.

**A table that changes.**

- A query is only given pages as they were when it was planned, whatever is read and whichever
  queries arrive or are canceled. That assumes that the scan knows when each page changed. Finding
  that out, and fetching the right bytes for a version, are only tested.
- In the pages that it reads, a change chooses exactly the rows that meet its condition. That it
  reads all of the pages that it needs, rewrites those rows and edits the indexes is only tested.

**Other people's queries.**

- Ids only go up, so a new query never takes another's place.
- Queuing, canceling or forgetting a query leaves every other query as it was in the record, with
  the pages that it still needs and how long it has waited. A waiting query can always be canceled,
  and then gets no more pages. One that has ended can always be forgotten.
- A file of findings is only removed if no query in the record refers to it.
- A batch's findings begin a file, or go after those that the record says were written last. That
  this never writes over an answer is only tested.
- The locks that keep two commands from changing the record at once are only tested.

**The order of syncs.** These say which calls come first. That this order survives a power cut is
only tested. The catalog is the file that says what the table consists of.

- A batch replaces the saved record only after its findings and the new record are synced, and the
  folder too unless it's marked as the scan's first batch.
- A change takes the table's lock before it reads the catalog. It writes from where that says the
  earlier changes end, syncs, and then saves the catalog once. That it holds the lock throughout,
  and that the catalog has the true end, are only tested.
- `submit` syncs the folder between reading the catalog and saving its queries. `cancel` and
  `forget` sync it between reading the record and removing a file.

## What's checked as it runs

- Every stored block and file is checked against its checksum each time that it's read.
- So are the record's rules about ids and groups, and a record that breaks one counts as damaged.
  It's proved that this check accepts every record that the program can save.
- The proofs rely on five checks that only a bug could fail: sorted keys are in order, an unpacked
  column has a cell for each row, the texts to search lie end to end, a batch that's cut short
  chooses the same reads again, and each page that a query needs has a version in its revision.

## What's only tested

- What's named so above, and the parser, loading, the locks, adding up answers and the report.
- Whole answers are compared with a plain model's, which has ints, money, dates, `contains`, and
  long, empty and quoted texts. That's done for each single comparison, and for random conditions
  and limits through random loads, updates, deletes, arrivals, cancels and power cuts. Plans,
  rewritten pages and edited indexes are compared with the rows themselves.
- The fast code for reading CSV, packing, totaling, sorting indexes and printing. Each part is
  compared with a plain version on generated input.
- That databases from earlier versions of this program still open, can be changed, and go on with
  their scans, and that their queries keep their meaning.
- That a command keeps to its own database. Its folder is moved, removed, or emptied and filled
  again, before each file operation of ten commands.
- Kills, power cuts and disk failures during commands, and commands that run at the same time, on a
  simulated machine. test/run.sh tries real kills, and staff who ask or update at the same time, on
  a million rows.
- That the scan keeps moving and others get in, beside up to 24 streams of commands, and that 200
  waiting askers leave the machine to the scan. slow/crowds.sh times real crowds. The gate doesn't
  run that, so run it in an empty folder, with the built program's path in `PROGRAM`.
- That a change after 2,000 one-row loads costs at most ten scans, in test/small_loads.sh.

## Size

`bench/run.sh PROGRAM FOLDER` times a load of 500 queries on ten million rows (510 MB of CSV, with
two indexes). On four cores with a quiet disk it takes about 1.5 s, and twice that on a busy
machine:

| Part | Time | Peak memory of a process |
|-|-|-|
| Load the rows, into 117 MB of files | 0.2 s | 30 MB |
| Submit 450 queries | 0.01 s | 8 MB |
| Scan, while 50 more are asked | 0.4 s | 29 MB |
| Print 450 answers, a process for each | 0.45 s | 4 MB |
| One total by client, with a million groups | 0.2 s | 31 MB |
| One list of every row | 0.2 to 0.4 s | 19 MB |

A long answer is printed a section at a time. Texts are quickest if they're within 8 bytes of a
prefix that a page's rows share, and CSV that has a quote inside a cell loads several times slower.
On a tiny table, starting the threads costs a command a few milliseconds.

A batch ends early if its findings take too much memory. But each waiting total of keys that repeat
holds some ten to fifteen times the size of its answer, however many are waiting. Choosing a page for
an overdue query can take a look at every page: with 200,000 pages and a limit of 0, one scan took
14 s in place of 0.6 s.

On ten million rows, 500 totals that are asked at once take 6 s, and 1,000 take 12 s. That's up to a
third more than a `submit` each, one `run` and an `answer` each. With only one core to spare, it's
about three times as much. Beside four endless streams of `submit`, a total takes 0.5 s in place of
0.1 s, or 2 s if thousands of their queries are waiting to share its scan.

On that table, `list * limit 20` takes under 0.01 s and stores 7 KB. A limit that lets all ten
million rows through doubles the time to list them. Each list with a limit is scheduled by itself,
so 500 of them that went far into the table took 1 to 3 s, against 0.6 s without limits.

`bench/changes.sh PROGRAM FOLDER` times changes to the same table:

| Change | Time | Space that it adds |
|-|-|-|
| One row's fee, found by its id | 2 to 3 ms | 8 KB |
| One row's id and client, which are both indexed | 4 ms | 55 KB |
| Every row's fee and client | 1.5 to 3 s | 40 MB |

Ten thousand updates of a fee make a scan 10% to 50% slower, and a lookup by id stays at 3 to 4 ms.
A change of every row takes 20 to 55 MB of memory. A page is rewritten whole, so longer rows or
larger pages take more space for each change. After 20,000 one-row loads with three indexes, a change
that has to scan takes 0.4 s, or about 2 s if it alters the indexes for every row.

Builds use src/main.counts, which `stet build --profile` wrote. Take it again if the busiest code is
rewritten, with long and quoted texts among the input.
