# sharescan

A storage engine in which many queries share one scan. It keeps a table in a folder, as pages of
rows. A new query joins the scan that's under way, and collects the pages that it missed later. Each
page is read once for all the queries that are waiting for it, and a comparison that they have in
common is evaluated once. The next page is the one that most queries want, unless a query has
reached its waiting limit. Narrow searches go to an index. A scan that's killed resumes from its
last saved batch. Rows can be updated and deleted meanwhile, and each query sees the table as it was
when the query was submitted.

## Try it

    stet build -o tmp/sharescan && cd tmp
    ../demo/work-queue.sh 800 > queue.csv
    ./sharescan db create id:int client:text preparer:text status:text fee:money due:date \
      --index id --page-rows 100
    ./sharescan db load queue.csv

Start one query, stop after three of the eight pages, and let two more arrive:

    ./sharescan db submit 'total count, sum(fee) by preparer where status = open'
    ./sharescan db run --reads 3
    ./sharescan db submit 'list id, client, fee where status = open and fee > 985'
    ./sharescan db submit 'list * where id = 42' --wait-limit 2
    ./sharescan db run --trace

Query 2 joins at page 3. The index says that query 3 needs only page 0, which it gets at its limit:

```text
page 3 for 1, 2
page 4 for 1, 2
page 0 for 2, 3 (query 3 was overdue)
page 5 for 1, 2
page 6 for 1, 2
page 7 for 1, 2
page 1 for 2
page 2 for 2
```

Then see an answer, every query's state, and the reads that were saved:

    ./sharescan db answer 2
    ./sharescan db status
    ./sharescan db report

Day to day, staff only need `ask`, which submits a query and prints its answer. There's no server.
Those who ask at the same time share one scan, which one of their processes runs.

    ./sharescan db ask "total count, min(due) where preparer = ana or client contains '77'"

`cancel ID` stops a query. Answers are kept until `forget ID...` deletes them. `--help` lists every
command. The exit code is 1 for a refused request, 2 for a wrong command line, and 3 for a file
that's damaged or can't be read or written.

## Queries

```text
list * [where CONDITION] [limit N]
list COLUMN, ... [where CONDITION] [limit N]
total FIGURE, ... [by COLUMN] [where CONDITION]
```

A figure is `count`, `sum(COLUMN)`, `min(COLUMN)` or `max(COLUMN)`. A condition compares a column
with a value by `=`, `!=`, `<`, `<=`, `>`, `>=` or `contains`, and combines those with `not`, `and`,
`or` and parentheses. Put a value in single quotes unless it has only ASCII letters, digits and
`_.+-`, and write a quote inside it twice. Answers are CSV, with rows in the order that they were
loaded and groups sorted.

## Limits

    ./sharescan db ask 'list id, client where status = open limit 20'

A list with a limit has the first N matching rows in the order that they were loaded, or all of them
if fewer match. So it's the same whoever else is scanning. N is from 0 to 9223372036854775807, and
`limit 0` gives the header without reading a page.

The list is done at the end of the batch in which it gets those rows. By itself, it begins at its
first page. If it joins a scan midway, it shares pages until it has N matches, gives up the pages
after those, and then waits like any other query for the earlier ones that it missed. `status` shows
the pages that it went through out of those planned, such as `3/4`, and `report` counts the rest as
saved `by limits`.

## Changes

    ./sharescan db update 'status = filed, fee = 120 where id = 42'
    ./sharescan db delete 'where status = rejected and due < 2027-01-01'

Values and conditions are written as in a query, and the `where` is required. Each prints how many
rows met its condition. Changes and loads take effect one after another, each whole or not at all,
and don't wait for the scan. So if two people claim a return with
`update "preparer = ana where id = 7 and preparer = ''"`, just one is told `updated 1 row`.

A change writes a new version of each page on which a row changed. Queries from before and after it
share all other pages, and each version counts as a page of its own. Of equally popular versions the
scan reads the oldest, and takes the next when it comes round again.

**Old versions stay on the disk,** and so do deleted rows. Each change adds the pages and index
leaves that it rewrote. To get the space back, or to erase deleted data, load the answer to `list *`
into a new database.

## What's proved

These are about calls that return, so they don't rule out a panic. The terms that the claims use are
in src/*_rules.stet, and `stet prove --list-claims` lists the claims. A revision is the table as
it was after some number of changes, and each version of a page counts as a page here.

**Each page once.**

- Every waiting query is in exactly one group of queries with the same pages, revision, limit and
  wait, and no other query is in any. A new query gets just its plan's pages and its own limit.
- At each read, the scheduler gives the page once to every group that still needs that version, and
  to no other. It stops only when no query needs a page, apart from those that it was told can't be
  read. Which pages those are is only tested, and the rules for waiting limits leave them out too.
- A batch crosses off the pages of its own reads and no others, even if it's cut short. A query is
  then done just if it has no page left, unless it needed a damaged one, and only then does it fail.
  A list with a limit may be spared more, as below.
- In the same change to the record, the findings gathered for a query are linked to that query, and
  to no other unless it asks the same thing of the same pages. Fetching the pages, and gathering
  each query's findings from them, are only tested.

**Waiting limits.**

- If any query is at or past its waiting limit, the page is one that the longest waiting of them
  needs, or in a tie the first to arrive. Any other such query that's passed over moves ahead of
  that one, and nobody overtakes it. Otherwise no page is wanted by more queries than the one that's
  chosen. That equally popular pages are read in the scan's direction is only tested.
- After each batch, the record has each query's true wait: the reads since the last one that went to
  it. That the wait carries over a restart, and that the limit is the command line's, are only
  tested.

**The right rows.**

- Of the pages that were read for it, a query's matches are exactly the rows that meet its own
  condition, whichever other queries share them. That covers every operator, `and`, `or` and `not`,
  and every kind of column. The proof starts from the parsed query and the unpacked cells, and ends
  at the set of rows.
- Each time that some pages are served, a comparison that their queries have in common is evaluated
  once. The report's counts of that are only tested.
- A plan keeps every page with a row that meets the condition, under `and`, `or` and `not` and
  across all of an index's runs, as long as the indexes list that row in order. Building an index,
  reading its directories and leaves, and that it rules any page out, are only tested.

**Lists with limits.**

- After a batch, a list gives up a page just if it has counted N rows on earlier pages, or an
  earlier one was damaged. Its counts carry over to the next batch exactly. It ends just if it has
  no page left, and damage is held against it only while it has counted too few rows.
- A query that's done is in no group, so the scheduler gives it no page. `limit 0` is done at once.
- The code that cuts an answer passes on at most a header and N rows, leaves nothing out before
  that, and never cuts a row in two.
- Picking the first matches among some pages, counting them for the right list, and sending the
  answer through the cut are only tested. So that a whole answer is the first N matches is only
  tested too.

**A table that changes.**

- A query waits with the revision of the catalog that it was planned on. No read, and no other
  query's arriving or being canceled, alters that. It's only given versions that span its revision.
- No version spans a change to its page, among the changes that the scan found and put in order.
  Finding those, and fetching the right bytes for a version, are only tested.
- In the pages that it reads, a change chooses exactly the rows that meet its condition. It's
  planned as a query is. Rewriting those rows, and editing the indexes, are only tested.

**Other people's queries.**

- Ids only go up, so queuing never replaces another query's record.
- Queuing, canceling or forgetting a query leaves every other query's record as it was, with the
  pages that it still needs and how long it has waited. A waiting query can always be canceled, and
  then leaves its group. One that has ended can always be forgotten.
- A file of findings is only removed if no query in the record refers to it. That no scan changes
  the record meanwhile is only tested.
- A batch's findings begin a file, or go after the record's last link. That the file's name is
  unused and that this link is the last, so that no answer is written over, is only tested.

**The order of syncs.** These say which calls come first. That this order survives a power cut is
only tested.

- A batch replaces the saved record only after its findings and the new record are synced, and the
  folder too unless it's marked as the scan's first batch.
- A change takes the table's lock before it reads the catalog. It writes from where that says the
  earlier changes end, syncs, and then saves the catalog once. That it holds the lock throughout,
  and that the catalog has the true end, are only tested.
- `submit` syncs the folder between reading the catalog and saving its queries. `cancel` and
  `forget` sync it between reading the record and removing a file.

## What's checked as it runs

- Every stored block and file is checked against its checksum each time that it's read.
- So are the record's rules about ids and groups, and a record that breaks one counts as damaged.
  It's proved that this check accepts every record that the program can save.
- The proofs rely on five checks that only a bug could fail: sorted keys are in order, an unpacked
  column has a cell for each row, the texts to search lie end to end, a batch that's cut short
  chooses the same reads again, and each page that a query needs has a version in its revision.

## What's only tested

- What's named so above, and the parser, loading, the locks, adding up answers and the report.
- Whole answers are compared with a plain model's, which has ints, money, dates, `contains`, and
  long, empty and quoted texts. That's done for each single comparison, and for random conditions
  and limits through random loads, updates, deletes, arrivals, cancels and power cuts. Plans,
  rewritten pages and edited indexes are compared with the rows themselves.
- The fast code for reading CSV, packing, totaling, sorting indexes and printing. Each part is
  compared with a plain version on generated input.
- That databases from earlier versions of this program still open, can be changed, and go on with
  their scans.
- Kills, power cuts and disk failures during commands, and commands that run at the same time, on a
  simulated machine. test/run.sh tries real kills, and staff who ask or update at the same time, on
  a million rows.

## Size

`bench/run.sh PROGRAM FOLDER` times a load of 500 queries on ten million rows (510 MB of CSV, with
two indexes). On four cores with a quiet disk it takes about 1.5 s, and twice that on a busy
machine:

| Part | Time | Peak memory of a process |
|-|-|-|
| Load the rows, into 117 MB of files | 0.2 s | 30 MB |
| Submit 450 queries | 0.01 s | 8 MB |
| Scan, while 50 more are asked | 0.4 s | 29 MB |
| Print 450 answers, a process for each | 0.45 s | 4 MB |
| One total by client, with a million groups | 0.2 s | 31 MB |
| One list of every row | 0.2 to 0.4 s | 19 MB |

A long answer is printed a section at a time. Texts are quickest if they're within 8 bytes of a
prefix that a page's rows share, and CSV that has a quote inside a cell loads several times slower.
On a tiny table, starting the threads costs a command a few milliseconds.

A batch ends early if its findings take too much memory. But each waiting total of keys that repeat
holds some ten to fifteen times the size of its answer, however many are waiting. Choosing a page for
an overdue query can take a look at every page: with 200,000 pages and a limit of 0, one scan took
14 s in place of 0.6 s.

On that table, `list * limit 20` takes under 0.01 s and stores 7 KB. A limit that lets all ten
million rows through doubles the time to list them. Each list with a limit is scheduled by itself,
so 500 of them that went far into the table took 1 to 3 s, against 0.6 s without limits.

`bench/changes.sh PROGRAM FOLDER` times changes to the same table:

| Change | Time | Space that it adds |
|-|-|-|
| One row's fee, found by its id | 2 to 3 ms | 8 KB |
| One row's id and client, which are both indexed | 4 ms | 55 KB |
| Every row's fee and client | 1.5 to 3 s | 40 MB |

Ten thousand updates of a fee make a scan 10% to 50% slower, and a lookup by id stays at 3 to 4 ms.
A change of every row takes 20 to 55 MB of memory. A page is rewritten whole, so longer rows or
larger pages take more space for each change.

Builds use src/main.counts, which `stet build --profile` wrote. Take it again if the busiest code is
rewritten, with long and quoted texts among the input.
