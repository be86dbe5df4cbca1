# sharescan

A storage engine in which many queries share one scan. It keeps a table in a folder, as pages of
rows. A new query joins the scan that's under way, and collects the pages that it missed later. Each
page is read once for all the queries that are waiting for it, and a comparison that they have in
common is evaluated once. The next page is the one that most queries want, unless a query has
reached its waiting limit. Narrow searches go to an index. A scan that's killed resumes from its
last saved batch.

## Try it

    stet build -o tmp/sharescan && cd tmp
    ../demo/work-queue.sh 800 > queue.csv
    ./sharescan db create id:int client:text preparer:text status:text fee:money due:date \
      --index id --page-rows 100
    ./sharescan db load queue.csv

Start one query, stop after three of the eight pages, and let two more arrive:

    ./sharescan db submit 'total count, sum(fee) by preparer where status = open'
    ./sharescan db run --reads 3
    ./sharescan db submit 'list id, client, fee where status = open and fee > 985'
    ./sharescan db submit 'list * where id = 42' --wait-limit 2
    ./sharescan db run --trace

Query 2 joins at page 3. The index says that query 3 needs only page 0, which it gets at its limit:

```text
page 3 for 1, 2
page 4 for 1, 2
page 0 for 2, 3 (query 3 was overdue)
page 5 for 1, 2
page 6 for 1, 2
page 7 for 1, 2
page 1 for 2
page 2 for 2
```

Then see an answer, every query's state, and the reads that were saved:

    ./sharescan db answer 2
    ./sharescan db status
    ./sharescan db report

Day to day, staff only need `ask`, which submits a query and prints its answer. There's no server.
Those who ask at the same time share one scan, which one of their processes runs.

    ./sharescan db ask "total count, min(due) where preparer = ana or client contains '77'"

`cancel ID` stops a query. Answers are kept until `forget ID...` deletes them. `--help` lists every
command. The exit code is 1 for a refused request, 2 for a wrong command line, and 3 for a file
that's damaged or can't be read or written.

## Queries

```text
list * [where CONDITION]
list COLUMN, ... [where CONDITION]
total FIGURE, ... [by COLUMN] [where CONDITION]
```

A figure is `count`, `sum(COLUMN)`, `min(COLUMN)` or `max(COLUMN)`. A condition compares a column
with a value by `=`, `!=`, `<`, `<=`, `>`, `>=` or `contains`, and combines those with `not`, `and`,
`or` and parentheses. Put a value in single quotes unless it has only ASCII letters, digits and
`_.+-`, and write a quote inside it twice. Answers are CSV, with rows in the order that they were
loaded and groups sorted.

## What's proved

- At each read, the scheduler gives the page once to every query that still needs it, and to no
  other. It crosses off that page and nothing else, and stops only when no query needs a page.
- If any query is at or past its waiting limit, the page is one that the longest waiting of them
  needs. Any other such query that's passed over moves ahead of that one, and nobody overtakes it.
  Otherwise no page is wanted by more queries than the one that's chosen.
- Those two rules treat queries with the same pages, limit and wait as one group, which counts for
  each of its queries. That every waiting query is in exactly one group is only tested.
- Given the rows that each shared comparison accepts, a query's `and`, `or` and `not` pick exactly
  the rows that they would if each were tested by itself. Finding a comparison's rows is only
  tested.
- Queuing, finishing, canceling or forgetting a query leaves every other query's record as it was,
  with the pages that it still needs and how long it has waited.
- The test that lets a search skip an index leaf never rules out a range of values that has a match.
  Finding a run's leaves with that test is only tested.

## What's only tested

- The code that joins those parts: saving and resuming progress, adding up answers, building indexes
  and choosing pages from them, the parser and the report. Whole answers are compared with a plain
  model's through random loads, arrivals, cancels and power cuts.
- The fast code for reading CSV, packing, comparing, totaling, sorting indexes and printing. Each
  part is compared with a plain version on generated input.
- That a database from the first version of this program still opens, and goes on with its scan.
- Kills, power cuts and disk failures during commands, and commands that run at the same time, on a
  simulated machine. test/run.sh tries real kills and real concurrent askers on a million rows.
- That a common comparison is evaluated once on a page, and that ties follow the scan's direction.

Every stored block and file is checked against its checksum each time that it's read.

## Size

`bench/run.sh PROGRAM FOLDER` times the load in TICKET.md, on ten million rows (510 MB of CSV, with
two indexes). On four cores with a quiet disk it takes about 1.5 s, and twice that on a busy
machine:

| Part | Time | Peak memory of a process |
|-|-|-|
| Load the rows, into 117 MB of files | 0.2 s | 30 MB |
| Submit 450 queries | 0.01 s | 8 MB |
| Scan, while 50 more are asked | 0.4 s | 29 MB |
| Print 450 answers, a process for each | 0.45 s | 4 MB |
| One total by client, with a million groups | 0.2 s | 31 MB |
| One list of every row | 0.2 to 0.4 s | 19 MB |

A long answer is printed a section at a time. Texts are quickest if they're within 8 bytes of a
prefix that a page's rows share, and CSV that has a quote inside a cell loads several times slower.
On a tiny table, starting the threads costs a command a few milliseconds.

Builds use src/main.counts, which `stet build --profile` wrote. Take it again if the busiest code is
rewritten, with long and quoted texts among the input.
