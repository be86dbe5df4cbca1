# Notes

## Rules that must always hold

1. My query goes through every page that it needs exactly once, even if the scan is killed.
2. Once my query is past its waiting limit, it's served before popular pages.
3. Someone else's query arriving, finishing or being canceled never changes my answer.
4. I get the answer that a scan of my own would give. Sharing and indexes only save work.
5. What the program has told me it stored is still there after a kill or a power cut, and a command
   that's cut short happens whole or not at all.
6. A damaged file gives me an error, and never a wrong answer.
7. My answer is from the table as it was when I submitted my query: it has every change reported
   before then, none begun after, and never part of one.
8. No change is lost or applied twice, and it touches only the rows and cells that it names.
9. My list with `limit N` has its first N matches in the order of loading, or all if fewer match.
10. No page is read for my query once it's done.
11. My command reads and changes only the database that it began on.
12. A query that was once accepted keeps its meaning.
13. However many others ask or submit, my query keeps moving, and theirs get in.

## Other rules that a user would notice

### Tables and values

- `create` refuses a folder that has another database's queries, or a numbered file in pages/,
  indexes/ or findings/. From then on, those three folders are the database's own. DATABASE may be a
  symbolic link, but no link inside the folder is followed.
- Column names are ASCII letters, digits and `_`, and can't be `not`. Columns and indexes are fixed
  when the table is created.
- A file to load has to name exactly the table's columns, in any order. One bad row refuses the
  whole file. Only a text cell can be empty, and money has to be a whole number of cents. Blank
  lines are skipped, even in a table of one column.
- Each load begins a new page, and a file that's loaded twice has its rows added twice.
- Numbers are kept by value, so the amounts `1e3` and `1.500` come back as `1000.00` and `1.50`.
  The count that a load or a change prints has commas, as in `updated 1,000 rows`.
- Texts are compared and sorted by their bytes, so case matters. They're printed exactly as they
  were stored, so one that starts with `=` isn't escaped.

### Queries

- A condition can nest 256 levels deep, counting the comparison itself. The N of `limit N` is
  written like an int value, but never in quotes.
- If no row matches, a count or a sum is 0 and a minimum or a maximum is empty. Sums are exact.
- A query whose `ask` is interrupted stays queued, and `status` shows its id. One that's done or has
  failed can't be canceled, and a waiting one can't be forgotten. Ids are never used again.
- A search goes to an index if it reads at most one leaf for every four pages that it could rule
  out, so even one with `limit 0` may. A condition under `not` never does. An index forgets a page's
  old values, except those that the first version of this program indexed, and a search for one of
  those still reads the page.
- The report compares with each query scanning the whole table alone, and counts since the database
  was made. Each leaf or directory that's read of an index counts as a cost, even if the search
  then isn't narrow. Pages that an index skipped or a limit spared count once the query is answered.
  Work that was lost or thrown away doesn't count, such as a comparison of a page that its queries
  don't need.

### The order of reads

- A query's wait is the number of page reads in a row that went to others, since it arrived or was
  last served. Its waiting limit is 64 unless it has its own, and 0 makes it always overdue. An
  overdue query gets the most popular of its own pages. Overdue queries take turns, so one can wait
  for its limit, and then for one more read for each other waiting query.
- If only lists with limits want the page that the scan would read next, it goes back to the first
  page that they could all need, and takes the first equally popular page from there on.

### Waiting for a turn

- Commands that wait to change the table or the queries go in order of arrival, and one that's
  suspended as it waits loses its place. A second `run` waits for the first to end.
- `submit`, `ask`, `cancel` and `forget` get their turn between two batches of the scan, and a batch
  is 256 reads unless `run --batch` says otherwise. The scan stands aside for them for up to a
  quarter of a second, and then waits in line itself. It then goes on for as long as it was kept
  out, up to 2 s, however many batches that is, and even if it's an `ask` whose own query has ended.
  After that, a command waits only until the batch that's being read has been saved. Behind a scan
  that's suspended, as by Ctrl-Z, it goes on waiting, and says so after 10 s.
- While hundreds of queries are waiting, an `ask` looks less often whether its own has ended. That
  can add half as long again to its wait, and about 2 s at most among 1,000.

### Interruptions

- "Exactly once" counts effects. Progress is saved once for each batch of reads. A kill throws away
  the batch that's being saved and the one that's being read, and a power cut may also lose the one
  before those. Their pages are read again, but no page goes into an answer twice and no saved page
  is repeated. Pages are also read or compared again if a batch is cut short, by a damaged or
  unreadable page or by findings that take too much memory.
- A load, an update or a delete that exits with 3 may have happened, whole, if only its last sync or
  its message failed.
- A command whose database's folder is moved finishes there. If the folder is removed or emptied,
  it exits with 3, unless it had no more need of it.

### Damage

- Damage stops only those who need the damaged part. A damaged page fails its queries, and a damaged
  index refuses the searches that look in it. A list with a limit doesn't need the pages after its
  last row, so it goes on with any earlier pages that it missed, and fails only if they have too few
  rows. A change needs what a query with its condition would, the parts of each index that it
  alters, and pages/-1, the one file that all changes are added to, which mustn't be missing or cut
  short.
- A page that can't be read at all is passed over, and the queries that need it stay waiting for a
  later scan. `run` reports the error once nothing else is left to read, and `ask` only if its own
  query needs that page.
- Pages are found through lists of 512. A page that can't be read is passed over with the rest of
  its list, and if a list is damaged or can't be read, so are all 512. Changed pages have lists of
  their own, which only concern the queries submitted after the change that wrote them.
- Damage to an answer is reported before any of it is printed. But if the disk fails while a long
  one is printed, the error comes after a part of it.
- A catalog that lacks pages or changes which the scan needs, or has got to, counts as damaged.
  Other mixes of older and newer files may go unnoticed, as when files are copied over a database's
  own, or a database is copied while a command is running.
- Once this version has written to a database, an earlier one may report it as damaged.

### Space

- A load or a change that fails gives its space back. If it was killed, or failed as it saved the
  catalog, the next one reuses the space.
- `ask` doesn't forget its query, and each one that's kept makes later ones a little slower. Queries
  that were scanned together share files of findings, and a file's space is freed once all of its
  queries are canceled or forgotten. No space is held back for a full disk, and `forget` has to save
  the record before it frees anything, so some room has to be made by other means first.
