# Notes

## Rules that must always hold

1. My query goes through every page that it needs exactly once, even if the scan is killed.
2. Once my query is past its waiting limit, it's served before popular pages.
3. Someone else's query arriving, finishing or being canceled never changes my answer.
4. I get the answer that a scan of my own would give. Sharing and indexes only save work.
5. What the program has told me it stored is still there after a kill or a power cut, and a command
   that's cut short happens whole or not at all.
6. A damaged file gives me an error, and never a wrong answer.
7. My answer is from the table as it was when I submitted my query: it has every change reported
   before then, none begun after, and never part of one.
8. No change is lost or applied twice, and it touches only the rows and cells that it names.
9. My list with `limit N` has its first N matches in the order of loading, or all if fewer match.
10. No page is read for my query once it's done.
11. My command reads and changes only the database that it began on.
12. A query that was once accepted keeps its meaning.
13. However many others ask or submit, my query keeps moving, and theirs get in.

## Other rules that a user would notice

- "Exactly once" counts effects. Progress is saved once for each batch of reads. A kill throws away
  the batch that's being saved and the one that's being read, and a power cut may also lose the one
  before those. Their pages are read again, but no page goes into an answer twice and no saved page
  is repeated. Pages are also read or compared again if a batch is cut short, by a damaged or
  unreadable page or by findings that take too much memory.
- A wait is the number of page reads in a row that went to other queries, since the query arrived or
  was last served.
- Of several queries that are past their limits, the one that has waited longest goes first, and in
  a tie the one that arrived first. So a query can wait for its limit, and then for one more read
  for each other waiting query.
- `ask` keeps its query until `forget`, and each query that's kept makes later ones a little slower.
- Behind a scan that's suspended, as by Ctrl-Z, all commands wait but those that only read, load,
  update or delete. They say so after 10 s.
- No space is held back for a full disk. `forget` has to save the record before it frees anything,
  so some room has to be made by other means first.
- A file that's loaded twice has its rows added twice. A load, an update or a delete that exits with
  3 may have happened, whole, if only its last sync or its message failed.
- Texts are printed exactly as they were stored, so one that starts with `=` isn't escaped.
- `create` refuses a folder that has another database's queries, or a numbered file in pages/,
  indexes/ or findings/. From then on, those three folders are the database's own.
- A command whose database's folder is moved finishes there. If the folder is removed or emptied,
  it exits with 3, unless it had no more need of it. Files that are copied over a database's own
  don't count as another database, but as a mix of the two.
- DATABASE may be a symbolic link, but no link inside the folder is followed.
- Column names are ASCII letters, digits and `_`, and can't be `not`. Columns and indexes are fixed
  when the table is created.
- A file to load has to name exactly the table's columns, in any order. One bad row refuses the
  whole file. Only a text cell can be empty, and money has to be a whole number of cents.
- Numbers are kept by value, so the amounts `1e3` and `1.500` come back as `1000.00` and `1.50`.
- Blank lines are skipped, even in a table of one column. Each load begins a new page.
- A load that fails gives its space back. If it was killed, or failed as it saved the catalog, the
  next load reuses the space.
- Text is compared and sorted by its bytes, so case matters.
- If no row matches, a count or a sum is 0 and a minimum or a maximum is empty. Sums are exact.
- A condition can nest 256 levels deep, counting the comparison itself.
- The waiting limit is 64 reads unless a query has its own. A limit of 0 makes it always overdue. An
  overdue query gets the most popular of its own pages.
- A query arrives, and a cancel takes effect, between two batches of the scan. A batch is 256 reads
  unless `run --batch` says otherwise, and a command may have to wait for two. A second `run` waits
  for the first to end.
- While other commands keep coming, the scan stands aside for them for a quarter of a second, and
  then waits in line. It goes on for as long as it was kept out, up to 2 s, and ends that batch. An
  `ask` that's scanning does so even if its own query has ended.
- Commands that wait to change the table or the queries go in order of arrival. One that's suspended
  as it waits loses its place.
- A search is narrow if it reads at most one index leaf for every four pages that it could rule out.
  A condition under `not` never uses an index.
- While hundreds of queries are waiting, an `ask` looks less often whether its own has ended. That
  can add half as long again to its wait, and about 2 s at most among 1,000.
- A query whose `ask` is interrupted stays queued. `status` shows its id.
- A query that's done or has failed can't be canceled, and a waiting one can't be forgotten. Ids are
  never used again.
- Queries that were scanned together share files of findings, and a file's space is freed once all
  of its queries are canceled or forgotten.
- Damage to an answer is reported before any of it is printed. But if the disk fails while a long
  one is printed, the error comes after a part of it.
- A database from an earlier version of this program works as it is. Once this version has written
  to one, an earlier one may report it as damaged.
- A damaged page fails the queries that need it, and the others go on. Damage to a list of where 512
  pages are counts as damage to all of them. A damaged index refuses the searches that look in it.
- A list with a limit doesn't need the pages after its last row, so it doesn't matter if they're
  damaged or can't be read. If it meets a damaged page, it goes on with the earlier pages that it
  missed, and fails only if they have too few rows.
- A page that can't be read at all is passed over, with the others in its list of 512. Its queries
  stay waiting for a later scan, and the others go on. `run` reports the error once nothing else is
  left to read, and `ask` only if its own query needs those pages.
- A catalog that lacks pages or changes which the scan needs, or has got to, counts as damaged.
  Other mixes of older and newer files may go unnoticed, so copy a database only while no command is
  running.
- The report compares with each query scanning the whole table alone, and counts since the database
  was made. Each leaf or directory that's read of an index counts as a cost, even if the search
  then isn't narrow. Pages that an index skipped or a limit spared count once the query is answered.
  Work that was lost or thrown away doesn't count, such as a comparison of a page that its queries
  don't need.
- Of a page's equally popular versions, the oldest is read first. The scan then moves on to the next
  page, and reads another version when it next comes round.
- An update makes no new version of a page whose rows all had its values already.
- A change's count has commas, as a load's does: `updated 1,000 rows`.
- A change waits for a load or another change, and never for the scan. It needs what a query with
  its condition would, and the parts of each index that it alters. Damage elsewhere doesn't stop it.
- All changes are added to one file, pages/-1. While that's missing or cut short, no more can be
  made. A change that fails gives its space back as a load does.
- Changed pages have lists of their own, one for each 512 page numbers. If a list is damaged or
  can't be read, so are all 512, but only for queries submitted after the change that wrote it.
- An index forgets a page's old values, except those that the first version of this program indexed.
  A search for one of those still reads the page.
- A limit is written like an int value, but never in quotes.
- A list with a limit is planned like any other, so even `limit 0` may read an index.
- If only lists with limits want the page that the scan would read next, it goes back to the first
  page that they could all need, and takes the first equally popular page from there on.
