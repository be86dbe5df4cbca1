# Notes

## Open questions about the spec

- **What does "exactly once, even across a kill" count?** Here it counts effects. Progress is saved
  once for each batch of reads. A kill throws away the unsaved batch whole, so its pages are read
  again, but no page goes into an answer twice and no saved page is repeated.
- **What is the waiting limit measured in?** Here it's the number of page reads in a row that went
  to other queries, since the query arrived or was last served. Unlike seconds, that means the same
  after a restart and on any disk.
- **Who goes first when several queries are past their limits?** The one that has waited longest,
  and in a tie the one that arrived first. So a query can wait for its limit, and then for one more
  read for each other waiting query.
- **Does the stored work queue change?** Here rows are added, and never edited or removed. A query
  covers the rows that were there when it was submitted.

## Rules that must always hold

1. My query goes through every page that it needs exactly once, even if the scan is killed.
2. Once my query is past its waiting limit, it's served before popular pages.
3. Someone else's query arriving, finishing or being canceled never changes my answer.
4. I get the answer that a scan of my own would give. Sharing and indexes only save work.
5. What the program has told me it stored is still there after a kill or a power cut, and a command
   that's cut short happens whole or not at all.
6. A damaged file gives me an error, and never a wrong answer.
