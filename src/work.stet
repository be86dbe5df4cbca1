// Counts of the work that has been done and avoided, since the database was made.

pub data Work {
  answers: Int = 0,
  page_reads: Int = 0,
  overdue_reads: Int = 0,  // the page reads that a waiting limit chose
  pages_served: Int = 0,   // each page read counts once for every query that it went to
  index_reads: Int = 0,
  pages_skipped: Int = 0,  // the pages that indexes ruled out, for queries that were answered
  comparisons_evaluated: Int = 0,
  comparisons_reused: Int = 0,
  pages_spared: Int = 0,  // the planned pages that limits ruled out, for lists that were answered
}

// What it would have cost for each query to scan the table by itself, as far as it has got.
pub fn Work.reads_alone(self) -> Int { @pages_served + @pages_skipped + @pages_spared }

pub fn Work.saved_by_sharing(self) -> Int { @pages_served - @page_reads }

// This is negative if the indexes have cost more than they've saved.
pub fn Work.saved_by_indexes(self) -> Int { @pages_skipped - @index_reads }
