type Few = Int where 0 <= it <= 3
type Limit = Int where 0 <= it <= 12

// How many rows of a page match, and which batch it's offered in.
data Page { rows: Few, batch: Few }

test "in any order, a list takes just the pages that it has too few rows before" (
  pages: List<Page>,
  limit: Limit,
) {
  var quota = Quota { limit }, pending = BitSet.new().complement(pages.size), had = List<Size>()
  for batch in 0..=3 {
    taken = pending.list().filter(page => pages[page].batch == batch)
    had.extend(taken)
    pending.remove_all(BitSet.of(taken))
    counts = taken.reversed().map(page => RowCount { page, rows: pages[page].rows })
    quota.add(Haul { row_counts: counts }, edit pending)

    for page in 0..pages.size {
      rows = had.filter(other => other < page).sum(other => Int(pages[other].rows))
      expect pending.has(page) == (rows < limit and not had.has(page))
    }
  }

  expect had.size + quota.pages_spared == pages.size
  expect quota.found.size <= 1
}
