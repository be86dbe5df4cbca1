// How near a list is to its limit, and which pages it can do without.
//
// It needs a page for as long as it has found too few rows on earlier ones. So it ends up with its
// first matches, in whatever order it gets its pages.
part quota_rules

import bitset { BitSet }
import ./files { Damaged }
import ./haul { Haul, RowCount }
import ./query { RowLimit }

pub data Quota {
  limit: RowLimit,
  found: List<RowCount> = [],  // each may have the rows of the pages just before its own too
  pages_spared: Size = 0,
  damage: Damaged? = none,  // what it fails with, unless it finds its rows before that page
}

// Counts the rows from a batch, and takes the pages that aren't needed any more out of `pending`.
pub fn Quota.add(edit self, haul: Haul, edit pending: BitSet) {
  claim every page: Int {
    pending.has(page) == ((old pending).has(page) and not is_spared(old self, haul, page))
  }

  // No row is forgotten or counted twice, for any page that's still to be decided.
  claim every page: Int {
    if pending.has(page) {
      rows_before(@found, page) == rows_had_before(old self, haul, page)
    }
  }

  claim @limit == old @limit and @damage == damage_after(old self, haul)

  var all = @found + haul.row_counts
  if haul.damaged is some(damaged) {
    all.retain(count => count.page < damaged.page)
    @pages_spared += remove_from(edit pending, damaged.page)
    @damage = damaged.damage
  }

  all.sort_by(count => count.page)
  if first_spare_page(all, @limit) is some(first) {
    @pages_spared += remove_from(edit pending, first)
    @damage = none
  }

  @found = joined(all, pending)
}

fn first_spare_page(counts: [RowCount], limit: RowLimit) -> Size? {
  proved require are_in_order(counts)
  claim (result is none) == (rows_in(counts) < limit)
  claim every page: Size {
    (result is some(first) and page >= first) == (rows_before(counts, page) >= limit)
  }

  if limit == 0 { return 0 }

  var rows = 0
  for at, count in counts {
    invariant rows == rows_in(counts[..at]) and rows < limit

    rows += count.rows
    if rows >= limit { return count.page + 1 }
  }

  none
}

// Returns how many pages it removed.
fn remove_from(edit pages: BitSet, first: Size) -> Size {
  claim every page: Int { pages.has(page) == ((old pages).has(page) and page < first) }

  before = pages.count()
  pages.retain_all(BitSet.new().complement(first))
  before - pages.count()
}

// A quota is saved with each batch, so counts with no pending page between them are kept as one.
fn joined(counts: [RowCount], pending: BitSet) -> List<RowCount> {
  proved require are_in_order(counts)
  claim every page: Int {
    if pending.has(page) { rows_before(result, page) == rows_before(counts, page) }
  }

  var kept = List<RowCount>()
  for at, count in counts {
    invariant every page: Int {
      if pending.has(page) { rows_before(kept, page) == rows_before(counts[..at], page) }
    }

    invariant if kept.last() is some(last) { at > 0 and last.page == counts[at - 1].page }

    if edit kept.last() is some(last) and not has_any_in(pending, last.page, count.page) {
      last = RowCount { page: count.page, rows: last.rows + count.rows }
    } else {
      kept.push(count)
    }
  }

  kept
}

fn has_any_in(pages: BitSet, first: Size, last: Size) -> Bool {
  pages.first_from(first) is some(next) and next <= last
}
