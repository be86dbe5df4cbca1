// How near a list is to its limit, and which pages it can do without.
//
// It needs a page for as long as it has found too few rows on earlier ones. So it ends up with its
// first matches, in whatever order it gets its pages.
part quota_rules

import bitset { BitSet }
import ./files { Damaged }
import ./haul { Haul }
import ./query { RowLimit }

// How many rows were listed from a page.
pub data Tally { page: Size, rows: Size }

pub data Quota {
  limit: RowLimit,
  found: List<Tally> = [],  // each may have the rows of the pages just before its own too
  pages_spared: Size = 0,
  damage: Damaged? = none,  // what it fails with, unless it finds its rows before that page
}

// Counts the rows from a batch, and takes the pages that aren't needed any more out of `pending`.
pub fn Quota.add(edit self, haul: Haul, edit pending: BitSet) {
  claim every page: Int {
    pending.has(page) == ((old pending).has(page) and not is_spared(old self, haul, page))
  }

  // No row is forgotten or counted twice, for any page that's still to be decided.
  claim every page: Int {
    if pending.has(page) {
      rows_before(@found, page) == rows_had_before(old self, haul, page)
    }
  }

  claim @limit == old @limit and @damage == damage_after(old self, haul)

  var all = @found + haul.tallies
  if haul.damaged is some(damaged) {
    all.retain(tally => tally.page < damaged.page)
    @pages_spared += remove_from(edit pending, damaged.page)
    @damage = damaged.damage
  }

  all.sort_by(tally => tally.page)
  if first_spare_page(all, @limit) is some(first) {
    @pages_spared += remove_from(edit pending, first)
    @damage = none
  }

  @found = joined(all, pending)
}

fn first_spare_page(tallies: [Tally], limit: RowLimit) -> Size? {
  proved require are_in_order(tallies)
  claim (result is none) == (rows_in(tallies) < limit)
  claim every page: Size {
    (result is some(first) and page >= first) == (rows_before(tallies, page) >= limit)
  }

  if limit == 0 { return 0 }

  var rows = 0
  for at, tally in tallies {
    invariant rows == rows_in(tallies[..at]) and rows < limit

    rows += tally.rows
    if rows >= limit { return tally.page + 1 }
  }

  none
}

// Returns how many pages it removed.
fn remove_from(edit pages: BitSet, first: Size) -> Size {
  claim every page: Int { pages.has(page) == ((old pages).has(page) and page < first) }

  before = pages.count()
  pages.retain_all(BitSet.new().complement(first))
  before - pages.count()
}

// A quota is saved with each batch, so tallies with no pending page between them are kept as one.
fn joined(tallies: [Tally], pending: BitSet) -> List<Tally> {
  proved require are_in_order(tallies)
  claim every page: Int {
    if pending.has(page) { rows_before(result, page) == rows_before(tallies, page) }
  }

  var kept = List<Tally>()
  for at, tally in tallies {
    invariant every page: Int {
      if pending.has(page) { rows_before(kept, page) == rows_before(tallies[..at], page) }
    }

    invariant if kept.last() is some(last) { at > 0 and last.page == tallies[at - 1].page }

    if edit kept.last() is some(last) and not has_any_in(pending, last.page, tally.page) {
      last = Tally { page: tally.page, rows: last.rows + tally.rows }
    } else {
      kept.push(tally)
    }
  }

  kept
}

fn has_any_in(pages: BitSet, first: Size, last: Size) -> Bool {
  pages.first_from(first) is some(next) and next <= last
}
