// The terms in which a quota's rules are claimed. None of them calls its code.
part of quota

spec fn rows_before(counts: [RowCount], page: Int) -> Int {
  counts.sum(count => if count.page < page { Int(count.rows) } else { 0 })
}

spec fn rows_in(counts: [RowCount]) -> Int { counts.sum(count => Int(count.rows)) }

// How many rows the list has from the pages before this one, once it has had the haul.
spec fn rows_had_before(quota: Quota, haul: Haul, page: Int) -> Int {
  rows_before(quota.found, page) + rows_before(haul.row_counts, page)
}

// Whether the list has all of its rows, or has met damage, before it comes to this page.
pub spec fn is_spared(quota: Quota, haul: Haul, page: Int) -> Bool {
  rows_had_before(quota, haul, page) >= quota.limit
    or haul.damaged is some(damaged) and damaged.page <= page
}

// Damage counts until the list has all of its rows from earlier pages.
spec fn damage_after(quota: Quota, haul: Haul) -> Damaged? {
  if haul.damaged is some(damaged) {
    return if rows_had_before(quota, haul, damaged.page) < quota.limit {
      damaged.damage
    } else {
      none
    }
  }

  if rows_in(quota.found) + rows_in(haul.row_counts) < quota.limit { quota.damage } else { none }
}

spec fn are_in_order(counts: [RowCount]) -> Bool {
  every j in 0..counts.size {
    every i in 0..j { counts[i].page <= counts[j].page }
  }
}
