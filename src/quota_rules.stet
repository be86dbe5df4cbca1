// The terms in which a quota's rules are claimed. None of them calls its code.
part of quota

spec fn rows_before(tallies: [Tally], page: Int) -> Int {
  tallies.sum(tally => if tally.page < page { Int(tally.rows) } else { 0 })
}

spec fn rows_in(tallies: [Tally]) -> Int { tallies.sum(tally => Int(tally.rows)) }

// How many rows the list has from the pages before this one, once it has had the haul.
spec fn rows_had_before(quota: Quota, haul: Haul, page: Int) -> Int {
  rows_before(quota.found, page) + rows_before(haul.tallies, page)
}

// Whether the list has all of its rows, or has met damage, before it comes to this page.
pub spec fn is_spared(quota: Quota, haul: Haul, page: Int) -> Bool {
  rows_had_before(quota, haul, page) >= quota.limit
    or haul.damaged is some(damaged) and damaged.page <= page
}

// Damage counts until the list has all of its rows from earlier pages.
spec fn damage_after(quota: Quota, haul: Haul) -> Damaged? {
  if haul.damaged is some(damaged) {
    return if rows_had_before(quota, haul, damaged.page) < quota.limit {
      damaged.damage
    } else {
      none
    }
  }

  if rows_in(quota.found) + rows_in(haul.tallies) < quota.limit { quota.damage } else { none }
}

spec fn are_in_order(tallies: [Tally]) -> Bool {
  every j in 0..tallies.size {
    every i in 0..j { tallies[i].page <= tallies[j].page }
  }
}
