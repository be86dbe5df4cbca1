// The terms in which the record's rules are claimed. None of them calls the record's code.
part of progress

spec fn is_waiting(tickets: Map<Int, Ticket>, id: Int) -> Bool {
  tickets.get(id) is some(ticket) and ticket.state is :waiting
}

spec fn are_all_waiting(tickets: Map<Int, Ticket>, waiters: [Waiter]) -> Bool {
  every waiter in waiters {
    every id in waiter.ids { is_waiting(tickets, id) }
  }
}

spec fn is_in_a_waiter(waiters: [Waiter], id: Int) -> Bool {
  any waiter in waiters { waiter.ids.has(id) }
}

spec fn share_no_query(waiters: [Waiter]) -> Bool {
  every j in 0..waiters.size {
    every i in 0..j {
      every id in waiters[i].ids { not waiters[j].ids.has(id) }
    }
  }
}

// Whether there's at least one id, and each is above those before it.
spec fn are_rising(ids: [Int]) -> Bool {
  ids.size > 0 and every j in 0..ids.size {
    every i in 0..j { ids[i] < ids[j] }
  }
}

spec fn are_in_order_of_arrival(waiters: [Waiter]) -> Bool {
  (every waiter in waiters { are_rising(waiter.ids) }) and every j in 0..waiters.size {
    every i in 0..j { waiters[i].ids[0] < waiters[j].ids[0] }
  }
}

spec fn are_others_untouched(earlier: Progress, now: Progress, id: Int) -> Bool {
  every other: Int {
    other == id or identical(now.tickets.get(other), earlier.tickets.get(other))
  }
}

// Whether every waiting query but one has the same pages, revision, limits and wait in `now` as in
// `earlier`.
spec fn are_needs_kept(earlier: [Waiter], now: [Waiter], id: Int) -> Bool {
  every waiter in earlier {
    every other in waiter.ids {
      other == id or any kept in now {
        kept.ids.has(other)
          and identical(kept.pending, waiter.pending)
          and identical(kept.revision, waiter.revision)
          and kept.wait_limit == waiter.wait_limit
          and kept.quota == waiter.quota
          and kept.waited == waiter.waited
      }
    }
  }
}

// What a batch makes of the queries of a waiter that had this haul from it.
pub spec fn state_after(waiter: Waiter, haul: Haul) -> State {
  if waiter.quota is some(own) {
    if not needs_nothing(waiter) { return :waiting }
    if own.damage is some(damage) { return :failed(damage) }
    return if own.pages_spared == 0 { :done } else { :done_early(own.pages_spared) }
  }

  if haul.damaged is some(damaged) { return :failed(damaged.damage) }
  if needs_nothing(waiter) { :done } else { :waiting }
}

// Whether a query now has this state, and is otherwise as it was.
spec fn has_moved_to(
  earlier: Map<Int, Ticket>,
  now: Map<Int, Ticket>,
  id: Int,
  state: State,
) -> Bool {
  earlier.get(id) is some(ticket) and now.get(id) == Ticket { ..ticket, state }
}

// Whether a query's chain now ends at this link, and it keeps the link's file and all that it had.
spec fn has_gained_link(
  earlier: Map<Int, Ticket>,
  now: Map<Int, Ticket>,
  id: Int,
  link: Extent,
) -> Bool {
  earlier.get(id) is some(was)
    and now.get(id) is some(ticket)
    and ticket == Ticket { ..was, last_link: link, files: ticket.files }
    and ticket.files.has(link.file)
    and was.files.is_prefix_of(ticket.files)
}

// Whether any query has findings in the file with this number.
pub spec fn Progress.refers_to(self, file: Int) -> Bool {
  any _, ticket in @tickets { ticket.refers_to(file) }
}

spec fn Ticket.refers_to(self, file: Int) -> Bool {
  @files.has(file) or any extent in @legacy_findings { extent.file == file }
}
