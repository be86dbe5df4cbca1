// The terms in which the scheduler's rules are claimed. None of them calls the scheduler's code.
part of scheduler

spec fn popularity(waiters: [Waiter], page: Int) -> Int {
  waiters.sum(waiter => if waiter.pending.has(page) { Int(waiter.ids.size) } else { 0 })
}

spec fn needs_only_pages_below(waiter: Waiter, page_count: Int) -> Bool {
  every page: Int {
    if waiter.pending.has(page) { 0 <= page < page_count }
  }
}

pub spec fn needs_nothing(waiter: Waiter) -> Bool {
  every page: Int { not waiter.pending.has(page) }
}

spec fn can_be_served(waiter: Waiter, unreadable: BitSet) -> Bool {
  not every page: Int { unreadable.has(page) or not waiter.pending.has(page) }
}

spec fn is_past_limit(waiter: Waiter, unreadable: BitSet) -> Bool {
  waiter.waited >= waiter.wait_limit and can_be_served(waiter, unreadable)
}

// Whether this query is past its limit, and no other such query has waited longer, or as long and
// arrived earlier.
spec fn is_first_in_line(waiters: [Waiter], first: Int, unreadable: BitSet) -> Bool {
  0 <= first < waiters.size
    and is_past_limit(waiters[first], unreadable)
    and every at, other in waiters {
      if is_past_limit(other, unreadable) {
        other.waited < waiters[first].waited
          or (other.waited == waiters[first].waited and at >= first)
      }
    }
}

// Whether `now` is what reading `page` should make of the query `earlier`.
spec fn has_followed_read(earlier: Waiter, now: Waiter, page: Int) -> Bool {
  now.ids == earlier.ids
    and now.wait_limit == earlier.wait_limit
    and now.waited == (if earlier.pending.has(page) { 0 } else { earlier.waited + 1 })
    and every other: Int {
      now.pending.has(other) == (earlier.pending.has(other) and other != page)
    }
}

// Whether `readers` lists each query that needs the page once, and no other.
pub spec fn are_readers_of(readers: [Size], waiters: [Waiter], page: Int) -> Bool {
  (every reader in readers { reader < waiters.size and waiters[reader].pending.has(page) })
    and (every at, waiter in waiters {
      if waiter.pending.has(page) {
        any reader in readers { reader == at }
      }
    })
    and every at in 1..readers.size { readers[at - 1] < readers[at] }
}

// Whether `now` is `earlier` with just the pages of these reads crossed off. No page is among them
// twice, and each went to just the queries that needed it.
pub spec fn have_followed_reads(earlier: [Waiter], now: [Waiter], reads: [Read]) -> Bool {
  now.size == earlier.size
    and (every at, waiter in earlier { has_crossed_off(waiter, now[at], reads) })
    and (every read in reads {
      read.readers.size > 0 and are_readers_of(read.readers, earlier, read.page)
    })
    and every j in 0..reads.size {
      every i in 0..j { reads[i].page != reads[j].page }
    }
}

pub spec fn has_crossed_off(earlier: Waiter, now: Waiter, reads: [Read]) -> Bool {
  now.ids == earlier.ids
    and now.wait_limit == earlier.wait_limit
    and is_wait_after(now.waited, earlier, reads)
    and every page: Int {
      now.pending.has(page) == (earlier.pending.has(page) and not is_read(reads, page))
    }
}

// Whether `waited` counts just the reads since the last one that went to the query.
spec fn is_wait_after(waited: Size, earlier: Waiter, reads: [Read]) -> Bool {
  (every at, read in reads {
    at < reads.size - waited or not earlier.pending.has(read.page)
  })
    and if waited < reads.size {
      earlier.pending.has(reads[reads.size - 1 - waited].page)
    } else {
      waited == earlier.waited + reads.size
    }
}

pub spec fn is_read(reads: [Read], page: Int) -> Bool {
  any read in reads { read.page == page }
}

// Whether the query `passed` has now waited longer than `served`, which had waited at least as
// long, and still has waited longer than all those that were behind it.
spec fn has_overtaken(earlier: [Waiter], now: [Waiter], passed: Int, served: Int) -> Bool {
  earlier[served].waited >= earlier[passed].waited
    and now[served].waited < now[passed].waited
    and every at, other in earlier {
      if other.waited < earlier[passed].waited { now[at].waited < now[passed].waited }
    }
}
