// The terms in which the scheduler's rules are claimed. None of them calls the scheduler's code.
part of scheduler

// Whether the query still needs the page, and this is the page as it was in the query's revision.
pub spec fn wants(waiter: Waiter, version: Version) -> Bool {
  waiter.pending.has(version.page) and version.since <= waiter.revision.number < version.until
}

pub spec fn are_served_alike(first: Waiter, second: Waiter) -> Bool {
  first.quota is none
    and second.quota is none
    and first.waited == second.waited
    and first.wait_limit == second.wait_limit
    and first.revision == second.revision
    and every page: Int { first.pending.has(page) == second.pending.has(page) }
}

spec fn popularity(waiters: [Waiter], version: Version) -> Int {
  waiters.sum(waiter => if wants(waiter, version) { Int(waiter.ids.size) } else { 0 })
}

spec fn has_versions(waiter: Waiter, versions: Versions) -> Bool {
  every page: Int {
    if waiter.pending.has(page) {
      any version in versions.list { version.page == page and wants(waiter, version) }
    }
  }
}

spec fn is_readable(versions: Versions, version: Version) -> Bool {
  any slot, listed in versions.list { listed == version and not versions.unreadable.has(slot) }
}

// Whether these are the pages whose version in this revision can't be read.
spec fn are_unreadable_pages(pages: BitSet, revision: Int, versions: Versions) -> Bool {
  every page: Int {
    pages.has(page) == any slot, version in versions.list {
      versions.unreadable.has(slot)
        and version.page == page
        and version.since <= revision < version.until
    }
  }
}

pub spec fn needs_nothing(waiter: Waiter) -> Bool {
  every page: Int { not waiter.pending.has(page) }
}

spec fn can_be_served(waiter: Waiter, unreadable: BitSet) -> Bool {
  not every page: Int { unreadable.has(page) or not waiter.pending.has(page) }
}

spec fn is_past_limit(waiter: Waiter, unreadable: BitSet) -> Bool {
  waiter.waited >= waiter.wait_limit and can_be_served(waiter, unreadable)
}

// Whether this query is past its limit, and no other such query has waited longer, or as long and
// arrived earlier.
spec fn is_first_in_line(waiters: [Waiter], first: Int, unreadable: [BitSet]) -> Bool {
  0 <= first < waiters.size
    and unreadable.size == waiters.size
    and is_past_limit(waiters[first], unreadable[first])
    and every at, other in waiters {
      if is_past_limit(other, unreadable[at]) {
        other.waited < waiters[first].waited
          or (other.waited == waiters[first].waited and at >= first)
      }
    }
}

// Whether `now` is what reading `version` should make of the query `earlier`.
spec fn has_followed_read(earlier: Waiter, now: Waiter, version: Version) -> Bool {
  now.ids == earlier.ids
    and identical(now.revision, earlier.revision)
    and now.wait_limit == earlier.wait_limit
    and now.quota == earlier.quota
    and now.waited == (if wants(earlier, version) { 0 } else { earlier.waited + 1 })
    and every other: Int {
      now.pending.has(other)
        == (earlier.pending.has(other) and not (other == version.page and wants(earlier, version)))
    }
}

// Whether `readers` lists each query that needs the version once, and no other.
pub spec fn are_readers_of(readers: [Size], waiters: [Waiter], version: Version) -> Bool {
  (every reader in readers { reader < waiters.size and wants(waiters[reader], version) })
    and (every at, waiter in waiters {
      if wants(waiter, version) {
        any reader in readers { reader == at }
      }
    })
    and every at in 1..readers.size { readers[at - 1] < readers[at] }
}

// Whether `now` is `earlier` with just the pages of these reads crossed off. No query has a page
// among them twice, and each went to just the queries that needed it.
pub spec fn have_followed_reads(
  earlier: [Waiter],
  now: [Waiter],
  reads: [Read],
  versions: [Version],
) -> Bool {
  now.size == earlier.size
    and (every read in reads { versions.has(read.version) })
    and (every at, waiter in earlier { has_crossed_off(waiter, now[at], reads) })
    and (every read in reads {
      read.readers.size > 0 and are_readers_of(read.readers, earlier, read.version)
    })
    and every j in 0..reads.size {
      every i in 0..j { not overlap(reads[i].version, reads[j].version, earlier) }
    }
}

// Whether reading both would give a query the same page twice.
spec fn overlap(first: Version, second: Version, waiters: [Waiter]) -> Bool {
  first.page == second.page
    and any waiter in waiters { wants(waiter, first) and wants(waiter, second) }
}

pub spec fn has_crossed_off(earlier: Waiter, now: Waiter, reads: [Read]) -> Bool {
  now.ids == earlier.ids
    and now.wait_limit == earlier.wait_limit
    and identical(now.revision, earlier.revision)
    and now.quota == earlier.quota
    and is_wait_after(now.waited, earlier, reads)
    and every page: Int {
      now.pending.has(page) == (earlier.pending.has(page) and not is_read_for(earlier, reads, page))
    }
}

// Whether `now` is `earlier`, less the pages that its limit spares it after this haul.
pub spec fn has_had_haul(earlier: Waiter, now: Waiter, haul: Haul) -> Bool {
  own = earlier.quota else return identical(now, earlier)
  identical(now, Waiter { ..earlier, pending: now.pending, quota: now.quota })
    and now.quota?.limit == own.limit
    and every page: Int {
      now.pending.has(page) == (earlier.pending.has(page) and not is_spared(own, haul, page))
    }
}

// Whether `waited` counts just the reads since the last one that went to the query.
spec fn is_wait_after(waited: Size, earlier: Waiter, reads: [Read]) -> Bool {
  (every at, read in reads { at < reads.size - waited or not wants(earlier, read.version) })
    and if waited < reads.size {
      wants(earlier, reads[reads.size - 1 - waited].version)
    } else {
      waited == earlier.waited + reads.size
    }
}

pub spec fn is_read_for(waiter: Waiter, reads: [Read], page: Int) -> Bool {
  any read in reads { read.version.page == page and wants(waiter, read.version) }
}

// Whether the query `passed` has now waited longer than `served`, which had waited at least as
// long, and still has waited longer than all those that were behind it.
spec fn has_overtaken(earlier: [Waiter], now: [Waiter], passed: Int, served: Int) -> Bool {
  earlier[served].waited >= earlier[passed].waited
    and now[served].waited < now[passed].waited
    and every at, other in earlier {
      if other.waited < earlier[passed].waited { now[at].waited < now[passed].waited }
    }
}
