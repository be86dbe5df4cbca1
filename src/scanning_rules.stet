// The terms in which a batch's effect on the record is claimed.
part of scanning

// Whether the record is right about a query that was in `waiter` before the batch. It goes on with
// just the pages that weren't read, is done if there are none, or failed if it needed a damaged
// one.
spec fn has_had_batch(record: Progress, id: Int, waiter: Waiter, batch: Batch) -> Bool {
  ticket = record.tickets.get(id) else return false
  if batch.damage is some(damage)
      and batch.reads.last() is some(last)
      and wants(waiter, last.version) {
    return ticket.state == :failed(damage)
  }

  if every page: Int {
    if waiter.pending.has(page) { is_read_for(waiter, batch.reads, page) }
  } {
    return ticket.state is :done
  }

  ticket.state is :waiting
    and any kept in record.waiters { has_crossed_off(waiter, kept, batch.reads) }
}

// Whether the waiter at this position has the batch's damage just if the last read went to it.
spec fn has_own_damage(haul: Haul, at: Int, batch: Batch) -> Bool {
  damage = batch.damage else return haul.damaged is none
  last = batch.reads.last() else return false
  if any reader in last.readers { reader == at } {
    haul.damaged == DamagedPage { page: last.version.page, damage }
  } else {
    haul.damaged is none
  }
}

// The record is right about a waiter without a limit, once it has been advanced to `now`.
proof fn advance_records_batch(
  record: Progress,
  waiter: Waiter,
  now: Waiter,
  at: Int,
  haul: Haul,
  batch: Batch,
) {
  require waiter.quota is none and has_crossed_off(waiter, now, batch.reads)
  require has_own_damage(haul, at, batch)
  require batch.damage is none
    or batch.reads.last() is some(last)
      and wants(waiter, last.version) == any reader in last.readers { reader == at }
  require state_after(now, haul) is not :waiting
    or any kept in record.waiters { identical(kept, now) }
  require every id in now.ids { record.tickets.get(id)?.state == state_after(now, haul) }

  claim every id in waiter.ids { has_had_batch(record, id, waiter, batch) }
}

// Whether the record has this list's waiter if it needs a page, and otherwise says how it ended.
spec fn is_recorded(record: Progress, waiter: Waiter, haul: Haul) -> Bool {
  (needs_nothing(waiter) or any kept in record.waiters { identical(kept, waiter) })
    and every id in waiter.ids { record.tickets.get(id)?.state == state_after(waiter, haul) }
}
