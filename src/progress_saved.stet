// The record as it's saved, and the check that what's read back keeps the record's rules.
part of progress

pub data SavedProgress {
  tickets: Map<Int, Ticket> = Map(),
  waiters: List<Waiter> = [],
  next_id: Int = 1,
  position: Size = 0,
  work: Work = Work {},
  last_link: Extent? = none,
}

pub SavedProgress is Bytes {
  is_saved = true
  version = 2

  fn upgrade(take old: ProgressV1) -> SavedProgress {
    var record = SavedProgress { next_id: old.next_id, position: old.position, work: old.work }
    for id, ticket in old.tickets {
      state: State = match ticket.state {
        :waiting(waiter) => {
          record.waiters.push(Waiter {
            ids: [waiter.id],
            pending: waiter.pending,
            wait_limit: waiter.wait_limit,
            waited: waiter.waited,
          })

          :waiting
        }
        :done => :done
        :canceled => :canceled
        :failed(damage) => :failed(damage)
      }

      record.tickets[id] = Ticket {
        text: ticket.text,
        state,
        pages_needed: ticket.pages_needed,
        pages_skipped: ticket.pages_skipped,
        legacy_findings: ticket.findings,
      }
    }

    record
  }
}

fn Progress.to_saved(self) -> SavedProgress {
  SavedProgress {
    tickets: @tickets,
    waiters: @waiters,
    next_id: @next_id,
    position: @position,
    work: @work,
    last_link: @last_link,
  }
}

// Every command reads the record, so this takes one pass over it. Testing the claims as they're
// written would compare every two queries.
fn Progress.from_saved(take saved: SavedProgress) -> Progress? {
  SavedProgress { tickets, waiters, next_id, position, work, last_link } = take saved
  is_sound = next_id >= 1
    and tickets.all((id, _) => 1 <= id < next_id)
    and are_ordered(waiters)
    and holds_each_waiting_query_once(tickets, waiters)
  if not is_sound { return none }
  Progress { tickets, waiters, next_id, position, work, last_link }
}

// The check never refuses or changes a record that this program saved.
pub proof fn saved_record_is_accepted(record: Progress) {
  claim Progress.from_saved(record.to_saved()) is some(read) and identical(read, record)
}

fn are_ordered(waiters: [Waiter]) -> Bool {
  claim result == are_in_order_of_arrival(waiters)

  waiters.all(waiter => is_rising(waiter.ids))
    and every at in 1..waiters.size { waiters[at - 1].ids[0] < waiters[at].ids[0] }
}

fn is_rising(ids: [Int]) -> Bool {
  claim result == are_rising(ids)

  ids.size > 0 and every at in 1..ids.size { ids[at - 1] < ids[at] }
}

fn holds_each_waiting_query_once(tickets: Map<Int, Ticket>, waiters: [Waiter]) -> Bool {
  claim result
    == (share_no_query(waiters)
      and are_all_waiting(tickets, waiters)
      and every id, ticket in tickets {
        if ticket.state is :waiting { is_in_a_waiter(waiters, id) }
      })

  var seen = Set<Int>()
  for at, waiter in waiters {
    invariant every id: Int {
      seen.has(id) == any i in 0..at { waiters[i].ids.has(id) }
    }

    invariant share_no_query(waiters[..at]) and are_all_waiting(tickets, waiters[..at])

    if waiter.ids.any(id => seen.has(id) or tickets.get(id)?.state is not some(:waiting)) {
      return false
    }

    seen.extend(waiter.ids)
  }

  tickets.all((id, ticket) => ticket.state is not :waiting or seen.has(id))
}
