// The durable record of the queries, and of how far each has got.
import bytes { Bytes }
import ./files { Damaged, Database, Extent }
import ./first_layout { ProgressV1 }
import ./locks
import ./parser
import ./planner { Plan }
import ./query { Query }
import ./refusal { Refusal }
import ./scheduler { Waiter }
import ./schema { Schema }
import ./work { Work }

const file_name = "progress"

pub type State = waiting | done | canceled | failed(Damaged)

// The record of one query.
pub data Ticket {
  text: Text,
  state: State,
  pages_needed: Size,
  pages_skipped: Int,                 // how many others an index ruled out
  last_link: Extent? = none,          // the end of the chain of its findings
  files: List<Int> = [],              // the files that the chain is in
  first_findings: List<Extent> = [],  // any blocks that it has in the first layout
}

pub fn Ticket.query(self, schema: Schema) -> Query {
  parser.parse(@text, schema) catch _ { panic("the query was parsed when it was submitted") }
}

pub data Progress {
  tickets: Map<Int, Ticket> = Map(),  // by id, in order of arrival
  waiters: List<Waiter> = [],         // each waiting query is in one, as the scheduler orders them
  next_id: Int = 1,
  position: Size = 0,  // where the scan has got to
  work: Work = Work {},
  last_link: Extent? = none,  // the findings that were written last, for any query
}

pub Progress is Bytes {
  is_saved = true
  version = 2

  fn upgrade(take old: ProgressV1) -> Progress {
    var record = Progress { next_id: old.next_id, position: old.position, work: old.work }
    for id, ticket in old.tickets {
      state: State = match ticket.state {
        :waiting(waiter) => {
          record.waiters.push(Waiter {
            ids: [waiter.id],
            pending: waiter.pending,
            wait_limit: waiter.wait_limit,
            waited: waiter.waited,
          })

          :waiting
        }
        :done => :done
        :canceled => :canceled
        :failed(damage) => :failed(damage)
      }

      record.tickets[id] = Ticket {
        text: ticket.text,
        state,
        pages_needed: ticket.pages_needed,
        pages_skipped: ticket.pages_skipped,
        first_findings: ticket.findings,
      }
    }

    record
  }
}

spec fn are_others_untouched(earlier: Progress, now: Progress, id: Int) -> Bool {
  every other: Int {
    other == id or identical(now.tickets.get(other), earlier.tickets.get(other))
  }
}

// Whether every waiting query but one has the same pages, limit and wait in `now` as in `earlier`.
spec fn are_needs_kept(earlier: [Waiter], now: [Waiter], id: Int) -> Bool {
  every waiter in earlier {
    every other in waiter.ids {
      other == id or any kept in now {
        kept.ids.has(other)
          and identical(kept.pending, waiter.pending)
          and kept.wait_limit == waiter.wait_limit
          and kept.waited == waiter.waited
      }
    }
  }
}

// Saves an empty record, unless that would replace one that has had queries.
pub fn create(database: Database) {
  if database.has(file_name) and Progress.read(database) != Progress {} {
    fail Refusal { message: "that folder still has the queries of another database" }
  }

  database.save(file_name, Progress {})
}

pub fn Progress.read(database: Database) -> Progress { database.read<Progress>(file_name) }

// These are the halves of a save. The caller has to have held the record's lock since it read it.
pub fn Progress.stage(self, database: Database) { database.stage(file_name, self) }

pub fn publish(database: Database) { database.publish(file_name) }

// Changes the record while nobody else can. If `apply` fails, nothing is saved.
// It saves even if nothing changed, since what it read may be from a run that was killed before it
// could sync.
pub fn change<R: Owned, E>(database: Database, apply: fn(edit Progress) -> R fails E) -> R {
  _lock = locks.for_progress(database)
  var progress = Progress.read(database)
  outcome = apply(edit progress)
  database.save(file_name, progress)
  outcome
}

// Adds a query, and returns its id.
pub fn Progress.admit(edit self, text: Str, plan: Plan, wait_limit: Size) -> Int {
  claim result == old @next_id and @next_id > result
  claim are_others_untouched(old self, self, result)
  claim are_needs_kept(old @waiters, @waiters, result)
    and are_needs_kept(@waiters, old @waiters, result)

  id = @next_id
  @next_id += 1
  @tickets[id] = Ticket {
    text,
    state: :waiting,
    pages_needed: plan.pages.count(),
    pages_skipped: plan.skipped,
  }

  @work.index_reads += plan.index_reads

  if plan.pages.is_empty() {
    @finish(id)
  } else if edit @waiters.first_where(other => {
    other.waited == 0 and other.wait_limit == wait_limit and other.pending == plan.pages
  }) is some(alike) {
    alike.ids.push(id)
  } else {
    @waiters.push(Waiter { ids: [id], pending: plan.pages, wait_limit })
  }

  id
}

pub fn Progress.add_link(edit self, id: Int, link: Extent) {
  claim are_others_untouched(old self, self, id) and identical(@waiters, old @waiters)

  edit ticket = @tickets[id]
  ticket.last_link = link
  if ticket.files.last() != link.file { ticket.files.push(link.file) }
  @last_link = link
}

// Records that a query has had all of its pages.
pub fn Progress.finish(edit self, id: Int) {
  claim are_others_untouched(old self, self, id) and @next_id == old @next_id
  claim identical(@waiters, old @waiters)

  edit ticket = @tickets[id]
  ticket.state = :done
  @work.answers += 1
  @work.pages_skipped += ticket.pages_skipped
}

pub fn Progress.ticket(self, id: Int) -> read Ticket {
  @tickets.get(id) else fail unknown_query(id)
}

// Returns how many pages a waiting query has had, and how many it still needs.
pub fn Progress.pages_of(self, id: Int) -> (Int, Int)? {
  left = (try @waiters.first_where(waiter => waiter.ids.has(id))).pending.count()
  (@tickets[id].pages_needed - left, left)
}

// Stops a query and drops what it has found.
pub fn Progress.cancel(edit self, id: Int) {
  claim are_others_untouched(old self, self, id)
  claim are_needs_kept(old @waiters, @waiters, id) and are_needs_kept(@waiters, old @waiters, id)
  claim if succeeds {
    @tickets.get(id) is some(ticket) and ticket.state is :canceled
  }

  edit ticket = @tickets.get(id) else fail unknown_query(id)
  if ticket.state is not :waiting | :canceled {
    fail Refusal { message: "query {id} has already ended" }
  }

  ticket.state = :canceled
  (ticket.last_link, ticket.files, ticket.first_findings) = (none, [], [])

  for edit waiter in @waiters { waiter.ids.retain(other => other != id) }
  @waiters.retain(waiter => not waiter.ids.is_empty())
  @waiters.sort_by(waiter => waiter.ids[0])
}

// Drops the records of queries that have ended. Their ids aren't used again.
pub fn Progress.forget(edit self, ids: [Int]) {
  claim identical(@waiters, old @waiters)
  claim every id: Int {
    ids.has(id) or identical(@tickets.get(id), (old @tickets).get(id))
  }

  for id in ids {
    if not 1 <= id < @next_id { fail unknown_query(id) }
    if @tickets.get(id) is some(ticket) and ticket.state is :waiting {
      fail Refusal { message: "query {id} is still waiting, so cancel it first" }
    }
  }

  forgotten = Set.of(ids)
  @tickets.retain((id, _) => not forgotten.has(id))
}

fn unknown_query(id: Int) -> Refusal { Refusal { message: "there's no query {id}" } }
