// The durable record of the queries, and of how far each has got.
import bytes { Bytes }
import ./files { Damaged, Database, Extent }
import ./locks
import ./parser
import ./planner { Plan }
import ./query { Query }
import ./refusal { Refusal }
import ./scheduler { Waiter }
import ./schema { Schema }
import ./work { Work }

const file_name = "progress"

pub type State = waiting(Waiter) | done | canceled | failed(Damaged)

// The record of one query.
pub data Ticket {
  text: Text,
  state: State,
  pages_needed: Size,
  pages_skipped: Int,           // how many others an index ruled out
  findings: List<Extent> = [],  // a block from each batch that found something
}

pub fn Ticket.query(self, schema: Schema) -> Query {
  parser.parse(@text, schema) catch _ { panic("the query was parsed when it was submitted") }
}

pub data Progress {
  tickets: Map<Int, Ticket> = Map(),  // by id, in order of arrival
  next_id: Int = 1,
  position: Size = 0,  // where the scan has got to
  work: Work = Work {},
}

pub Progress is Bytes { is_saved = true }

spec fn are_others_untouched(earlier: Progress, now: Progress, id: Int) -> Bool {
  every other: Int {
    other == id or identical(now.tickets.get(other), earlier.tickets.get(other))
  }
}

// Saves an empty record, unless that would replace one that has had queries.
pub fn create(database: Database) {
  if database.has(file_name) and Progress.read(database) != Progress {} {
    fail Refusal { message: "that folder still has the queries of another database" }
  }

  database.save(file_name, Progress {})
}

pub fn Progress.read(database: Database) -> Progress { database.read<Progress>(file_name) }

// Every change to the record goes through here, one at a time. If `apply` fails, nothing is saved.
// It saves even if nothing changed, since what it read may be from a run that was killed before it
// could sync.
pub fn change<R: Owned, E>(database: Database, apply: fn(edit Progress) -> R fails E) -> R {
  _lock = locks.for_progress(database)
  var progress = Progress.read(database)
  outcome = apply(edit progress)
  database.save(file_name, progress)
  outcome
}

// Adds a query, and returns its id.
pub fn Progress.admit(edit self, text: Str, plan: Plan, wait_limit: Size) -> Int {
  claim result == old @next_id and @next_id > result
  claim are_others_untouched(old self, self, result)

  id = @next_id
  @next_id += 1
  waiter = Waiter { id, pending: plan.pages, wait_limit }
  @tickets[id] = Ticket {
    text,
    state: :waiting(waiter),
    pages_needed: plan.pages.count(),
    pages_skipped: plan.skipped,
  }

  @work.index_reads += plan.index_reads
  @advance(waiter)
  id
}

// Records how far a query has got. It's done once it needs no more pages.
pub fn Progress.advance(edit self, take waiter: Waiter) {
  claim are_others_untouched(old self, self, (old waiter).id) and @next_id == old @next_id

  edit ticket = @tickets[waiter.id]
  if waiter.is_finished() {
    ticket.state = :done
    @work.answers += 1
    @work.pages_skipped += ticket.pages_skipped
  } else {
    ticket.state = :waiting(waiter)
  }
}

pub fn Progress.waiters(self) -> List<Waiter> {
  @tickets.filter_map((_, ticket) => if ticket.state is :waiting(waiter) {
    some(waiter)
  } else {
    none
  })
}

pub fn Progress.ticket(self, id: Int) -> read Ticket {
  @tickets.get(id) else fail unknown_query(id)
}

// Stops a query and drops what it has found.
pub fn Progress.cancel(edit self, id: Int) {
  claim are_others_untouched(old self, self, id)
  claim if succeeds {
    @tickets.get(id) is some(ticket) and ticket.state is :canceled
  }

  edit ticket = @tickets.get(id) else fail unknown_query(id)
  if ticket.state is not :waiting(_) | :canceled {
    fail Refusal { message: "query {id} has already ended" }
  }

  ticket.state = :canceled
  ticket.findings.clear()
}

// Drops the records of queries that have ended. Their ids aren't used again.
pub fn Progress.forget(edit self, ids: [Int]) {
  claim every id: Int {
    ids.has(id) or identical(@tickets.get(id), (old @tickets).get(id))
  }

  for id in ids {
    if not 1 <= id < @next_id { fail unknown_query(id) }
    if @tickets.get(id) is some(ticket) and ticket.state is :waiting(_) {
      fail Refusal { message: "query {id} is still waiting, so cancel it first" }
    }
  }

  forgotten = Set.of(ids)
  @tickets.retain((id, _) => not forgotten.has(id))
}

fn unknown_query(id: Int) -> Refusal { Refusal { message: "there's no query {id}" } }
