// The durable record of the queries, and of how far each has got.
part progress_rules, progress_saved

import bytes { Bytes }
import ./files { Damaged, Database, Extent }
import ./legacy_layout { ProgressV1 }
import ./haul { Haul }
import ./locks
import ./parser
import ./planner { Plan }
import ./query { Query, RowLimit }
import ./quota { Quota }
import ./refusal { Refusal }
import ./scheduler { Waiter, find_alike, needs_nothing }
import ./schema { Schema }
import ./work { Work }

const file_name = "progress"

pub type State =
  | waiting
  | done
  | canceled
  | failed(Damaged)
  | done_early(pages_spared: Size)  // by its limit

// The record of one query.
pub data Ticket {
  text: Text,
  state: State,
  pages_needed: Size,
  pages_skipped: Int,                  // how many others an index ruled out
  last_link: Extent? = none,           // the end of the chain of its findings
  files: List<Int> = [],               // the files that the chain is in
  legacy_findings: List<Extent> = [],  // any blocks that it has in the legacy layout
}

pub Ticket is Bytes { legacy_findings as "first_findings" }

pub fn Ticket.query(self, schema: Schema) -> Query {
  parser.parse_saved(@text, schema) catch _ { panic("the query was parsed when it was submitted") }
}

pub type Progress {
  pub readonly tickets: Map<Int, Ticket> = Map(),  // by id, in order of arrival
  pub readonly waiters: List<Waiter> = [],
  pub readonly next_id: Int = 1,
  pub readonly position: Size = 0,  // where the scan has got to
  pub work: Work = Work {},
  pub readonly last_link: Extent? = none,  // the findings that were written last, for any query
}
  // No id is given out twice, even if its query has been forgotten.
  claim @next_id >= 1 and every id, _ in @tickets { 1 <= id < @next_id }
  claim every method { @next_id >= old @next_id }
  // Each waiting query is in exactly one waiter, and no other query is in any.
  claim every id, ticket in @tickets {
    if ticket.state is :waiting { is_in_a_waiter(@waiters, id) }
  }
  claim share_no_query(@waiters)
  claim are_all_waiting(@tickets, @waiters)
  // The scheduler settles a tie between overdue queries by this order.
  claim are_in_order_of_arrival(@waiters)

// Refuses a folder whose record has had queries.
pub fn check_unused(database: Database) {
  if database.has(file_name) and Progress.read(database) != Progress {} {
    fail Refusal { message: "that folder still has the queries of another database" }
  }
}

pub fn create(database: Database) { database.save(file_name, SavedProgress {}) }

pub fn Progress.read(database: Database) -> Progress {
  Progress.from_saved(database.read<SavedProgress>(file_name)) else fail Damaged { file: file_name }
}

// These are the halves of a save. The caller has to have held the record's lock since it read it.
pub fn Progress.stage(self, database: Database) { database.stage(file_name, @to_saved()) }

pub fn publish(database: Database) { database.publish(file_name) }

// Changes the record while nobody else can. If `apply` fails, nothing is saved.
// It saves even if nothing changed, since what it read may be from a run that was killed before it
// could sync.
pub fn change<R: Owned, E>(database: Database, apply: fn(edit Progress) -> R fails E) -> R {
  _lock = locks.for_progress(database)
  var progress = Progress.read(database)
  outcome = apply(edit progress)
  database.save(file_name, progress.to_saved())
  outcome
}

// Adds a query, and returns its id.
pub fn Progress.admit(edit self, text: Str, plan: Plan, wait_limit: Size, limit: RowLimit?) -> Int {
  claim result == old @next_id and @next_id > result and not (old @tickets).has(result)
  claim are_others_untouched(old self, self, result)
  claim are_needs_kept(old @waiters, @waiters, result)
    and are_needs_kept(@waiters, old @waiters, result)

  // It waits for just its plan's pages and revision, with its own limits, or is done if it needs
  // none.
  claim @tickets.get(result) is some(ticket)
    and ticket.text == text
    and ticket.last_link is none
    and ticket.legacy_findings.is_empty()
    and if plan.pages.is_empty() {
      ticket.state is :done
    } else if limit == 0 {
      ticket.state is :done_early(_)
    } else {
      ticket.state is :waiting
    }

  claim every waiter in @waiters {
    if waiter.ids.has(result) {
      waiter.wait_limit == wait_limit
        and waiter.revision == plan.revision
        and waiter.waited == 0
        and (if limit is some(rows) {
          waiter.quota == Quota { limit: rows } and waiter.ids == [result]
        } else {
          waiter.quota is none
        })
        and every page: Int { waiter.pending.has(page) == plan.pages.has(page) }
    }
  }

  id = @next_id
  @next_id += 1
  @tickets[id] = Ticket {
    text,
    state: :waiting,
    pages_needed: plan.pages.count(),
    pages_skipped: plan.skipped,
  }

  @work.index_reads += plan.index_reads

  if plan.pages.is_empty() {
    end_queries(edit @tickets, edit @work, [id], :done)
  } else if limit == 0 {
    end_queries(edit @tickets, edit @work, [id], :done_early(plan.pages.count()))
  } else {
    arrival = Waiter {
      ids: [id],
      pending: plan.pages,
      wait_limit,
      revision: plan.revision,
      quota: limit.map(rows => Quota { limit: rows }),
    }

    match find_alike(@waiters, arrival) {
      some(at) => @waiters[at].ids.push(id)
      none => @waiters.push(arrival)
    }
  }

  id
}

pub fn Progress.add_link(edit self, ids: [Int], link: Extent) {
  claim identical(@waiters, old @waiters)
  claim every id in ids { has_gained_link(old @tickets, @tickets, id, link) }
  claim every id: Int { ids.has(id) or @tickets.get(id) == (old @tickets).get(id) }

  for at, id in ids {
    invariant every other: Int {
      if ids[..at].has(other) {
        has_gained_link(old @tickets, @tickets, other, link)
      } else {
        @tickets.get(other) == (old @tickets).get(other)
      }
    }

    edit ticket = @tickets[id]
    ticket.last_link = link
    if ticket.files.last() != link.file { ticket.files.push(link.file) }
  }

  @last_link = link
}

// Records how far the scheduler has got with each waiter, after a batch in which it had this haul.
pub fn Progress.advance(edit self, now: [Waiter], hauls: [Haul], position: Size) {
  proved require now.size == hauls.size == @waiters.size
    and every at in 0..now.size { now[at].ids == @waiters[at].ids }

  // A query ends only if it has no page left or has had a damaged one, and nothing else in its
  // record changes. Queries that weren't waiting are left alone.
  claim every at, waiter in now {
    every id in waiter.ids {
      has_moved_to(old @tickets, @tickets, id, state_after(waiter, hauls[at]))
    }
  }

  claim every id: Int {
    is_in_a_waiter(now, id) or @tickets.get(id) == (old @tickets).get(id)
  }

  // Those that go on have the pages and the wait that the scheduler left them.
  claim every kept in @waiters {
    any waiter in now { identical(kept, waiter) }
  }

  claim every at, waiter in now {
    if state_after(waiter, hauls[at]) is :waiting {
      any kept in @waiters { identical(kept, waiter) }
    }
  }

  claim @waiters.size < now.size or identical(@waiters, now)
  claim @position == position and @next_id == old @next_id

  prove share_no_query(now) and are_in_order_of_arrival(now) and are_all_waiting(@tickets, now)
  prove every id: Int {
    if is_waiting(@tickets, id) { is_in_a_waiter(now, id) }
  }

  @waiters.clear()
  for at, waiter in now {
    invariant every i in 0..at {
      every id in now[i].ids {
        has_moved_to(old @tickets, @tickets, id, state_after(now[i], hauls[i]))
      }
    }

    invariant every id: Int {
      (any i in 0..at { now[i].ids.has(id) }) or @tickets.get(id) == (old @tickets).get(id)
    }

    invariant every kept in @waiters {
      any i in 0..at {
        identical(kept, now[i]) and state_after(now[i], hauls[i]) is :waiting
      }
    }

    invariant every i in 0..at {
      if state_after(now[i], hauls[i]) is :waiting {
        any kept in @waiters { identical(kept, now[i]) }
      }
    }

    invariant @waiters.size < at or identical(@waiters, now[..at])
    invariant share_no_query(@waiters)
    invariant are_in_order_of_arrival(@waiters)

    if final_state(waiter, hauls[at]) is some(state) {
      end_queries(edit @tickets, edit @work, waiter.ids, state)
    } else {
      @waiters.push(waiter)
    }
  }

  @position = position
}

// Returns none if the waiter goes on waiting.
fn final_state(waiter: Waiter, haul: Haul) -> State? {
  if waiter.fatal_damage(haul) is some(damage) { return :failed(damage) }
  if not waiter.is_finished() { return none }
  if waiter.pages_spared() > 0 { :done_early(waiter.pages_spared()) } else { :done }
}

fn end_queries(edit tickets: Map<Int, Ticket>, edit work: Work, ids: [Int], state: State) {
  claim every id in ids { has_moved_to(old tickets, tickets, id, state) }
  claim every id: Int { ids.has(id) or tickets.get(id) == (old tickets).get(id) }

  for id in ids {
    edit ticket = tickets[id]
    ticket.state = state
    if state is :done_early(pages) { work.pages_spared += pages }
    if state is :done | :done_early(_) {
      work.answers += 1
      work.pages_skipped += ticket.pages_skipped
    }
  }
}

pub fn Progress.ticket(self, id: Int) -> read Ticket {
  @tickets.get(id) else fail unknown_query(id)
}

// A query that has been forgotten has ended too.
pub fn Progress.has_ended(self, id: Int) -> Bool {
  claim result == not is_in_a_waiter(@waiters, id)

  @tickets.get(id)?.state is not some(:waiting)
}

// How many of its planned pages a query has gone through, and how many it still needs.
pub data Headway { had: Int, left: Int }

// Calls `visit` with each query's id, ticket and headway. One that was canceled or failed has none.
pub fn Progress.each_query(self, visit: fn(Int, Ticket, Headway?)) {
  var waiting = Map<Int, Headway>()
  for waiter in @waiters {
    left = waiter.pending.count()
    for id in waiter.ids {
      waiting[id] = @tickets[id].headway(left, waiter.pages_spared())
    }
  }

  for id, ticket in @tickets {
    visit(id, ticket, match ticket.state {
      :waiting => waiting[id]
      :done => ticket.headway(0, 0)
      :done_early(spared) => ticket.headway(0, spared)
      :canceled | :failed(_) => none
    })
  }
}

// The query has to be waiting.
pub fn Progress.headway(self, id: Int) -> Headway {
  own = @waiters.first_where(waiter => waiter.ids.has(id)) else panic("the query is waiting")
  @tickets[id].headway(own.pending.count(), own.pages_spared())
}

fn Ticket.headway(self, left: Int, spared: Int) -> Headway {
  Headway { had: @pages_needed - spared - left, left }
}

pub fn Progress.files_in_use(self) -> Set<Int> {
  claim every file: Int { result.has(file) == @refers_to(file) }

  var used = Set<Int>()
  for _, ticket in @tickets {
    invariant every file: Int {
      used.has(file) == any id, done in @tickets { not _rest.has(id) and done.refers_to(file) }
    }

    used.extend(ticket.files)
    used.extend(ticket.legacy_findings.map(extent => extent.file))
  }

  used
}

// Stops a query and drops what it has found.
pub fn Progress.cancel(edit self, id: Int) {
  claim are_others_untouched(old self, self, id) and @next_id == old @next_id
  claim are_needs_kept(old @waiters, @waiters, id) and are_needs_kept(@waiters, old @waiters, id)
  claim if succeeds {
    @tickets.get(id) is some(ticket)
      and ticket.state is :canceled
      and not is_in_a_waiter(@waiters, id)
  }

  claim if is_waiting(old @tickets, id) { succeeds }
  claim if fails { identical(self, old self) }

  edit ticket = @tickets.get(id) else fail unknown_query(id)
  if ticket.state is not :waiting | :canceled {
    fail Refusal { message: "query {id} has already ended" }
  }

  ticket.state = :canceled
  (ticket.last_link, ticket.files, ticket.legacy_findings) = (none, [], [])
  withdraw(edit @waiters, id)
}

fn withdraw(edit waiters: List<Waiter>, id: Int) {
  proved require share_no_query(waiters) and are_in_order_of_arrival(waiters)
  claim share_no_query(waiters) and are_in_order_of_arrival(waiters)
  claim not is_in_a_waiter(waiters, id)
  claim are_needs_kept(old waiters, waiters, id) and are_needs_kept(waiters, old waiters, id)

  for edit waiter in waiters { remove_id(edit waiter.ids, id) }
  waiters.retain(waiter => not waiter.ids.is_empty())
  prove share_no_query(waiters) and every waiter in waiters { are_rising(waiter.ids) }
  waiters.sort_by(waiter => waiter.ids[0])
  prove share_no_query(waiters)
}

fn remove_id(edit ids: List<Int>, id: Int) {
  claim if are_rising(old ids) { ids.is_empty() or are_rising(ids) }
  claim every other: Int { ids.has(other) == (other != id and (old ids).has(other)) }

  ids.retain(other => other != id)
}

// Drops the records of queries that have ended. Their ids aren't used again.
pub fn Progress.forget(edit self, ids: [Int]) {
  claim identical(@waiters, old @waiters) and @next_id == old @next_id
  claim if succeeds {
    every id in ids { not @tickets.has(id) }
  } else {
    identical(self, old self)
  }

  claim succeeds == every id in ids { 1 <= id < old @next_id and not is_waiting(old @tickets, id) }
  claim every id: Int {
    ids.has(id) or identical(@tickets.get(id), (old @tickets).get(id))
  }

  for id in ids {
    if not 1 <= id < @next_id { fail unknown_query(id) }
    if @tickets.get(id) is some(ticket) and ticket.state is :waiting {
      fail Refusal { message: "query {id} is still waiting, so cancel it first" }
    }
  }

  forgotten = Set.of(ids)
  @tickets.retain((id, _) => not forgotten.has(id))
}

fn unknown_query(id: Int) -> Refusal { Refusal { message: "there's no query {id}" } }
