// The shared scan. It works in batches, each of which ends by replacing the saved record. So
// resuming after a kill is no different from going on after a query has arrived.
//
// No other command can change the record while the scan has it, so the scan takes it in turns.
// `Lease.begin` says when a turn begins, and `Scan.reason_to_stop` says when it ends.
part scanning_batch, scanning_rules

import bitset { BitSet }
import cores
import io
import tasks
import ./catalog { Catalog }
import ./crowd { Crowd, Served }
import ./files { Damaged, Database }
import ./haul { DamagedPage, Haul }
import ./locks
import ./piles { Addition, Pile }
import ./progress { Progress, state_after }
import ./revisions { History, Need, patch_pages, patch_start }
import ./scheduler {
  Read, Scheduler, Waiter, has_crossed_off, has_had_haul, have_followed_reads, is_read_for,
  needs_nothing, reads_add_up, wants,
}
import ./serving { Serving, Unreadable }
import ./sizing { Sizing }
import ./versions { Version, Versions }

pub const default_batch = 256

// The longest that a stream of other commands can hold up the scan's next try for the record.
const max_yield = 250ms

// However long the scan was kept out, it makes up for no more than this.
const max_lease = 2s

// A batch ends early once its findings take about this much memory.
pub const max_batch_bytes = 32 << 20

// What the scan is being run for. It serves every waiting query, whichever this is.
pub type Goal =
  | all_answers      // for `run`
  | trace            // for `run --trace`, which also prints each read once it's saved
  | answer(id: Int)  // for `ask`

// One page read, with its queries given by id.
pub data Step { page: Size, queries: List<Int>, overdue: Int? }

pub data Outcome {
  read_count: Int,
  steps: List<Step>,   // the reads, if they were traced
  waiting: List<Int>,  // the queries that need more pages
}

// Reads batches of pages for the waiting queries, and saves each, until it has a reason to stop. It
// passes over pages that can't be read, and only fails for them if they block its goal. The caller
// has to hold the scan's lock.
pub fn take_turn(
  database: Database,
  batch_reads: Int,
  max_reads: Int,
  goal: Goal = :all_answers,
  max_bytes: Int = max_batch_bytes,
) -> Outcome {
  lease = Lease.begin(database)
  var scan = Scan(database, Progress.read(database), max_bytes)
  var read_count = 0, steps = List<Step>()
  var batch = scan.read_batch(database, min(batch_reads, max_reads), none)
  loop {
    unsaved = Unsaved {
      findings: scan.record_batch(database, edit batch),
      is_first: read_count == 0,
    }

    read_count += batch.reads.size
    if goal is :trace { steps.append(batch.reads.map(read => scan.step_of(read))) }

    has_reads_left = max_reads - read_count >= batch_reads
    if scan.reason_to_stop(database, goal, lease, batch, has_reads_left) is some(reason) {
      unsaved.save(database, scan.record)
      database.sync()

      // Any steps have to be printed first, and the next turn meets the error again.
      if reason is :blocked and steps.is_empty() and scan.read_error is some(error) { fail error }
      break
    }

    if scan.has_any_ended() { scan = Scan(database, take scan.record, max_bytes) }
    batch = scan.read_batch(database, batch_reads, unsaved)
  }

  Outcome { read_count, steps, waiting: scan.record.waiters.flat_map(waiter => copy waiter.ids) }
}

// The scan's hold on the record. It needn't give way to anyone until `end`.
type Lease { _lock: io.Lock, end: MonotonicTime }

// Lets the commands that want the record go first, so that queries can join the scan. It may then
// keep the record for as long as they did, so that no stream of them can stop it.
fn Lease.begin(database: Database) -> Lease {
  start = Clock.monotonic()
  locks.let_others_go_first(database, max_yield)
  lock = locks.for_batches(database)
  now = Clock.monotonic()
  Lease { _lock: lock, end: now + min(now - start, max_lease) }
}

// Why a turn ends.
type Stop =
  | finished      // there's nothing more to read, and the goal needs nothing
  | blocked       // the goal needs a page that can't be read
  | out_of_reads  // another whole batch would be more than was asked for
  // For the rest, the scan could go on, but gives way.
  | for_trace     // so that the caller can print the reads
  | for_answer    // so that whoever asked a query that has ended can have its answer
  | for_command   // so that a command that's waiting can change the record

// Decides whether the turn ends with this batch, which is in the record already.
fn Scan.reason_to_stop(
  self,
  database: Database,
  goal: Goal,
  lease: Lease,
  batch: Batch,
  has_reads_left: Bool,
) -> Stop? {
  if @record.waiters.is_empty() { return :finished }
  if batch.reads.is_empty() {
    return if @is_answered(goal) { :finished } else { :blocked }
  }

  if goal is :answer(id) and @is_stuck(id) { return :blocked }
  if not has_reads_left { return :out_of_reads }

  if Clock.monotonic() < lease.end { return none }
  if goal is :trace { return :for_trace }
  if @has_any_ended() or @is_answered(goal) { return :for_answer }
  if locks.is_record_wanted(database) { return :for_command }
  none
}

fn Scan.is_answered(self, goal: Goal) -> Bool { goal is :answer(id) and @record.has_ended(id) }

// Whether a query ended with the last batch. The scheduler still has it, and the record doesn't.
fn Scan.has_any_ended(self) -> Bool { @record.waiters.size < @scheduler.waiters.size }

// Whether the query needs a page that can't be read.
fn Scan.is_stuck(self, id: Int) -> Bool {
  at = @scheduler.waiters.find_where(waiter => waiter.ids.has(id)) else return false
  @scheduler.is_stuck(at) and not @record.has_ended(id)
}

// A batch that's in the record, but not yet on the disk.
data Unsaved { findings: Addition?, is_first: Bool }

// The caller has to sync the database afterward, unless it saves another batch.
fn Unsaved.save(self, database: Database, record: Progress) {
  // The record is only replaced once its findings, its own bytes and the batch before are synced.
  claim before io.Folder.rename {
    (@findings is none or Addition.save returned _)
      and Database.stage returned _
      and (@is_first or io.Folder.sync(database.folder, "") returned _)
  }

  // None of these depends on another, so they wait for the disk together.
  _ = tasks.all(
    () => if @findings is some(addition) { addition.save(database) },
    () => record.stage(database),
    () => if not @is_first { database.sync() },
  )

  // This one step both crosses the pages off and adds their findings, so neither can happen alone.
  progress.publish(database)
}

type Scan {
  record: Progress,
  catalog: Catalog,
  history: History,
  scheduler: Scheduler,
  crowd: Crowd,
  piles: List<Pile>,  // one for each of the crowd's tasks
  max_bytes: Int,
  sizing: Sizing,
  read_error: io.Error? = none,  // why pages were last found to be unreadable
}

fn Scan.new(database: Database, take record: Progress, max_bytes: Int) -> Scan {
  // This is read after the record, so it has every page that a query in the record can need.
  catalog = Catalog.read(database)
  catalog.check_covers(record)
  crowd = Crowd(record, catalog.schema)
  piles = crowd.tasks.map(task => Pile(record.tickets[task.ids[0]].last_link))
  history = History.read(database, record.waiters.map(waiter => Need {
    revision: waiter.revision,
    pages: waiter.pending,
  }))

  var needed = BitSet.new()
  for waiter in record.waiters { needed.add_all(waiter.pending) }
  versions = Versions(catalog.pages().count(), needed, history.moves)
  scheduler = Scheduler(versions, record.waiters, record.position)
  sizing = Sizing(catalog, max_bytes)
  Scan { record, catalog, history, scheduler, crowd, piles, max_bytes, sizing }
}

fn Scan.step_of(self, read: Read) -> Step {
  waiters = @scheduler.waiters
  Step {
    page: read.version.page,
    queries: read.readers.flat_map(at => copy waiters[at].ids).sorted(),
    overdue: read.overdue.map(at => waiters[at].ids[0]),
  }
}

// Moves the batch's findings into the record, and crosses its pages off there.
fn Scan.record_batch(edit self, database: Database, edit batch: Batch) -> Addition? {
  proved require have_followed_reads(
    @record.waiters, @scheduler.waiters, batch.reads, @scheduler.versions.list,
  )
  claim if succeeds {
    every waiter in old @record.waiters {
      if waiter.quota is none {
        every id in waiter.ids { has_had_batch(@record, id, waiter, old batch) }
      }
    }
  }

  // A list with a limit has the batch's pages crossed off too, and then those that it's spared.
  claim if succeeds {
    last Batch.hauls returned hauls
      and hauls.size == (old @scheduler.waiters).size == @scheduler.waiters.size
      and every at, waiter in old @scheduler.waiters {
        if waiter.quota is not none {
          has_had_haul(waiter, @scheduler.waiters[at], hauls[at])
            and is_recorded(@record, @scheduler.waiters[at], hauls[at])
        }
      }
  }

  claim if succeeds {
    @record.waiters.size < @scheduler.waiters.size or identical(@scheduler.waiters, @record.waiters)
  }

  // The pages are only crossed off once their findings are in the record, and those are returned.
  claim before Progress.advance { piles.lay_out returned _ }
  claim if succeeds {
    last piles.lay_out returned findings and identical(result, findings)
  }

  // A new file is named after the batch's first read, so it can only replace one from a lost batch.
  new_file = @record.work.page_reads
  @count(batch)
  hauls = batch.hauls(@record.waiters.size)
  @scheduler.apply_limits(hauls)
  for served in take batch.served.take() {
    for (task, find) in take served.finds { @piles[task].add(find) }
  }

  all_tasks = @crowd.tasks
  @piles.parallel_each((at, edit pile) => pile.seal(all_tasks[at]))
  findings = piles.lay_out(database, all_tasks, edit @piles, edit @record, new_file)
  @record.advance(@scheduler.waiters, hauls, @scheduler.position)
  prove every at, waiter in old @record.waiters {
    if waiter.quota is none {
      every id in waiter.ids { has_had_batch(@record, id, waiter, old batch) }
    }
  } by {
    advance_records_batch(@record, waiter, @scheduler.waiters[at], at, hauls[at], old batch)
  }

  findings
}

fn Scan.count(edit self, batch: Batch) {
  edit work = @record.work
  for read in batch.reads {
    work.page_reads += 1
    work.pages_served += read.readers.sum(at => Int(@scheduler.waiters[at].ids.size))
    if read.overdue is not none { work.overdue_reads += 1 }
  }

  for served in batch.served {
    work.comparisons_evaluated += served.comparisons_evaluated
    work.comparisons_reused += served.comparisons_made - served.comparisons_evaluated
  }
}
