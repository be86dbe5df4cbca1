// The shared scan. It works in batches, each of which starts from the saved record and ends by
// replacing it. So resuming after a kill is no different from going on to the next batch.
import cores
import ./catalog { Catalog }
import ./crowd { Crowd, Served, max_sheet_pages }
import ./files { Blocks, Damaged, Database }
import ./locks
import ./pages { Pages }
import ./piles { Pile }
import ./progress { Progress }
import ./rows { Packed }
import ./scheduler { Read, Scheduler }
import ./sheet { Sheet }

pub const default_batch = 256

// A batch ends early once its findings take about this much memory.
const max_batch_bytes = 32 << 20

// A sheet's unpacked columns should fit in a core's cache.
const max_sheet_rows = 1 << 15

// One page read, with its queries given by id.
pub data Step { page: Size, queries: List<Int>, overdue: Int? }

pub data Outcome {
  reads: List<Read>,
  ids: List<List<Int>>,  // the queries of each waiter that the reads name
  waiting: List<Int>,    // the queries that need more pages
}

pub fn Outcome.steps(self) -> List<Step> {
  @reads.map(read => Step {
    page: read.page,
    queries: read.readers.flat_map(at => copy @ids[at]).sorted(),
    overdue: read.overdue.map(at => @ids[at][0]),
  })
}

// Keeps what it has worked out from the record, for as long as nobody else changes that.
pub type Scanner { database: Database, max_bytes: Int, kept: Scan? = none }

pub fn Scanner.new(take database: Database, max_bytes: Int = max_batch_bytes) -> Scanner {
  Scanner { database, max_bytes }
}

// Reads up to `max_reads` pages for the queries that are waiting, and saves what came of it. The
// caller has to hold the scan's lock.
pub fn Scanner.run_batch(edit self, max_reads: Int) -> Outcome {
  locks.let_others_go_first(@database)
  _lock = locks.for_progress(@database)
  stored = progress.read_stored(@database)
  var scan = match @kept.take() {
    some(kept) if kept.stored == stored => kept
    else => Scan(@database, Progress.from_stored(stored))
  }

  // A new file is named after the batch's first read, so it can only replace one from a lost batch.
  new_file = scan.record.work.page_reads
  batch = scan.run(@database, max_reads, @max_bytes)
  scan.seal()
  piles.save(@database, scan.crowd.tasks, edit scan.piles, edit scan.record, new_file)
  scan.advance(batch)

  // This one save both crosses the pages off and adds their findings, so neither can happen alone.
  scan.stored = scan.record.save(@database)

  ids = scan.scheduler.waiters.map(waiter => copy waiter.ids)
  waiting = scan.record.waiters.flat_map(waiter => copy waiter.ids)
  if scan.record.waiters.size == ids.size { @kept = scan }
  Outcome { reads: take batch.reads, ids, waiting }
}

type Scan {
  record: Progress,
  stored: List<u8> = [],  // the record, as this scan last saved it
  catalog: Catalog,
  scheduler: Scheduler,
  crowd: Crowd,
  piles: List<Pile>,  // one for each of the crowd's tasks
  sheet_pages: Int,   // how many pages a sheet may have
}

fn Scan.new(database: Database, take record: Progress) -> Scan {
  // This is read after the record, so it has every page that a query in the record can need.
  catalog = Catalog.read(database)
  crowd = Crowd(record, catalog.schema)
  piles = crowd.tasks.map(task => Pile(record.tickets[task.ids[0]].last_link))
  scheduler = Scheduler(catalog.pages().count(), record.waiters, record.position)
  sheet_pages = most_sheet_pages(catalog)
  Scan { record, catalog, scheduler, crowd, piles, sheet_pages }
}

fn most_sheet_pages(catalog: Catalog) -> Int {
  (max_sheet_rows / catalog.page_rows).clamp(1, max_sheet_pages)
}

data Batch {
  reads: List<Read> = [],
  bytes_found: Int = 0,
  damage: Damaged? = none,  // set if the last read's page is damaged
}

// What came of the first `page_count` reads of a sheet.
data Turn {
  page_count: Int,
  served: Served,
  damage: Damaged?,  // set if the page after those is damaged
}

// The reads are chosen first, and then each core serves a sheet of them.
fn Scan.run(edit self, database: Database, max_reads: Int, max_bytes: Int) -> Batch {
  var batch = Batch {}
  core_count = cores.count()
  while batch.reads.size < max_reads and batch.bytes_found < max_bytes {
    var reads = List<Read>()
    while reads.size < min(max_reads - batch.reads.size, core_count * @sheet_pages) {
      reads.push(@scheduler.next_read() else break)
    }

    if reads.is_empty() { break }
    sheets = reads.chunks(max(reads.size.ceil_div(core_count), min(@sheet_pages, 16))).list()
    turns = cores.map(
      sheets,
      sheet => serve(database, @catalog.pages(), @crowd, sheet, max_bytes / core_count),
    )

    for at, turn in take turns {
      (page_count, size) = (turn.page_count, turn.served.bytes_found)
      @accept(turn, sheets[at], edit batch)
      if page_count < sheets[at].size {
        @sheet_pages = max(page_count, 1)
        @rewind(batch.reads.size)
        return batch
      }

      if at == 0 and 4 * size * core_count < max_bytes {
        @sheet_pages = min(2 * @sheet_pages, most_sheet_pages(@catalog))
      }
    }
  }

  batch
}

// Serves as many of the reads as it can, stopping at a damaged page or short of `max_bytes`.
fn serve(database: Database, pages: Pages, crowd: Crowd, reads: [Read], max_bytes: Int) -> Turn {
  var blocks = Blocks {}, damage: Damaged? = none

  // Any other failure may pass, so it loses the batch and leaves the queries waiting.
  pages.read(database, reads.map(read => read.page), edit blocks) catch Damaged(found) {
    damage = found
  }

  var page_count = blocks.count()
  while page_count > 0 {
    sheet = Sheet(List.filled_by(page_count, at => Packed.of(blocks.get(at))))
    limit = if page_count == 1 { Int.max_value() } else { max_bytes }
    if crowd.serve(sheet, reads[..page_count], limit) is some(served) {
      return Turn { page_count, served, damage }
    }

    (page_count, damage) = (page_count / 2, none)
  }

  Turn { page_count, served: Served {}, damage }
}

fn Scan.accept(edit self, take turn: Turn, reads: [Read], edit batch: Batch) {
  Turn { page_count, served, damage } = take turn
  edit work = @record.work
  for read in reads[..page_count + Int(damage is not none)] {
    work.page_reads += 1
    work.pages_served += read.readers.sum(at => Int(@scheduler.waiters[at].ids.size))
    if read.overdue is not none { work.overdue_reads += 1 }
    batch.reads.push(read)
  }

  work.comparisons_evaluated += served.comparisons_evaluated
  work.comparisons_reused += served.comparisons_made - served.comparisons_evaluated
  batch.bytes_found += served.bytes_found
  batch.damage = damage
  for (task, find) in take served.finds { @piles[task].add(find) }
}

// Takes back all but the batch's first reads, by choosing those again from where it began.
fn Scan.rewind(edit self, count: Int) {
  @scheduler = Scheduler(@catalog.pages().count(), @record.waiters, @record.position)
  for _ in 0..count { _ = @scheduler.next_read() }
}

fn Scan.seal(edit self) {
  tasks = @crowd.tasks
  @piles.parallel_each((at, edit pile) => pile.seal(tasks[at]))
}

// Records how far each waiter has got.
fn Scan.advance(edit self, batch: Batch) {
  @record.waiters.clear()
  for at, waiter in @scheduler.waiters {
    if batch.damage is some(damage) and batch.reads[batch.reads.size - 1].readers.has(at) {
      for id in waiter.ids { @record.tickets[id].state = :failed(damage) }
    } else if waiter.is_finished() {
      for id in waiter.ids { @record.finish(id) }
    } else {
      @record.waiters.push(waiter)
    }
  }

  @record.position = @scheduler.position
}
