// The shared scan. It works in batches, each of which starts from the saved record and ends by
// replacing it. So resuming after a kill is no different from going on to the next batch.
import ./catalog { Catalog }
import ./files { Damaged, Database, Packer }
import ./filter { SharedPage }
import ./findings { Findings }
import ./locks
import ./page { Page }
import ./progress { Progress }
import ./query { Query }
import ./scheduler { Read, Scheduler }
import ./work { Work }

pub const default_batch = 256

// A batch ends early once its findings take about this much memory.
const max_batch_bytes = 32 << 20

// One page read, with its queries given by id.
pub data Step { page: Size, queries: List<Int>, overdue: Int? }

pub data Outcome { steps: List<Step>, has_more: Bool }

// Reads up to `max_reads` pages for the queries that are waiting, and saves what came of it.
// Returns none if another process was scanning for all of `wait`.
pub fn run_batch(database: Database, max_reads: Int, wait: Duration) -> Outcome? {
  _lock = try locks.for_scan(database, wait)
  progress.change(database, (edit record) => {
    // This is read after the record, so it has every page that a query in the record can need.
    var batch = Batch(Catalog.read(database), record)
    while batch.steps.size < max_reads and batch.bytes_found < max_batch_bytes {
      read = batch.scheduler.next_read() else break
      batch.count(read)

      // Any other failure may pass, so it loses the batch and leaves the queries waiting.
      page = database.read_block<Page>(batch.catalog.pages[read.page]) catch Damaged(damage) {
        for reader in read.readers { batch.damage[reader] = damage }
        break
      }

      batch.process(read, page)
    }

    batch.finish(database, edit record)
    Outcome { steps: batch.steps, has_more: not record.waiters.is_empty() }
  })
}

// A query's part in a batch. Queries share pages and comparisons, but never findings.
data Member { query: Query, findings: Findings = Findings {} }

type Batch {
  catalog: Catalog,
  scheduler: Scheduler,
  members: List<List<Member>>,         // the queries of each of the scheduler's waiters
  damage: Map<Size, Damaged> = Map(),  // for each waiter that needs a damaged page
  work: Work,
  steps: List<Step> = [],
  bytes_found: Int = 0,
}

fn Batch.new(take catalog: Catalog, record: Progress) -> Batch {
  members = record.waiters.map(waiter => {
    waiter.ids.map(id => Member { query: record.tickets[id].query(catalog.schema) })
  })

  scheduler = Scheduler(catalog.pages.size, record.waiters, record.position)
  Batch { catalog, scheduler, members, work: record.work }
}

fn Batch.process(edit self, read: Read, take page: Page) {
  var shared = SharedPage(page)
  for reader in read.readers {
    for edit member in @members[reader] {
      rows = shared.matching(member.query.condition).list()
      @bytes_found += member.findings.add(
        member.query.selection, @catalog.schema, read.page, shared.page, rows,
      )
    }
  }

  @work.comparisons_evaluated += shared.comparisons_evaluated()
  @work.comparisons_reused += shared.comparisons_reused
}

fn Batch.count(edit self, read: Read) {
  @work.page_reads += 1
  queries = read.readers.flat_map(at => copy @scheduler.waiters[at].ids).sorted()
  @work.pages_served += queries.size
  if read.overdue is not none { @work.overdue_reads += 1 }
  @steps.push(Step {
    page: read.page,
    queries,
    overdue: read.overdue.map(at => @scheduler.waiters[at].ids[0]),
  })
}

// Writes the batch's findings to a file, and updates the record. One save of the record then both
// crosses the pages off and adds their findings, so neither can happen without the other.
fn Batch.finish(self, database: Database, edit record: Progress) {
  // The file is named after the batch's first read, so it can only replace one from a lost batch.
  var packer = Packer(:findings, record.work.page_reads)
  record.work = @work
  record.waiters.clear()
  for at, waiter in @scheduler.waiters {
    for place, id in waiter.ids {
      findings = @members[at][place].findings
      if not findings.is_empty() { record.tickets[id].findings.push(packer.pack(findings)) }
    }

    if @damage.get(at) is some(damage) {
      for id in waiter.ids { record.tickets[id].state = :failed(damage) }
    } else if waiter.is_finished() {
      for id in waiter.ids { record.finish(id) }
    } else {
      record.waiters.push(waiter)
    }
  }

  database.save_blocks(packer)
  record.position = @scheduler.position
}
