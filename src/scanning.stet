// The shared scan. It works in batches, each of which starts from the saved record and ends by
// replacing it. So resuming after a kill is no different from going on to the next batch.
import ./catalog { Catalog }
import ./files { Damaged, Database, Packer }
import ./filter { SharedPage }
import ./findings { Findings }
import ./locks
import ./page { Page }
import ./progress { Progress }
import ./query { Query }
import ./scheduler { Read, Scheduler }
import ./work { Work }

pub const default_batch = 256

// A batch ends early once its findings take about this much memory.
const max_batch_bytes = 32 << 20

// One page read, with its queries given by id.
pub data Step { page: Size, queries: List<Int>, overdue: Int? }

pub data Outcome { steps: List<Step>, has_more: Bool }

// Reads up to `max_reads` pages for the queries that are waiting, and saves what came of it.
// Returns none if another process was scanning for all of `wait`.
pub fn run_batch(database: Database, max_reads: Int, wait: Duration) -> Outcome? {
  _lock = try locks.for_scan(database, wait)
  progress.change(database, (edit record) => {
    // This is read after the record, so it has every page that a query in the record can need.
    var batch = Batch(Catalog.read(database), record)
    while batch.steps.size < max_reads and batch.bytes_found < max_batch_bytes {
      read = batch.scheduler.next_read() else break
      batch.count(read)

      // Any other failure may pass, so it loses the batch and leaves the queries waiting.
      page = database.read_block<Page>(batch.catalog.pages[read.page]) catch Damaged(damage) {
        for reader in read.readers { batch.members[reader].damage = damage }
        break
      }

      batch.process(read, page)
    }

    batch.finish(database, edit record)
    Outcome { steps: batch.steps, has_more: not record.waiters().is_empty() }
  })
}

// A query's part in a batch. Queries share pages and comparisons, but never findings.
data Member {
  query: Query,
  findings: Findings = Findings {},
  damage: Damaged? = none,  // set if a page that it needs is damaged
}

type Batch {
  catalog: Catalog,
  scheduler: Scheduler,
  members: List<Member>,  // in the same order as the scheduler's waiters
  work: Work,
  steps: List<Step> = [],
  bytes_found: Int = 0,
}

fn Batch.new(take catalog: Catalog, record: Progress) -> Batch {
  waiters = record.waiters()
  members = waiters.map(waiter => Member { query: record.tickets[waiter.id].query(catalog.schema) })
  scheduler = Scheduler(catalog.pages.size, waiters, record.position)
  Batch { catalog, scheduler, members, work: record.work }
}

fn Batch.process(edit self, read: Read, take page: Page) {
  var shared = SharedPage(page)
  for reader in read.readers {
    edit member = @members[reader]
    rows = shared.matching(member.query.condition).list()
    @bytes_found += member.findings.add(
      member.query.selection, @catalog.schema, read.page, shared.page, rows,
    )
  }

  @work.comparisons_evaluated += shared.comparisons_evaluated()
  @work.comparisons_reused += shared.comparisons_reused
}

fn Batch.count(edit self, read: Read) {
  @work.page_reads += 1
  @work.pages_served += read.readers.size
  if read.overdue is not none { @work.overdue_reads += 1 }
  @steps.push(Step {
    page: read.page,
    queries: read.readers.map(at => @scheduler.waiters[at].id),
    overdue: read.overdue.map(at => @scheduler.waiters[at].id),
  })
}

// Writes the batch's findings to a file, and updates the record. One save of the record then both
// crosses the pages off and adds their findings, so neither can happen without the other.
fn Batch.finish(self, database: Database, edit record: Progress) {
  // The file is named after the batch's first read, so it can only replace one from a lost batch.
  var packer = Packer(:findings, record.work.page_reads)
  record.work = @work
  for at, waiter in @scheduler.waiters {
    edit ticket = record.tickets[waiter.id]
    member = @members[at]
    if not member.findings.is_empty() { ticket.findings.push(packer.pack(member.findings)) }
    if member.damage is some(damage) {
      ticket.state = :failed(damage)
    } else {
      record.advance(waiter)
    }
  }

  database.save_blocks(packer)
  record.position = @scheduler.position
}
