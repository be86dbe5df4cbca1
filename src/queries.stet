// What staff can do with their queries.
import io
import ./catalog { Catalog }
import ./files { Database }
import ./findings { Findings }
import ./locks
import ./parser
import ./planner
import ./progress { Progress, Ticket }
import ./refusal { Refusal }
import ./scanning

// How often a query that someone else is scanning for checks whether it has ended.
const check_interval = 100ms

// Queues all of the queries or none, and returns their ids. Each covers the pages that exist now.
pub fn submit(database: Database, texts: [Text], wait_limit: Size) -> List<Int> {
  catalog = Catalog.read(database)

  // A load may have been killed before it synced. A query mustn't outlast the pages that it needs.
  io.sync(database.folder)

  plans =
    texts.map(text => planner.plan(database, catalog, parser.parse(text, catalog.schema).condition))
  progress.change(database, (edit record) => {
    List.filled_by(texts.size, at => record.admit(texts[at], plans[at], wait_limit))
  })
}

// Returns once the query has ended. Meanwhile it runs the scan for everyone, unless another process
// is doing so. If that one stops or is killed, this one takes over.
pub fn wait_for(database: Database, id: Int) {
  while Progress.read(database).ticket(id).state is :waiting {
    _ = scanning.run_batch(database, scanning.default_batch, check_interval)
  }
}

// Returns a finished query's answer, as CSV. It reads no pages.
pub fn answer(database: Database, id: Int) -> Text {
  (ticket, findings) = read_findings(database, id)
  schema = Catalog.read(database).schema
  findings.answer(ticket.query(schema).selection, schema)
}

fn read_findings(database: Database, id: Int) -> (Ticket, Findings) {
  _lock = locks.for_progress(database, shared: true)
  record = Progress.read(database)
  ticket = record.ticket(id)
  match ticket.state {
    :done => {}
    :waiting => fail Refusal { message: "query {id} hasn't finished" }
    :canceled => fail Refusal { message: "query {id} was canceled" }
    :failed(damage) => fail damage
  }

  var findings = Findings {}
  for extent in ticket.findings { findings.merge(database.read_block<Findings>(extent)) }
  (ticket, findings)
}

pub fn cancel(database: Database, id: Int) {
  progress.change(database, (edit record) => record.cancel(id))
  remove_unused_findings(database)
}

pub fn forget(database: Database, ids: [Int]) {
  progress.change(database, (edit record) => record.forget(ids))
  remove_unused_findings(database)
}

// Queries that shared a batch share its file, which stays until none of them refers to it.
fn remove_unused_findings(database: Database) {
  _lock = locks.for_progress(database)
  record = Progress.read(database)

  // If a power cut could bring back an older record, that one might refer to the files.
  io.sync(database.folder)

  var used = Set<Int>()
  for _, ticket in record.tickets { used.extend(ticket.findings.map(extent => extent.file)) }
  for file in database.block_files(:findings) {
    if not used.has(file) { io.remove(database.block_file(:findings, file)) }
  }
}
