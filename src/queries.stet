// What staff can do with their queries.
import io
import ./answers { Answer, Findings }
import ./asking
import ./catalog { Catalog }
import ./files { Database }
import ./legacy_layout
import ./locks
import ./parser
import ./planner { Planner }
import ./progress { Progress }
import ./refusal { Refusal }

// Queues all of the queries or none, and returns their ids. Each sees the table as it is now.
pub fn submit(database: Database, texts: [Text], wait_limit: Size) -> List<Int> {
  // A query mustn't outlast the pages that it needs, so their catalog is synced before it's saved.
  claim before io.Folder.rename {
    after Catalog.read returned _ { io.Folder.sync(database.folder, "") returned _ }
  }

  claim before Progress.admit(_, _, _, given, _) { given == wait_limit }

  catalog = Catalog.read(database)

  // A load or a change may have been killed before it synced.
  database.sync()

  var planner = Planner(database, catalog)
  planned = texts.map(text => {
    query = parser.parse(text, catalog.schema)
    (planner.plan(query.condition), query.limit)
  })

  progress.change(database, (edit record) => {
    List.filled_by(texts.size, at => {
      (plan, limit) = planned[at]
      record.admit(texts[at], plan, wait_limit, limit)
    })
  })
}

pub fn ask(database: Database, text: Text, wait_limit: Size) {
  start = Clock.monotonic()
  id = submit(database, [text], wait_limit)[0]
  asking.wait_for(database, id, start)
  print_answer(database, id)
}

// Prints a finished query's answer, as CSV. It reads no pages.
pub fn print_answer(database: Database, id: Int) {
  // Saved findings never change, so this needs no lock unless a file is removed as it's read.
  answer = open_answer(database, id) catch io.Error { reason: :missing, .. } {
    _lock = locks.for_progress(database, shared: true)
    open_answer(database, id)
  }

  answer.print()
}

pub fn open_answer(database: Database, id: Int) -> Answer {
  record = Progress.read(database)
  ticket = record.ticket(id)
  match ticket.state {
    :done | :done_early(_) => {}
    :waiting => fail Refusal { message: "query {id} hasn't finished" }
    :canceled => fail Refusal { message: "query {id} was canceled" }
    :failed(damage) => fail damage
  }

  schema = Catalog.read(database).schema
  query = ticket.query(schema)
  var findings = Findings.read(database, ticket.last_link)
  for extent in ticket.legacy_findings {
    findings.add(database.read_block<legacy_layout.Findings>(extent).part(query.selection))
  }

  Answer(findings, query.selection, query.limit, schema)
}

pub fn cancel(database: Database, id: Int) {
  progress.change(database, (edit record) => record.cancel(id))
  remove_unused_findings(database)
}

pub fn forget(database: Database, ids: [Int]) {
  progress.change(database, (edit record) => record.forget(ids))
  remove_unused_findings(database)
}

// Queries that were scanned together share files, each of which stays until none refers to it.
fn remove_unused_findings(database: Database) {
  // But for places in the line for its lock, no file is removed until the record that has no use
  // for it is synced.
  claim before io.Folder.remove(_, name) {
    name.ends_with(".waiting")
      or after Progress.read returned _ { io.Folder.sync(database.folder, "") returned _ }
  }

  // No file is removed that any query in that record refers to.
  claim before io.Folder.remove(_, name) {
    name.ends_with(".waiting")
      or last Progress.read returned record
        and any file: Int { name == "{file}" and not record.refers_to(file) }
  }

  _lock = locks.for_progress(database)
  record = Progress.read(database)

  // If a power cut could bring back an older record, that one might refer to the files.
  database.sync()

  used = record.files_in_use()
  for file in database.block_files(:findings) {
    if not used.has(file) { database.remove(:findings, file) }
  }
}
