// Makes, loads and scans a table in the folder db, for tests that have a fake disk.
import io
import ./catalog { Catalog }
import ./csv_chunks { Input }
import ./files { Database }
import ./loading
import ./plain
import ./query { Query }
import ./scanning { max_batch_bytes }
import ./schema { Schema, Value }

pub fn new_table(columns: [Text], indexed: [Text], page_rows: Int) -> Database {
  database = Database.make("db")
  catalog.create(database, Catalog(Schema.parse(columns), indexed, page_rows))
  database
}

// Loads a row for each number from `start` up to `end`. `cells` returns its CSV.
pub fn load_rows(database: Database, start: Int, end: Int, cells: fn(Int) -> Text) {
  load_lines(database, List.filled_by(end - start, at => "{cells(start + at)}\n").join(""))
}

pub fn load_columns(database: Database, columns: [List<Value>]) {
  every_row = Query {
    selection: :rows(List.filled_by(columns.size, at => Size(at))),
    condition: :all([]),
  }

  load_lines(database, plain.lines(every_row, Catalog.read(database).schema, columns))
}

fn load_lines(database: Database, lines: Str) {
  names = Catalog.read(database).schema.columns.map(column => copy column.name)
  io.save("rows.csv", "{names.join(",")}\n{lines}")
  load_again(database)
}

// Loads the same rows as the last load did.
pub fn load_again(database: Database) { _ = loading.load(database, Input.open("rows.csv")) }

// Leaves what the load or change in `work` would if it were killed just before its last sync.
pub fn kill_before_sync<E>(database: Database, work: fn() fails E) {
  before = Catalog.read(database)
  work()
  after = Catalog.read(database)
  before.save(database)
  database.stage("catalog", after)
  database.publish("catalog")
}

pub fn run_to_end(database: Database, batch_reads: Int, max_bytes: Int = max_batch_bytes) {
  loop {
    outcome = scanning.take_turn(database, batch_reads, 1000, max_bytes: max_bytes)
    if outcome.waiting.is_empty() { return }
  }
}
