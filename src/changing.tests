import system { FakeDisk }
import ./catalog as catalogs
import ./parser
import ./progress { Progress }
import ./queries
import ./tables { kill_before_sync, load_rows, new_table, run_to_end }

with Fs, Disk, FileInfo, FileControl = FakeDisk.new()

// Makes a table of two loads, each of four pages with one row. Every fee is 0.
fn table_of_fees() -> Database {
  database = new_table(["id:int", "fee:int"], ["id"], 1)
  for start in [0, 4] { load_rows(database, start, start + 4, id => "{id},0") }
  database
}

fn update(database: Database, text: Str) -> Int {
  apply(database, parser.parse_update(text, Catalog.read(database).schema))
}

fn submit_sum(database: Database) { _ = queries.submit(database, ["total sum(fee)"], 0) }

fn sum_of(database: Database, id: Int) -> Int? {
  queries.open_answer(database, id).section(0).words().last()?.to_int()
}

test "whichever change to the disk fails, an update gives its space back unless it may have counted" {
  database = table_of_fees()
  if each(false, true) { _ = update(database, "fee = 1 where id = 1") }
  (before, changes_before) = (Fs.files, Fs.changes_tried)
  Fs.failing_changes = [each(0..20)]
  _ = update(database, "id = 9 where id > 2") catch io.Error(error) {
    was_saving = error.path is "db/locks/catalog.next" | "db/catalog" | "db"
    expect was_saving or Fs.files == before
    return
  }

  expect Fs.changes_tried - changes_before < 20
}

test "damage stops just the changes that need it, though they may have begun to write" {
  database = table_of_fees()
  Fs.files["db/pages/4"][0] ^= 1
  expect update(database, "id = 9 where id = 5") == 1

  before = Fs.files
  expect update(database, "id = 8 where fee = 0") fails Damaged { file: "pages/4" }
  expect Fs.files == before
}

test "a damaged byte of a change fails the queries that came after it, and no other" (at: u16) {
  database = table_of_fees()
  submit_sum(database)
  _ = update(database, "fee = 1 where id = 1")
  submit_sum(database)
  start = Fs.files["db/pages/-1"].size
  _ = update(database, "fee = 2 where id = 2")
  submit_sum(database)

  size = Fs.files["db/pages/-1"].size
  Fs.files["db/pages/-1"][start + at % (size - start)] ^= 1
  run_to_end(database, 3)
  expect sum_of(database, 1) == 0 and sum_of(database, 2) == 1
  expect sum_of(database, 3) fails Damaged { file: "pages/-1" }
  expect update(database, "fee = 3 where id = 2") fails Damaged { file: "pages/-1" }
}

test "a version that can't be read doesn't hold up those who need another" {
  database = table_of_fees()
  submit_sum(database)
  _ = update(database, "fee = 1 where id < 4")
  submit_sum(database)

  (path, is_waiting): (Text, List<Bool>) =
    each(("db/pages/0", [true, false]), ("db/pages/-1", [false, true]))
  Fs.denied = [path]
  expect run_to_end(database, 3) fails io.Error { reason: :denied, .. }
  expect Progress.read(database).tickets.map((_, ticket) => ticket.state is :waiting) == is_waiting

  Fs.denied = []
  run_to_end(database, 3)
  expect sum_of(database, 1) == 0 and sum_of(database, 2) == 4
}

test "a killed update that a later command has seen survives a power cut" {
  database = table_of_fees()
  kill_before_sync(database, () => { _ = update(database, "fee = 1 where id = 1") })

  if each(false, true) {
    submit_sum(database)
  } else {
    expect update(database, "fee = 1 where id = 1") == 1
  }

  Disk.restart(each(0..12))
  reopened = catalogs.open_database("db")
  submit_sum(reopened)
  run_to_end(reopened, 3)
  expect sum_of(reopened, 1) == 1
}
