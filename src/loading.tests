import system { FakeDisk }
import ./catalog as catalogs
import ./schema { Schema }

with Fs, Disk, FileInfo, FileControl = FakeDisk.new()

// Makes a table into which rows.csv has been loaded once, as 10 pages.
fn loaded_table() -> Database {
  database = Database.make("db")
  catalogs.create(database, Catalog(Schema.parse(["id:int"]), ["id"], 2))
  io.save("rows.csv", "id\n" + List.filled_by(20, id => "{id}\n").join(""))
  _ = load(database, Input.open("rows.csv"))
  database
}

test "a load that can't write its index leaves no pages behind" {
  database = loaded_table()
  Fs.denied = ["db/indexes/10"]
  expect load(database, Input.open("rows.csv")) fails io.Error { reason: :denied, .. }
  expect database.block_files(:pages) == [0]
}

test "whichever change to the disk fails, a load gives its space back unless it may have counted" {
  database = loaded_table()
  (before, changes_before) = (Fs.files.keys().sorted(), Fs.changes_tried)
  Fs.failing_changes = [each(0..20)]
  _ = load(database, Input.open("rows.csv")) catch io.Error(error) {
    was_saving = error.path is "db/locks/catalog.next" | "db/catalog" | "db"
    expect was_saving or Fs.files.keys().sorted() == before
    return
  }

  expect Catalog.read(database).row_count == 40 and Fs.changes_tried - changes_before < 20
}
