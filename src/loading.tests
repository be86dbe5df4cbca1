import system { FakeDisk }
import ./tables { load_again, load_rows, new_table }

with Fs, Disk, FileInfo, FileControl = FakeDisk.new()

// Makes a table that has had one load, of 10 pages.
fn table_of_ids() -> Database {
  database = new_table(["id:int"], ["id"], 2)
  load_rows(database, 0, 20, id => "{id}")
  database
}

test "a load that can't write its index leaves no pages behind" {
  database = table_of_ids()
  Fs.denied = ["db/indexes/10"]
  expect load_again(database) fails io.Error { reason: :denied, .. }
  expect database.block_files(:pages) == [0]
}

test "whichever change to the disk fails, a load gives its space back unless it may have counted" {
  database = table_of_ids()
  (before, changes_before) = (Fs.files.keys().sorted(), Fs.changes_tried)
  Fs.failing_changes = [each(0..20)]
  load_again(database) catch io.Error(error) {
    was_saving = error.path is "db/locks/catalog.next" | "db/catalog" | "db"
    expect was_saving or Fs.files.keys().sorted() == before
    return
  }

  expect Catalog.read(database).row_count == 40 and Fs.changes_tried - changes_before < 20
}
