import system { FakeDisk }
import tasks
import ./tables { new_table }

with Fs, Disk, FileInfo, FileControl = FakeDisk.new()

test "findings that a scan has written, and not yet recorded, aren't removed as unused" {
  database = new_table(["id:int"], [], 2)
  _ = tasks.all(
    () => {
      _lock = locks.for_progress(database)
      io.save("db/findings/0", "found")
      _ = tasks.sleep(2s)
      expect database.block_files(:findings) == [0]
    },
    () => {
      _ = tasks.sleep(1s)
      remove_unused_findings(database)
    },
  )

  // That scan ended without recording them.
  expect database.block_files(:findings).is_empty()
}
