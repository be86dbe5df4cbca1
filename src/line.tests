import system { FakeDisk }

with Fs, Disk, FileInfo, FileControl = FakeDisk.new()

test "places that are stuck or abandoned hold nobody up for long, and are removed" {
  folder = io.Folder.open_or_create("lock")
  for name in ["0.waiting", "1.waiting", "notes"] { folder.save(name, "") }
  stuck = folder.open_to_write("1.waiting")
  stuck.lock()

  start = Clock.monotonic()
  _held = lock(folder)
  expect Clock.monotonic() - start < 250ms
  expect folder.list_names() == ["notes"]
}

test "however long each holds the lock, nobody waits for more turns than there are waiters" {
  (count, hold) = (each(2, 4, 30), each(2ms, 30ms, 200ms))
  _ = tasks.map_index(count, _ => {
    folder = io.Folder.open_or_create("lock")
    for _ in 0..5 {
      start = Clock.monotonic()
      _held = lock(folder)
      expect Clock.monotonic() - start <= count * (hold + max_front_pause)
      _ = tasks.sleep(hold)
    }
  })
}
