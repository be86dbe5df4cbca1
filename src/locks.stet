// How the processes that share a database take turns. Each lock is on a folder, and lasts until
// it's dropped or its process ends.
import io
import ./files { Database, locks_folder }
import ./line

type Name = rows | progress | queue | scan

// The longest that a stream of other commands can hold up the scan's next try for the record.
const max_yield = 250ms

// However long the scan was kept out, it makes up for no more than this.
const max_lease = 2s

pub fn create(database: Database) {
  all = database.subfolder(locks_folder)
  for name in Name.all { all.make_folders(name.name) }
}

fn folder(database: Database, name: Name) -> io.Folder {
  database.subfolder("{locks_folder}/{name.name}")
}

// Held while the table is created, added to or changed.
pub fn for_table(database: Database) -> io.Lock { line.lock(folder(database, :rows)) }

// Held while the record of progress is changed. A shared lock keeps it from changing.
pub fn for_progress(database: Database, shared: Bool = false) -> io.Lock {
  _queued = folder(database, :queue).lock(shared: true)
  target = folder(database, :progress)

  // Someone who only reads may not be allowed to write a place in the line.
  if shared { target.lock(shared: true) } else { line.lock(target) }
}

// Held by the process that's scanning. Returns none if others held it for all of `wait`.
pub fn for_scan(database: Database, wait: Duration) -> io.Lock? {
  line.try_lock(folder(database, :scan), wait)
}

// The scan's hold on the record. It needn't give way to other commands until `end`.
pub type Lease { _lock: io.Lock, end: MonotonicTime }

// Lets the commands that have queued go first, so that queries can join the scan. It may then keep
// the record for as long as they did, so that no stream of them can stop it.
pub fn for_batches(database: Database) -> Lease {
  start = Clock.monotonic()
  let_others_go_first(database)
  lock = line.lock(folder(database, :progress))
  now = Clock.monotonic()
  Lease { _lock: lock, end: now + min(now - start, max_lease) }
}

pub fn Lease.is_over(self) -> Bool { Clock.monotonic() >= @end }

fn let_others_go_first(database: Database) {
  _emptied = line.try_lock(folder(database, :queue), max_yield)
}

pub fn is_anyone_queued(database: Database) -> Bool {
  line.try_lock(folder(database, :queue), 0s) is none
}
