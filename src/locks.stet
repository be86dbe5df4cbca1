// How the processes that share a database take turns. Each lock is on an empty folder, and lasts
// until it's dropped or its process ends.
import io
import ./files { Database, locks_folder }

type Name = rows | progress | queue | scan

// The longest that a stream of other commands can hold up the scan's next try for the record.
const max_yield = 1s

pub fn create(database: Database) {
  all = database.subfolder(locks_folder)
  for name in Name.all { all.make_folders(name.name) }
}

fn folder(database: Database, name: Name) -> io.Folder {
  database.subfolder("{locks_folder}/{name.name}")
}

// Held while the table is created, added to or changed.
pub fn for_table(database: Database) -> io.Lock { folder(database, :rows).lock() }

// Held while the record of progress is changed. A shared lock keeps it from changing.
pub fn for_progress(database: Database, shared: Bool = false) -> io.Lock {
  _queued = folder(database, :queue).lock(shared: true)
  folder(database, :progress).lock(shared: shared)
}

// Held by the process that's scanning. Returns none if others held it for all of `wait`.
pub fn for_scan(database: Database, wait: Duration) -> io.Lock? {
  try_lock(folder(database, :scan), wait)
}

// Locks aren't given out in order, so a scan would get the record back as soon as it let go, and no
// query could join it. So the scan begins by letting the commands that have queued go first.
pub fn let_others_go_first(database: Database) {
  _emptied = try_lock(folder(database, :queue), max_yield)
}

pub fn is_anyone_queued(database: Database) -> Bool {
  try_lock(folder(database, :queue), 0s) is none
}

fn try_lock(target: io.Folder, wait: Duration) -> io.Lock? {
  target.lock(wait) catch io.Error { reason: :busy, .. } { return none }
}
