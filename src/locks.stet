// How the processes that share a database take turns. Each lock is on an empty folder, and lasts
// until it's dropped or its process ends.
import io
import ./files { Database }

type Name = rows | progress | queue | scan

// The longest that a stream of other commands can hold up the scan's next try for the record.
const max_yield = 1s

pub fn create(database: Database) {
  io.make_folders("{database.folder}/locks")
  for name in Name.all { io.make_folders(path(database, name)) }
}

fn path(database: Database, name: Name) -> Path { "{database.folder}/locks/{name.name}/" }

// Held while the table is created, added to or changed.
pub fn for_table(database: Database) -> io.Lock { io.lock(path(database, :rows)) }

// Held while the record of progress is changed. A shared lock keeps it from changing.
pub fn for_progress(database: Database, shared: Bool = false) -> io.Lock {
  _queued = io.lock(path(database, :queue), shared: true)
  io.lock(path(database, :progress), shared: shared)
}

// Held by the process that's scanning. Returns none if others held it for all of `wait`.
pub fn for_scan(database: Database, wait: Duration) -> io.Lock? {
  try_lock(path(database, :scan), wait)
}

// Locks aren't given out in order, so a scan would get the record back as soon as it let go, and no
// query could join it. So the scan begins by letting the commands that have queued go first.
pub fn let_others_go_first(database: Database) {
  _emptied = try_lock(path(database, :queue), max_yield)
}

pub fn is_anyone_queued(database: Database) -> Bool { try_lock(path(database, :queue), 0s) is none }

fn try_lock(folder: Path, wait: Duration) -> io.Lock? {
  io.lock(folder, wait) catch io.Error { reason: :busy, .. } { return none }
}
