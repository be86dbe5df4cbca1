// How the processes that share a database take turns. Each lock is on a folder, and lasts until
// it's dropped or its process ends.
import io
import ./files { Database, locks_folder }
import ./line

type Name = rows | progress | queue | scan

pub fn create(database: Database) {
  all = database.subfolder(locks_folder)
  for name in Name.all { all.make_folders(name.name) }
}

fn folder(database: Database, name: Name) -> io.Folder {
  database.subfolder("{locks_folder}/{name.name}")
}

// Held while the table is created, added to or changed.
pub fn for_table(database: Database) -> io.Lock { line.lock(folder(database, :rows)) }

// Held while the record of progress is changed. A shared lock keeps it from changing.
pub fn for_progress(database: Database, shared: Bool = false) -> io.Lock {
  _queued = folder(database, :queue).lock(shared: true)
  target = folder(database, :progress)

  // Someone who only reads may not be allowed to write a place in the line.
  if shared { target.lock(shared: true) } else { line.lock(target) }
}

// Held by the process that's scanning. Returns none if others held it for all of `wait`.
pub fn for_scan(database: Database, wait: Duration) -> io.Lock? {
  line.try_lock(folder(database, :scan), wait)
}

// The scan's way to the record's lock. Unlike `for_progress`, it asks nobody to give way.
pub fn for_batches(database: Database) -> io.Lock { line.lock(folder(database, :progress)) }

// Returns once no command is waiting for the record, or after `wait`.
pub fn let_others_go_first(database: Database, wait: Duration) {
  _emptied = line.try_lock(folder(database, :queue), wait)
}

pub fn is_anyone_queued(database: Database) -> Bool {
  line.try_lock(folder(database, :queue), 0s) is none
}
