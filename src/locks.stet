// How the processes that share a database take turns. Each lock is on a folder, and lasts until
// it's dropped or its process ends.
//
// Those who wait for `rows` or `record` get it in order of arrival, by standing in a line
// (line.stet). `record_wanted` is only a signal to the scan, and sets no order. Each command shares
// it for as long as it waits for the record, so the scan can tell by one try whether anyone does.
import io
import ./files { Database, locks_folder }
import ./line

table Name      | folder: Str {
  rows          | "rows"
  record        | "progress"
  record_wanted | "queue"
  scan          | "scan"
}

pub fn create(database: Database) {
  all = database.subfolder(locks_folder)
  for name in Name.all { all.make_folders(name.folder) }
}

fn folder(database: Database, name: Name) -> io.Folder {
  database.subfolder("{locks_folder}/{name.folder}")
}

// Held while the table is created, added to or changed.
pub fn for_table(database: Database) -> io.Lock { line.lock(folder(database, :rows)) }

// Held while the record of progress is changed. A shared lock keeps it from changing.
pub fn for_progress(database: Database, shared: Bool = false) -> io.Lock {
  _signal = folder(database, :record_wanted).lock(shared: true)
  target = folder(database, :record)

  // Someone who only reads may not be allowed to write a place in the line.
  if shared { target.lock(shared: true) } else { line.lock(target) }
}

// Held by the process that's scanning. Returns none if others held it for all of `wait`.
pub fn for_scan(database: Database, wait: Duration) -> io.Lock? {
  line.try_lock(folder(database, :scan), wait)
}

// The scan's way to the record's lock. Unlike `for_progress`, it asks nobody to give way.
pub fn for_batches(database: Database) -> io.Lock { line.lock(folder(database, :record)) }

// Returns once no command is waiting for the record, or after `wait`.
pub fn let_others_go_first(database: Database, wait: Duration) {
  _unwanted = line.try_lock(folder(database, :record_wanted), wait)
}

pub fn is_record_wanted(database: Database) -> Bool {
  line.try_lock(folder(database, :record_wanted), 0s) is none
}
