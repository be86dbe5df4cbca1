// How an `ask` waits for its query to end. There's no server, so one of the askers runs the scan
// for everyone. The others look at the record now and then, and take over if that one stops or is
// killed.
import io
import tasks
import ./files { Database }
import ./locks
import ./progress { Headway, Progress }
import ./scanning

// Except in a crowd, an asker checks at intervals between these whether its query has ended, and
// tries this often to take over the scan.
const min_check_interval = 1ms
const max_check_interval = 100ms
const takeover_interval = 10ms

// About what it costs to read the record, and what each query in it adds to that.
const record_read_time = 200us
const ticket_read_time = 1us

// Between them, the askers should take no more than one part in this many of a core.
const core_parts = 2

// There may be far fewer askers than queries, so an interval that's stretched for a crowd is at
// most one part in this many of the wait so far. A try costs less than a check, and is also how
// most askers learn that the scan has ended.
const check_wait_parts = 2
const takeover_wait_parts = 8

// Returns once the query has ended. `start` is when it was asked.
pub fn wait_for(database: Database, id: Int, start: MonotonicTime) {
  while intervals_for(Progress.read(database), id, Clock.monotonic() - start) is some(intervals) {
    if try_to_take_over(database, intervals) is some(_lock) { return scan_for(database, id) }
  }
}

// Returns the scan's lock, or none if others still have it when the next check is due.
fn try_to_take_over(database: Database, intervals: Intervals) -> io.Lock? {
  next_check = Clock.monotonic() + intervals.check
  loop {
    if locks.for_scan(database, 0s) is some(lock) { return lock }

    pause = min(next_check - Clock.monotonic(), intervals.takeover)
    if pause <= 0s or tasks.sleep(pause) is not :woke { return none }
  }
}

// Runs the scan for everyone until this query has ended. The caller has to hold the scan's lock.
fn scan_for(database: Database, id: Int) {
  // The process that let go of the scan may have just finished this query too.
  var has_ended = Progress.read(database).has_ended(id)
  while not has_ended {
    outcome = scanning.take_turn(database, scanning.default_batch, Int.max_value(), :answer(id))
    has_ended = not outcome.waiting.has(id)
  }
}

// How long an asker waits before it reads the record again, and between its tries for the scan.
data Intervals { check: Duration, takeover: Duration }

// Returns none if the query has ended.
fn intervals_for(record: Progress, id: Int, waited: Duration) -> Intervals? {
  if record.has_ended(id) { return none }

  (alone, crowded) = (check_interval(waited, record.headway(id)), crowded_interval(record))
  Intervals {
    check: max(alone, min(crowded, waited / check_wait_parts)),
    takeover: max(takeover_interval, min(crowded, waited / takeover_wait_parts)),
  }
}

// Returns the interval that leaves the machine to the scan, if each waiting query has an asker.
fn crowded_interval(record: Progress) -> Duration {
  read_time = record_read_time + ticket_read_time * record.tickets.size
  waiting_count = record.waiters.sum(waiter => Int(waiter.ids.size))
  read_time * (core_parts * waiting_count)
}

// Reading the record takes time from the scan, so a query waits for half as long as it seems to
// need.
fn check_interval(waited: Duration, headway: Headway) -> Duration {
  needed = if headway.had == 0 { waited } else { waited * headway.left / headway.had }
  max(min_check_interval, min(needed / 2, max_check_interval))
}
