// Chooses which page the scan reads next. Time here is counted in page reads.
import bitset { BitSet }

// A query that the scan is working on.
pub data Waiter {
  id: Int,
  pending: BitSet,  // the pages that it needs and hasn't had
  wait_limit: Size,
  waited: Int = 0,  // the reads that have passed it over since it arrived or was last served
}

pub fn Waiter.is_finished(self) -> Bool { @pending.first_from(0) is none }

fn Waiter.is_overdue(self) -> Bool { @waited >= @wait_limit and not @is_finished() }

// One page read. Queries are given by their positions in the scheduler's `waiters`.
pub data Read {
  page: Size,
  readers: List<Size>,
  overdue: Size?,  // the query whose waiting limit chose the page, if popularity didn't
}

pub type Scheduler {
  pub readonly waiters: List<Waiter>,  // in order of arrival
  pub readonly position: Size,         // the page after the one that was read last
  demand: List<Int>,                   // how many queries are waiting for each page
}

pub fn Scheduler.new(page_count: Size, take waiters: List<Waiter>, position: Size) -> Scheduler {
  require position <= page_count
  require waiters.all(waiter => waiter.pending.first_from(page_count) is none)

  var demand = List.filled(page_count, 0)
  for waiter in waiters {
    for page in waiter.pending.list() { demand[page] += 1 }
  }

  Scheduler { waiters, position, demand }
}

// Chooses a page, and crosses it off for each query that needs it. Returns none if none needs any.
pub fn Scheduler.next_read(edit self) -> Read? {
  overdue = most_overdue(@waiters)
  page = try if overdue is some(at) {
    @most_wanted(page => @waiters[at].pending.has(page))
  } else {
    @most_wanted(_ => true)
  }

  readers = serve(edit @waiters, page)
  @demand[page] = 0
  @position = page + 1
  Read { page, readers, overdue }
}

// Of the queries that are past their limits, finds the one that has waited longest.
fn most_overdue(waiters: [Waiter]) -> Size? {
  var found: Size? = none
  for at, waiter in waiters {
    if waiter.is_overdue() and (found is not some(best) or waiter.waited > waiters[best].waited) {
      found = at
    }
  }

  found
}

// A tie goes to the page that the scan comes to first, as it circles the table. So a new query goes
// along with the scan, and collects the pages that it missed on the next lap.
fn Scheduler.most_wanted(self, is_allowed: fn(Int) -> Bool) -> Size? {
  var found: Size? = none, most = 0
  for page in @position..@demand.size {
    if @demand[page] > most and is_allowed(page) { (found, most) = (page, @demand[page]) }
  }

  for page in 0..@position {
    if @demand[page] > most and is_allowed(page) { (found, most) = (page, @demand[page]) }
  }

  found
}

fn serve(edit waiters: List<Waiter>, page: Size) -> List<Size> {
  var readers = List<Size>()
  for at in 0..waiters.size {
    edit waiter = waiters[at]
    if waiter.pending.remove(page) {
      readers.push(at)
      waiter.waited = 0
    } else {
      waiter.waited += 1
    }
  }

  readers
}
