// Chooses which page the scan reads next. Time here is counted in page reads.
part scheduler_rules

import bitset { BitSet }

// Some queries that the scan is working on. They need the same pages and have waited equally long,
// so they'll be served alike to the end, and the scheduler treats them as one.
pub data Waiter {
  ids: List<Int>,   // in order of arrival
  pending: BitSet,  // the pages that it needs and hasn't had
  wait_limit: Size,
  waited: Size = 0,  // the reads that have passed it over since it arrived or was last served
}

pub fn Waiter.is_finished(self) -> Bool {
  claim result == needs_nothing(self)

  @pending.first_from(0) is none
}

fn Waiter.is_overdue(self, unreadable: BitSet) -> Bool {
  claim result == is_past_limit(self, unreadable)

  @waited >= @wait_limit and not unreadable.has_all(@pending)
}

// One page read. Waiters are given by their positions in the scheduler's list.
pub data Read {
  page: Size,
  readers: List<Size>,
  overdue: Size?,  // the query whose waiting limit chose the page, if popularity didn't
}

pub type Scheduler {
  pub readonly waiters: List<Waiter>,  // in the order that their first queries arrived
  pub readonly position: Size,         // the page after the one that was read last
  pub readonly unreadable: BitSet,     // the pages that it passes over, which stay pending
  demand: List<Int>,                   // how many queries are waiting for each of the others
  ceiling: Int,                        // a search can stop at a page that's wanted this much
  all_pages: BitSet,
}
  claim every page in 0..@demand.size { @demand[page] <= @ceiling and @all_pages.has(page) }
  claim every page in 0..@demand.size {
    @demand[page] == if @unreadable.has(page) { 0 } else { popularity(@waiters, page) }
  }
  claim every method { identical(@unreadable, old @unreadable) }
  claim every waiter in @waiters {
    needs_only_pages_below(waiter, @demand.size) and waiter.ids.size > 0
  }

pub fn Scheduler.new(
  page_count: Size,
  take waiters: List<Waiter>,
  position: Size,
  take unreadable: BitSet = BitSet.new(),
) -> Scheduler {
  require position <= page_count
  require waiters.all(waiter => waiter.pending.first_from(page_count) is none)
  require waiters.all(waiter => not waiter.ids.is_empty())
  claim identical(result.waiters, old waiters) and identical(result.unreadable, old unreadable)

  var demand = List.filled(page_count, 0)
  for waiter in waiters { add_demand(edit demand, waiter) }
  for page in 0..page_count {
    if unreadable.has(page) { demand[page] = 0 }
  }

  ceiling = demand.max() else 0
  all_pages = BitSet.new().complement(page_count)
  Scheduler { waiters, position, unreadable, demand, ceiling, all_pages }
}

fn add_demand(edit demand: [Int], waiter: Waiter) {
  claim every page in 0..demand.size {
    demand[page] == (old demand)[page] + if waiter.pending.has(page) { waiter.ids.size } else { 0 }
  }

  var next = 0
  while waiter.pending.first_from(next) is some(found) {
    invariant every page in 0..demand.size {
      demand[page]
        == (old demand)[page]
          + if page < next and waiter.pending.has(page) { waiter.ids.size } else { 0 }
    }

    demand[found] += waiter.ids.size
    next = found + 1
  }
}

// Chooses a page, and crosses it off for each query that needs it. Returns none if none is left.
pub fn Scheduler.next_read(edit self) -> Read? {
  // The scan goes on until every query has had all of its pages that can be read.
  claim (result is none) == every waiter in old @waiters { not can_be_served(waiter, @unreadable) }
  claim if result is some(read) { not @unreadable.has(read.page) }
  claim if result is none { identical(@waiters, old @waiters) }

  // A page goes once to each query that needs it, and then that query never needs it again. What
  // else a query needs isn't touched, whatever happens to the others.
  claim @waiters.size == (old @waiters).size
  claim if result is some(read) {
    not read.readers.is_empty() and are_readers_of(read.readers, old @waiters, read.page)
  }

  claim if result is some(read) {
    every at, waiter in old @waiters { has_followed_read(waiter, @waiters[at], read.page) }
  }

  // If any query is past its limit, the page is one that the longest waiting of them needs.
  claim if result is some(read) and read.overdue is some(first) {
    is_first_in_line(old @waiters, first, @unreadable)
      and (old @waiters)[first].pending.has(read.page)
  }

  // Otherwise no page is wanted by more queries.
  claim if result is some(read) and read.overdue is none {
    (every waiter in old @waiters { not is_past_limit(waiter, @unreadable) }) and every page: Int {
      @unreadable.has(page) or popularity(old @waiters, page) <= popularity(old @waiters, read.page)
    }
  }

  // Nobody starves. Each time that an overdue query is passed over, it moves up the line.
  claim if result is some(read) {
    every at, waiter in old @waiters {
      if is_past_limit(waiter, @unreadable) and not waiter.pending.has(read.page) {
        read.overdue is some(first) and has_overtaken(old @waiters, @waiters, at, first)
      }
    }
  }

  overdue = most_overdue(@waiters, @unreadable)
  page = try if overdue is some(at) {
    most_wanted(@demand, @ceiling, @position, @waiters[at].pending)
  } else {
    most_wanted(@demand, @ceiling, @position, @all_pages)
  }

  if overdue is none { @ceiling = @demand[page] }
  readers = serve(edit @waiters, page)
  @demand[page] = 0
  @position = page + 1
  Read { page, readers, overdue }
}

// Makes this many reads, or as many as are needed.
pub fn Scheduler.next_reads(edit self, count: Int) -> List<Read> {
  claim have_followed_reads(old @waiters, @waiters, result)

  var reads = List<Read>()
  while reads.size < count {
    spec before = @waiters
    read = @next_read() else break
    proof reads_add_up(old @waiters, before, @waiters, reads, [read])
    reads.push(read)
  }

  reads
}

pub proof fn reads_add_up(
  start: [Waiter],
  middle: [Waiter],
  end: [Waiter],
  first: [Read],
  second: [Read],
) {
  require have_followed_reads(start, middle, first), have_followed_reads(middle, end, second)
  claim have_followed_reads(start, end, first + second)

  prove every read in second { not is_read(first, read.page) }
}

// Of the queries that are past their limits, finds the one that has waited longest.
fn most_overdue(waiters: [Waiter], unreadable: BitSet) -> Size? {
  claim if result is some(first) { is_first_in_line(waiters, first, unreadable) }
  claim if result is none {
    every waiter in waiters { not is_past_limit(waiter, unreadable) }
  }

  var found: Size? = none
  for at, waiter in waiters {
    if waiter.is_overdue(unreadable)
        and (found is not some(best) or waiter.waited > waiters[best].waited) {
      found = at
    }
  }

  found
}

// A tie goes to the page that the scan comes to first, as it circles the table. So a new query goes
// along with the scan, and collects the pages that it missed on the next lap.
fn most_wanted(demand: [Int], ceiling: Int, position: Size, among: BitSet) -> Size? {
  proved require every page in 0..demand.size { demand[page] <= ceiling }
  claim if result is some(best) { best < demand.size and among.has(best) and demand[best] > 0 }
  claim every page in 0..demand.size {
    if among.has(page) {
      demand[page] <= if result is some(best) { demand[best] } else { 0 }
    }
  }

  var found: Size? = none, most = 0
  for page in position..demand.size {
    if demand[page] > most and among.has(page) {
      if demand[page] == ceiling { return page }
      (found, most) = (page, demand[page])
    }
  }

  for page in 0..position {
    invariant if found is some(best) {
      best < demand.size and most == demand[best]
    } else {
      most == 0
    }

    invariant every seen in 0..demand.size {
      if among.has(seen) and not page <= seen < position { demand[seen] <= most }
    }

    if demand[page] > most and among.has(page) {
      if demand[page] == ceiling { return page }
      (found, most) = (page, demand[page])
    }
  }

  found
}

fn serve(edit waiters: List<Waiter>, page: Size) -> List<Size> {
  claim waiters.size == (old waiters).size
  claim every at, waiter in old waiters { has_followed_read(waiter, waiters[at], page) }
  claim are_readers_of(result, old waiters, page)

  var readers = List<Size>()
  for at in 0..waiters.size {
    edit waiter = waiters[at]
    if waiter.pending.remove(page) {
      readers.push(at)
      waiter.waited = 0
    } else {
      waiter.waited += 1
    }
  }

  readers
}
