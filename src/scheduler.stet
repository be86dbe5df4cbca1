// Chooses which page the scan reads next. Time here is counted in page reads.
part scheduler_rules

import bitset { BitSet }
import ./files { Damaged }
import ./haul { Haul }
import ./quota { Quota, is_spared }
import ./revisions { Revision }
import ./versions { Version, Versions }

// Some queries that the scan is working on. They need the same pages of the same revision and have
// waited equally long, so they'll be served alike to the end, and the scheduler treats them as one.
pub data Waiter {
  ids: List<Int>,   // in order of arrival
  pending: BitSet,  // the pages that it needs and hasn't had
  wait_limit: Size,
  waited: Size = 0,  // the reads that have passed it over since it arrived or was last served
  revision: Revision = Revision {},  // the table as it was when they were submitted
  quota: Quota? = none,  // set for a list with a limit
}

pub fn Waiter.pages_spared(self) -> Size { @quota?.pages_spared else 0 }

// Finds a waiter that a new one can join, since both would be served alike to the end.
pub fn find_alike(waiters: [Waiter], arrival: Waiter) -> Size? {
  claim if result is some(at) { at < waiters.size and are_served_alike(waiters[at], arrival) }

  // Which pages a list with a limit gives up depends on its own rows, so it has a waiter to itself.
  if arrival.quota is not none { return none }

  waiters.find_where(other => {
    other.quota is none
      and other.waited == arrival.waited
      and other.wait_limit == arrival.wait_limit
      and other.pending == arrival.pending
      and other.revision == arrival.revision
  })
}

fn Waiter.needs(self, version: Version) -> Bool {
  claim result == wants(self, version)

  @pending.has(version.page) and version.is_in(@revision.number)
}

pub fn Waiter.is_finished(self) -> Bool {
  claim result == needs_nothing(self)

  @pending.first_from(0) is none
}

// Returns the damage that the waiter fails with, now that it has had this haul. That's any that it
// meets, unless it has a limit and may yet find its rows on earlier pages.
pub fn Waiter.fatal_damage(self, haul: Haul) -> Damaged? {
  own = @quota else return haul.damaged?.damage
  if @is_finished() { own.damage } else { none }
}

fn Waiter.is_overdue(self, unreadable: BitSet) -> Bool {
  claim result == is_past_limit(self, unreadable)

  @waited >= @wait_limit and not unreadable.has_all(@pending)
}

// One page read. Waiters are given by their positions in the scheduler's list.
pub data Read {
  version: Version,
  readers: List<Size>,
  overdue: Size?,  // the query whose waiting limit chose the page, if popularity didn't
}

pub type Scheduler {
  pub readonly waiters: List<Waiter>,  // in the order that their first queries arrived
  pub readonly position: Size,         // the page after the one that was read last
  pub readonly versions: Versions,
  unreadable: List<BitSet>,  // for each waiter, the pages that it passes over, which stay pending
  demand: List<Int>,         // how many queries are waiting for each version that can be read
  ceiling: Int,              // a search can stop at a version that's wanted this much
}
  claim @demand.size == @versions.list.size and @unreadable.size == @waiters.size
  claim every slot in 0..@demand.size { @demand[slot] <= @ceiling }
  claim every slot, version in @versions.list {
    @demand[slot] == if @versions.unreadable.has(slot) { 0 } else { popularity(@waiters, version) }
  }
  claim every method {
    identical(@versions, old @versions) and identical(@unreadable, old @unreadable)
  }
  claim every at, waiter in @waiters {
    has_versions(waiter, @versions)
      and are_unreadable_pages(@unreadable[at], waiter.revision.number, @versions)
      and waiter.ids.size > 0
  }

pub fn Scheduler.new(
  take versions: Versions,
  take waiters: List<Waiter>,
  position: Size,
) -> Scheduler {
  require waiters.all(waiter => not waiter.ids.is_empty())
  claim identical(result.waiters, old waiters) and identical(result.versions, old versions)

  var demand = List.filled(versions.list.size, 0)
  for waiter in waiters { add_demand(edit demand, versions, waiter) }
  for slot in 0..demand.size {
    if versions.unreadable.has(slot) { demand[slot] = 0 }
  }

  ceiling = demand.max() else 0
  unreadable = waiters.map(waiter => unreadable_pages(versions, waiter.revision.number))
  Scheduler { waiters, position, versions, unreadable, demand, ceiling }
}

fn add_demand(edit demand: [Int], versions: Versions, waiter: Waiter) {
  proved require demand.size == versions.list.size
  claim has_versions(waiter, versions)
  claim every slot, version in versions.list {
    demand[slot] == (old demand)[slot] + if wants(waiter, version) { waiter.ids.size } else { 0 }
  }

  var next = 0
  while waiter.pending.first_from(next) is some(found) {
    invariant every slot, version in versions.list {
      demand[slot]
        == (old demand)[slot]
          + if version.page < next and wants(waiter, version) { waiter.ids.size } else { 0 }
    }

    invariant every page: Int {
      if page < next and waiter.pending.has(page) {
        any version in versions.list { version.page == page and wants(waiter, version) }
      }
    }

    demand[versions.slot_of(found, waiter.revision.number)] += waiter.ids.size
    next = found + 1
  }
}

fn unreadable_pages(versions: Versions, revision: Size) -> BitSet {
  claim are_unreadable_pages(result, revision, versions)

  var pages = BitSet.new(), next = 0
  while versions.unreadable.first_from(next) is some(found) {
    invariant every page: Int {
      pages.has(page) == any slot, listed in versions.list {
        slot < next
          and versions.unreadable.has(slot)
          and listed.page == page
          and listed.is_in(revision)
      }
    }

    version = versions.list[found]
    if version.is_in(revision) { pages.add(version.page) }
    next = found + 1
  }

  pages
}

// Whether the waiter at this position needs a page that can't be read. A list with a limit is only
// sure to need its first.
pub fn Scheduler.is_stuck(self, at: Size) -> Bool {
  waiter = @waiters[at]
  if waiter.quota is none { return waiter.pending.has_any(@unreadable[at]) }
  waiter.pending.first_from(0) is some(first) and @unreadable[at].has(first)
}

// Chooses a page, and crosses it off for each query that needs it. Returns none if none is left.
pub fn Scheduler.next_read(edit self) -> Read? {
  // The scan goes on until every query has had all of its pages that can be read.
  claim (result is none)
    == every at, waiter in old @waiters { not can_be_served(waiter, @unreadable[at]) }
  claim if result is some(read) { is_readable(@versions, read.version) }
  claim if result is none { identical(@waiters, old @waiters) }

  // A version goes once to each query that needs it, and then that query never needs the page
  // again. What else a query needs isn't touched, whatever happens to the others.
  claim @waiters.size == (old @waiters).size
  claim if result is some(read) {
    not read.readers.is_empty() and are_readers_of(read.readers, old @waiters, read.version)
  }

  claim if result is some(read) {
    every at, waiter in old @waiters { has_followed_read(waiter, @waiters[at], read.version) }
  }

  // If any query is past its limit, the version is one that the longest waiting of them needs.
  claim if result is some(read) and read.overdue is some(first) {
    is_first_in_line(old @waiters, first, @unreadable)
      and wants((old @waiters)[first], read.version)
  }

  // Otherwise no version is wanted by more queries.
  claim if result is some(read) and read.overdue is none {
    (every at, waiter in old @waiters { not is_past_limit(waiter, @unreadable[at]) })
      and every slot, version in @versions.list {
        @versions.unreadable.has(slot)
          or popularity(old @waiters, version) <= popularity(old @waiters, read.version)
      }
  }

  // Nobody starves. Each time that an overdue query is passed over, it moves up the line.
  claim if result is some(read) {
    every at, waiter in old @waiters {
      if is_past_limit(waiter, @unreadable[at]) and not wants(waiter, read.version) {
        read.overdue is some(first) and has_overtaken(old @waiters, @waiters, at, first)
      }
    }
  }

  overdue = most_overdue(@waiters, @unreadable)
  var slot = try @choose(overdue, @position)
  if start_for_limits(@waiters, @versions.list[slot]) is some(page) {
    slot = try @choose(overdue, page)
  }

  if overdue is none { @ceiling = @demand[slot] }
  version = @versions.list[slot]
  proof someone_wants(@waiters, version)
  readers = serve(edit @waiters, version)
  @demand[slot] = 0
  @position = version.page + 1
  Read { version, readers, overdue }
}

// Finds the most wanted version, of the overdue waiter's if there is one, looking from this page
// on.
fn Scheduler.choose(self, overdue: Size?, page: Size) -> Size? {
  start = @versions.first_from(page)
  at = overdue else return most_wanted(@demand, @ceiling, start, _ => true)
  (waiter, all) = (@waiters[at], @versions.list[..])
  most_wanted(
    @demand,
    @ceiling,
    start,
    other => all.get(other) is some(found) and waiter.needs(found),
  )
}

// A list with a limit is sure to need its first page, and may be spared any other. So if only such
// lists want this version, this returns the first page that they could all need.
fn start_for_limits(waiters: [Waiter], version: Version) -> Size? {
  if waiters.any(waiter => waiter.quota is none and waiter.needs(version)) { return none }

  var start: Size = 0
  for waiter in waiters {
    if waiter.needs(version) and waiter.pending.first_from(start) is some(first) { start = first }
  }

  start
}

proof fn someone_wants(waiters: [Waiter], version: Version) {
  claim (popularity(waiters, version) > 0)
    == any waiter in waiters { waiter.ids.size > 0 and wants(waiter, version) }
}

// Spares each list with a limit the pages that it no longer needs, given each waiter's haul from
// a batch.
pub fn Scheduler.apply_limits(edit self, hauls: [Haul]) {
  require hauls.size == @waiters.size
  claim @waiters.size == (old @waiters).size
  claim every at, waiter in old @waiters { has_had_haul(waiter, @waiters[at], hauls[at]) }

  for at in 0..@waiters.size {
    if @waiters[at].quota is none { continue }
    earlier = copy @waiters[at]
    @waiters[at].apply_limit(hauls[at])
    lower_demand(edit @demand, @versions, earlier, @waiters[at].pending)
  }
}

fn Waiter.apply_limit(edit self, haul: Haul) {
  claim has_had_haul(old self, self, haul)

  if edit @quota is some(own) { own.add(haul, edit @pending) }
}

// Takes away the waiter's demand for each of its pages that isn't `kept`.
fn lower_demand(edit demand: [Int], versions: Versions, waiter: Waiter, kept: BitSet) {
  proved require demand.size == versions.list.size
  claim every slot, version in versions.list {
    is_lost =
      wants(waiter, version) and not kept.has(version.page) and not versions.unreadable.has(slot)
    demand[slot] == (old demand)[slot] - if is_lost { waiter.ids.size } else { 0 }
  }

  var spared = copy waiter.pending
  spared.remove_all(kept)
  var next = 0
  while spared.first_from(next) is some(page) {
    invariant every slot, version in versions.list {
      is_lost =
        wants(waiter, version) and not kept.has(version.page) and not versions.unreadable.has(slot)
      demand[slot]
        == (old demand)[slot] - if is_lost and version.page < next { waiter.ids.size } else { 0 }
    }

    slot = versions.slot_of(page, waiter.revision.number)
    if not versions.unreadable.has(slot) { demand[slot] -= waiter.ids.size }
    next = page + 1
  }
}

// Makes this many reads, or as many as are needed.
pub fn Scheduler.next_reads(edit self, count: Int) -> List<Read> {
  claim have_followed_reads(old @waiters, @waiters, result, @versions.list)

  var reads = List<Read>()
  while reads.size < count {
    spec before = @waiters
    read = @next_read() else break
    proof reads_add_up(old @waiters, before, @waiters, reads, [read], @versions)
    reads.push(read)
  }

  reads
}

pub proof fn reads_add_up(
  start: [Waiter],
  middle: [Waiter],
  end: [Waiter],
  first: [Read],
  second: [Read],
  versions: Versions,
) {
  require have_followed_reads(start, middle, first, versions.list),
    have_followed_reads(middle, end, second, versions.list)
  claim have_followed_reads(start, end, first + second, versions.list)

  prove every read in second {
    every earlier in first { earlier.version != read.version }
  }

  prove every read in second {
    every earlier in first { not overlap(earlier.version, read.version, start) }
  }
}

// Of the queries that are past their limits, finds the one that has waited longest.
fn most_overdue(waiters: [Waiter], unreadable: [BitSet]) -> Size? {
  proved require unreadable.size == waiters.size
  claim if result is some(first) { is_first_in_line(waiters, first, unreadable) }
  claim if result is none {
    every at, waiter in waiters { not is_past_limit(waiter, unreadable[at]) }
  }

  var found: Size? = none
  for at, waiter in waiters {
    if waiter.is_overdue(unreadable[at])
        and (found is not some(best) or waiter.waited > waiters[best].waited) {
      found = at
    }
  }

  found
}

// A tie goes to the page that the scan comes to first, as it circles the table. So a new query goes
// along with the scan, and collects the pages that it missed on the next lap. Of one page's
// versions, it comes to the oldest first.
fn most_wanted(demand: [Int], ceiling: Int, start: Size, is_among: fn(Int) -> Bool) -> Size? {
  proved require every slot in 0..demand.size { demand[slot] <= ceiling }
  claim if result is some(best) { best < demand.size and is_among(best) and demand[best] > 0 }
  claim every slot in 0..demand.size {
    if is_among(slot) {
      demand[slot] <= if result is some(best) { demand[best] } else { 0 }
    }
  }

  var found: Size? = none, most = 0
  for slot in start..demand.size {
    if demand[slot] > most and is_among(slot) {
      if demand[slot] == ceiling { return slot }
      (found, most) = (slot, demand[slot])
    }
  }

  for slot in 0..start {
    invariant if found is some(best) {
      best < demand.size and most == demand[best]
    } else {
      most == 0
    }

    invariant every seen in 0..demand.size {
      if is_among(seen) and not slot <= seen < start { demand[seen] <= most }
    }

    if demand[slot] > most and is_among(slot) {
      if demand[slot] == ceiling { return slot }
      (found, most) = (slot, demand[slot])
    }
  }

  found
}

fn serve(edit waiters: List<Waiter>, version: Version) -> List<Size> {
  claim waiters.size == (old waiters).size
  claim every at, waiter in old waiters { has_followed_read(waiter, waiters[at], version) }
  claim are_readers_of(result, old waiters, version)

  var readers = List<Size>()
  for at in 0..waiters.size {
    edit waiter = waiters[at]
    if waiter.needs(version) {
      waiter.pending.remove(version.page)
      readers.push(at)
      waiter.waited = 0
    } else {
      waiter.waited += 1
    }
  }

  readers
}
