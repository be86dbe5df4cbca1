// Reads one batch: chooses its pages, and serves them to their queries on all cores.
part of scanning

data Batch {
  reads: List<Read> = [],
  served: List<Served> = [],
  bytes_found: Int = 0,
  damage: Damaged? = none,  // set if the last read's page is damaged
}

// Returns what each waiter got.
fn Batch.hauls(self, waiter_count: Size) -> List<Haul> {
  claim result.size == waiter_count
  claim every at, haul in result { has_own_damage(haul, at, self) }

  var hauls = List.filled(waiter_count, Haul {})
  for served in @served {
    for (waiter, count) in served.row_counts { hauls[waiter].row_counts.push(count) }
  }

  if @damage is some(damage) {
    last = @reads[@reads.size - 1]
    for waiter in last.readers {
      hauls[waiter].damaged = DamagedPage { page: last.version.page, damage }
    }
  }

  hauls
}

// Adds a round's sheets, as far as the first that was cut short. Returns whether none was.
fn Batch.add_round(edit self, sheets: [[Read]], take servings: List<Serving>) -> Bool {
  proved require servings.size == sheets.size
  claim if result { @reads == old @reads + sheets.flat_map(sheet => sheet) }

  for at, serving in take servings {
    Serving { page_count, served, damage, unreadable: _ } = take serving
    @reads.extend(sheets[at][..page_count + Int(damage is not none)])
    @bytes_found += served.bytes_found
    @served.push(served)
    if page_count < sheets[at].size {
      @damage = damage
      return false
    }
  }

  true
}

// Chooses and serves a batch's reads, a round at a time. The batch before it is saved meanwhile.
fn Scan.read_batch(edit self, database: Database, max_reads: Int, take unsaved: Unsaved?) -> Batch {
  proved require identical(@scheduler.waiters, @record.waiters)

  // The scheduler has crossed off the batch's pages and no others, even if the batch was cut short.
  claim if succeeds {
    have_followed_reads(@record.waiters, @scheduler.waiters, result.reads, @scheduler.versions.list)
  }

  claim identical(@record, old @record)

  var batch = Batch {}
  loop {
    // Each round keeps all of its reads, or else rewinds the scheduler to those that the batch has.
    invariant have_followed_reads(
      @record.waiters, @scheduler.waiters, batch.reads, @scheduler.versions.list,
    )

    spec before = @scheduler.waiters
    reads = @scheduler.next_reads(min(max_reads - batch.reads.size, @sizing.round_reads()))
    proof reads_add_up(
      @record.waiters, before, @scheduler.waiters, batch.reads, reads, @scheduler.versions,
    )

    sheets = @sizing.cut(reads)
    servings = @serve_round(database, sheets, unsaved.take())
    failures = servings.filter_map(serving => serving.unreadable)
    if failures.last() is some(last) {
      // Without those pages the scheduler may choose differently, so none of the batch is kept.
      (batch, @read_error) = (Batch {}, last.error)
      @rewind(batch.reads, passed_over: failures)
      continue
    }

    @sizing.adapt(sheets, servings)
    if not batch.add_round(sheets, servings) {
      @rewind(batch.reads)
      return batch
    }

    if reads.is_empty() or batch.reads.size == max_reads or batch.bytes_found >= @max_bytes {
      return batch
    }
  }
}

type Job = save(read Unsaved) | serve([Read])

// Returns what came of each sheet. One core saves the batch before, since that's mostly waiting for
// the disk.
fn Scan.serve_round(
  self,
  database: Database,
  sheets: [[Read]],
  unsaved: Unsaved?,
) -> List<Serving> {
  claim if succeeds { result.size == sheets.size }

  var jobs = List<Job>()
  if unsaved is some(last) { jobs.push(:save(last)) }
  for sheet in sheets { jobs.push(:serve(sheet)) }
  results = cores.map(jobs, job => match job {
    :save(last) => {
      last.save(database, @record)
      none
    }
    :serve(sheet) =>
      some(serving.serve(database, @catalog.pages(), @history, @crowd, sheet, @sizing.sheet_bytes))
  })

  prove every at, job in jobs { (job is :save(_)) == (at < Int(unsaved is not none)) }
  prove every at, job in jobs { (results[at] is none) == (job is :save(_)) }
  var servings = List<Serving>()
  for at, result in take results {
    invariant servings.size == max(at - Int(unsaved is not none), 0)

    if take result is some(found) { servings.push(found) }
  }

  servings
}

// Takes back all but the batch's first reads, by choosing those again from where it began. From
// then on the scan passes over these unreadable pages and their neighbors.
fn Scan.rewind(edit self, kept: [Read], passed_over: [Unreadable] = []) {
  claim have_followed_reads(@record.waiters, @scheduler.waiters, kept, @scheduler.versions.list)
  claim if kept.is_empty() { identical(@scheduler.waiters, @record.waiters) }

  var versions = @scheduler.versions
  for failure in passed_over {
    for slot in @slots_around(failure.version) { versions.unreadable.add(slot) }
  }

  @scheduler = Scheduler(versions, @record.waiters, @record.position)
  if @scheduler.next_reads(kept.size) != kept { panic("the same waiters get the same reads") }
}

// Loaded and rewritten pages are in different files, so neither kind is given up with the other.
fn Scan.slots_around(self, version: Version) -> List<Size> {
  (all, is_loaded) = (@scheduler.versions, @is_loaded(version))
  (start, end) = if is_loaded {
    @catalog.pages().around(version.page)
  } else {
    first = patch_start(version.page)
    (first, min(first + patch_pages, @catalog.pages().count()))
  }

  var slots = List<Size>()
  for slot in all.first_from(start)..all.first_from(end) {
    if @is_loaded(all.list[slot]) == is_loaded { slots.push(slot) }
  }

  slots
}

fn Scan.is_loaded(self, version: Version) -> Bool {
  @history.place(version.page, version.since) is :loaded
}
