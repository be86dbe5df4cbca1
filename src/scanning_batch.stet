// Reads one batch: chooses its pages, and serves them to their queries on all cores.
part of scanning

data Batch {
  reads: List<Read> = [],
  served: List<Served> = [],
  damage: Damaged? = none,  // set if the last read's page is damaged
}

fn Batch.failure(self) -> Failure? {
  @damage.map(damage => Failure { damage, readers: @reads[@reads.size - 1].readers })
}

// Returns what each waiter got.
fn Batch.hauls(self, waiter_count: Size) -> List<Haul> {
  claim result.size == waiter_count

  var hauls = List.filled(waiter_count, Haul {})
  for served in @served {
    for (waiter, tally) in served.tallies { hauls[waiter].tallies.push(tally) }
  }

  if @damage is some(damage) {
    last = @reads[@reads.size - 1]
    for waiter in last.readers {
      hauls[waiter].damaged = DamagedPage { page: last.version.page, damage }
    }
  }

  hauls
}

// What came of the first `page_count` reads of a sheet.
data Serving {
  page_count: Int,
  served: Served,
  damage: Damaged?,                // set if the page after those is damaged
  unreadable: Unreadable? = none,  // if this is set, none were served
}

data Unreadable { version: Version, error: io.Error }

type Job = save(read Unsaved) | serve([Read])

// Chooses and serves a batch's reads. One core saves the batch before it meanwhile, since that's
// mostly waiting for the disk.
fn Scan.read_batch(edit self, database: Database, max_reads: Int, take unsaved: Unsaved?) -> Batch {
  proved require identical(@scheduler.waiters, @record.waiters)

  // The scheduler has crossed off the batch's pages and no others, even if the batch was cut short.
  claim if succeeds {
    have_followed_reads(@record.waiters, @scheduler.waiters, result.reads, @scheduler.versions.list)
  }

  claim identical(@record, old @record)

  var batch = Batch {}, bytes_found = 0
  loop {
    // Each round keeps all of its reads, rewinds and ends the batch, or starts the batch over.
    invariant have_followed_reads(
      @record.waiters, @scheduler.waiters, batch.reads, @scheduler.versions.list,
    )

    spec before = @scheduler.waiters
    spec kept = batch.reads
    reads = @scheduler.next_reads(min(max_reads - batch.reads.size, @sizing.round_reads()))
    proof reads_add_up(
      @record.waiters, before, @scheduler.waiters, kept, reads, @scheduler.versions,
    )

    var jobs = List<Job>()
    earlier = unsaved.take()
    if earlier is some(last) { jobs.push(:save(last)) }
    sheets = @sizing.cut(reads)
    for sheet in sheets { jobs.push(:serve(sheet)) }
    var turns = cores.map(jobs, job => match job {
      :save(last) => {
        last.save(database, @record)
        none
      }
      :serve(sheet) =>
        some(serve(database, @catalog.pages(), @history, @crowd, sheet, @sizing.sheet_bytes))
    })

    if earlier is not none { turns.remove(0) }
    failures = turns.filter_map(turn => turn?.unreadable)
    if not failures.is_empty() {
      @start_over_without(failures)
      (batch, bytes_found) = (Batch {}, 0)
      continue
    }

    var largest = 0
    for at, turn in take turns {
      invariant batch.reads == kept + sheets[..at].flat_map(sheet => sheet)

      Serving { page_count, served, damage, unreadable: _ } =
        turn else panic("only the save has no turn")
      batch.reads.extend(sheets[at][..page_count + Int(damage is not none)])
      (bytes_found, largest) = (bytes_found + served.bytes_found, max(largest, served.row_bytes))
      batch.served.push(served)
      if page_count < sheets[at].size {
        batch.damage = damage
        @sizing.shrink_to(page_count)
        @rewind(batch.reads)
        return batch
      }
    }

    @sizing.grow_if_room(largest)
    if reads.is_empty() or batch.reads.size == max_reads or bytes_found >= @max_bytes {
      return batch
    }
  }
}

// Serves as many of the reads as it can, stopping at a damaged page or short of `max_bytes`. It
// serves none if a page can't be read.
fn serve(
  database: Database,
  pages: Pages,
  history: History,
  crowd: Crowd,
  reads: [Read],
  max_bytes: Int,
) -> Serving {
  // The pages are read once, and only served again if what was found in them was too large to keep.
  claim Pages.read.calls.size <= 1
  claim before Crowd.serve {
    every Crowd.serve returned served { served is none }
  }

  var blocks = Blocks {}, damage: Damaged? = none
  wanted =
    reads.map(read => (read.version.page, history.place(read.version.page, read.version.since)))

  // Any other failure may pass, so it leaves the page's queries waiting.
  pages.read(database, wanted, edit blocks) catch failure {
    match failure {
      Damaged(found) => damage = found
      io.Error(error) => {
        unreadable = Unreadable { version: reads[blocks.count()].version, error }
        return Serving { page_count: 0, served: Served {}, damage: none, unreadable }
      }
    }
  }

  var page_count = blocks.count()
  while page_count > 0 {
    sheet = Sheet(List.filled_by(page_count, at => Packed.of(blocks.get(at))))
    limit = if page_count == 1 { Int.max_value() } else { max_bytes }
    if crowd.serve(sheet, reads[..page_count], limit) is some(served) {
      return Serving { page_count, served, damage }
    }

    (page_count, damage) = (page_count / 2, none)
  }

  Serving { page_count, served: Served {}, damage }
}

// Takes back all but the batch's first reads, by choosing those again from where it began.
fn Scan.rewind(edit self, kept: [Read]) {
  claim have_followed_reads(@record.waiters, @scheduler.waiters, kept, @scheduler.versions.list)

  @scheduler = Scheduler(@scheduler.versions, @record.waiters, @record.position)
  if @scheduler.next_reads(kept.size) != kept { panic("the same waiters get the same reads") }
}

// Takes back all of the batch's reads, and passes over these pages and their neighbors from now on.
fn Scan.start_over_without(edit self, failures: [Unreadable]) {
  claim identical(@scheduler.waiters, @record.waiters)

  var versions = @scheduler.versions
  for failure in failures {
    for slot in @slots_around(failure.version) { versions.unreadable.add(slot) }
    @read_error = failure.error
  }

  @scheduler = Scheduler(versions, @record.waiters, @record.position)
}

// Loaded and rewritten pages are in different files, so neither kind is given up with the other.
fn Scan.slots_around(self, version: Version) -> List<Size> {
  (all, is_loaded) = (@scheduler.versions, @is_loaded(version))
  (start, end) = if is_loaded {
    @catalog.pages().around(version.page)
  } else {
    first = patch_start(version.page)
    (first, min(first + patch_pages, @catalog.pages().count()))
  }

  var slots = List<Size>()
  for slot in all.first_from(start)..all.first_from(end) {
    if @is_loaded(all.list[slot]) == is_loaded { slots.push(slot) }
  }

  slots
}

fn Scan.is_loaded(self, version: Version) -> Bool {
  @history.place(version.page, version.since) is :loaded
}
