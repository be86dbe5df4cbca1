import ./revisions { Move }

// Each change is a page, and the revision that rewrote it.
fn eight_pages(changes: [(Size, Size)] = []) -> Versions {
  moves = changes.sorted().map(((page, since)) => Move { page, since, place: :loaded })
  Versions(8, BitSet.new().complement(8), moves)
}

fn waiter(id: Int, pages: [Size], wait_limit: Size = 100) -> Waiter {
  Waiter { ids: [id], pending: BitSet.of(pages), wait_limit }
}

// Returns the pages in the order that they're read.
fn read_order(take waiters: List<Waiter>, position: Size = 0) -> List<Size> {
  var scheduler = Scheduler(eight_pages(), waiters, position), pages = List<Size>()
  while scheduler.next_read() is some(read) { pages.push(read.version.page) }
  pages
}

expect read_order([]).is_empty()

test "a new query joins the scan where it is, and collects its missed pages later" {
  expect read_order([waiter(1, [2, 3, 4]), waiter(2, [0, 1, 2, 3, 4])], 2) == [2, 3, 4, 0, 1]
}

test "the page that most queries want comes first" {
  expect read_order([waiter(1, [0, 3, 6]), waiter(2, [3, 6]), waiter(3, [6])]) == [6, 3, 0]
}

test "a waiter counts for each of its queries" {
  crowd = Waiter { ..waiter(1, [5]), ids: [1, 2, 3] }
  expect read_order([crowd, waiter(4, [0, 7]), waiter(5, [0])]) == [5, 0, 7]
}

test "a query at its limit is served before popular pages" {
  popular: List<Size> = [0, 1, 2, 3, 4]
  expect read_order([waiter(1, popular), waiter(2, popular), waiter(3, [6, 7], 2)])
    == [0, 1, 6, 2, 3, 7, 4]
}

test "an overdue query gets the most popular of its own pages" {
  crowd = [waiter(1, [0, 7]), waiter(2, [0]), waiter(3, [0])]
  expect read_order(crowd + [waiter(4, [6, 7], 0)]) == [7, 6, 0]
}

test "of two overdue queries, the one that has waited longer goes first" {
  expect read_order([waiter(1, [0], 1), Waiter { ..waiter(2, [5], 3), waited: 3 }]) == [5, 0]
  expect read_order([waiter(1, [0, 1], 0), waiter(2, [5, 6], 0)]) == [0, 5, 1, 6]
}

fn Waiter.limited(take self) -> Waiter { Waiter { ..self, quota: Quota { limit: 1 } } }

test "the scan goes back to the first page of lists with limits, if nobody shares its next one" {
  list = waiter(1, [1, 2, 5, 6]).limited()
  expect read_order([list], 5) == [1, 2, 5, 6]
  expect read_order([Waiter { ..list, wait_limit: 0 }], 5) == [1, 2, 5, 6]
  expect read_order([list, waiter(2, [2, 5, 6]).limited()], 5) == [2, 5, 6, 1]
  expect read_order([list, waiter(2, [5])], 5) == [5, 1, 2, 6]
  expect read_order([list, waiter(2, [1, 2, 5, 6])], 5) == [5, 6, 1, 2]
}

fn Waiter.as_of(take self, number: Size) -> Waiter {
  Waiter { ..self, revision: Revision { number } }
}

// Returns each read's page and readers.
fn reads_of(changes: [(Size, Size)], take waiters: List<Waiter>) -> List<(Size, List<Size>)> {
  var scheduler = Scheduler(eight_pages(changes), waiters, 0)
  scheduler.next_reads(100).map(read => (read.version.page, copy read.readers))
}

test "queries of two revisions share every page but the one that changed" {
  waiters = [waiter(1, [0, 1, 2]).as_of(1), waiter(2, [0, 1, 2])]
  expect reads_of([(1, 1)], waiters) == [(0, [0, 1]), (2, [0, 1]), (1, [1]), (1, [0])]
}

test "each version has its own popularity, and another's read is a wait" {
  crowd = Waiter { ..waiter(1, [0, 1, 2]), ids: [1, 2] }.as_of(1)
  expect reads_of([(0, 1), (1, 1), (2, 1)], [crowd, waiter(3, [0, 1], 2)])
    == [(0, [0]), (1, [0]), (0, [1]), (2, [0]), (1, [1])]
}

test "of equally popular versions, the scan reads the oldest and moves on" {
  expect reads_of([(0, 1), (1, 1)], [waiter(1, [0, 1]), waiter(2, [0, 1]).as_of(1)])
    == [(0, [0]), (1, [0]), (0, [1]), (1, [1])]
}

type PageNumber = Int where 0 <= it < 8
type Limit = Int where 0 <= it <= 4

data Arrival {
  pages: List<PageNumber>,
  revision: Limit,
  wait_limit: Limit,
  reads_until_next: Limit,
}

// This keeps its own account of what each query has had and how long it has waited.
test "however queries arrive, each gets its pages once and none starves" (
  arrivals: List<Arrival>,
  changes: List<(PageNumber, Limit)>,
) {
  all = eight_pages(changes.map(((page, since)) => (Size(page), Size(since))))
  var scheduler = Scheduler(all, [], 0), had = List<List<Size>>(), waits = List<Int>()
  needs = arrivals.map(arrival => Set.of(arrival.pages.map(page => Size(page))).keys().sorted())
  for id, arrival in arrivals {
    arrived = waiter(id, needs[id], arrival.wait_limit).as_of(arrival.revision)
    scheduler = Scheduler(all, scheduler.waiters + [arrived], scheduler.position)
    had.push([])
    waits.push(0)

    for _ in 0..if id == arrivals.size - 1 { all.list.size + 1 } else { arrival.reads_until_next } {
      unfinished = List.filled_by(had.size, at => at).filter(at => had[at].size < needs[at].size)
      read = scheduler.next_read() else break
      for reader in read.readers { had[reader].push(read.version.page) }

      // Those who need the page share it just if it didn't change between their revisions.
      for at in unfinished {
        ends = [arrivals[at].revision, arrivals[read.readers[0]].revision].sorted()
        if changes.any(
          ((page, since)) => page == read.version.page and ends[0] < since <= ends[1]
        ) {
          expect not read.readers.has(at)
        } else {
          expect had[at].has(read.version.page) == needs[at].has(read.version.page)
        }
      }

      for at in unfinished {
        waits[at] = if read.readers.has(at) { 0 } else { waits[at] + 1 }
        expect waits[at] <= arrivals[at].wait_limit + had.size - 1
      }
    }
  }

  expect had.map(pages => pages.sorted()) == needs
}
