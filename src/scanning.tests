import io
import system { FakeDisk }
import ./catalog as catalogs
import ./crowd { max_sheet_pages }
import ./cutting { Cutter }
import ./parts
import ./queries
import ./sizing { max_sheet_rows, min_sheet_pages }
import ./tables { kill_before_sync, load_again, load_rows, new_table, run_to_end }

with Fs, Disk, FileInfo, FileControl = FakeDisk.new()

// Makes a table with two rows in each page, and queues some queries.
fn table_with(texts: [Text], row_count: Size = 200) -> Database {
  database = new_table(["id:int", "office:int"], ["id"], 2)
  load_rows(database, 0, row_count, id => "{id},{id % 3}")
  _ = queries.submit(database, texts, 5)
  database
}

fn answer_of(database: Database, id: Int) -> Text {
  queries.open_answer(database, id).section(0).into_text() else panic("it's text")
}

fn damage_page(database: Database, page: Int) {
  shelf = database.read_block<files.Shelf>(Catalog.read(database).shelves[0].extent)
  Fs.files["db/pages/0"][shelf.extent(page).offset] ^= 1
}

test "batches that are cut short for memory make the same reads, and give the same answers" {
  database = table_with([
    "list id where office = 1",
    "total count, max(id) by office",
    "list * where id = 150",
    "list id where office = 1",
  ])
  (max_bytes, max_reads) = (each(1, 200, 2000, max_batch_bytes), each(70, 1000))
  goal: Goal = if max_reads == 70 { :trace } else { :all_answers }
  var pages = List<Size>()
  loop {
    outcome = take_turn(database, 70, max_reads, goal, max_bytes)
    pages.extend(outcome.steps.map(step => step.page))
    if outcome.waiting.is_empty() { break }
  }

  expect max_reads > 70 or pages == List.filled_by(100, at => Size((75 + at) % 100))
  listed = "id\n" + List.filled_by(67, at => "{3 * at + 1}\n").join("")
  expect answer_of(database, 1) == listed and answer_of(database, 4) == listed
  expect answer_of(database, 2) == "office,count,max(id)\n0,67,198\n1,67,199\n2,66,197\n"
  expect answer_of(database, 3) == "id,office\n150,0\n"

  work = Progress.read(database).work
  expect (work.page_reads, work.pages_served) == (100, 301)
  expect (work.comparisons_evaluated, work.comparisons_reused) == (101, 100)
}

test "a damaged page ends the batch, and the next one goes on for those who don't need it" {
  database = table_with([])
  _ = queries.submit(database, ["list id where id >= 60 and id < 80"], 0)
  _ = queries.submit(database, ["total count where id > 189"], 1000)
  damage_page(database, 33)

  first = take_turn(database, 100, 100, :trace)
  expect first.steps.map(step => step.page) == [30, 31, 32, 33] and first.waiting == [2]
  expect take_turn(database, 100, 100, :trace).steps.map(step => step.page) == [95, 96, 97, 98, 99]
  expect Progress.read(database).work.page_reads == 9
  expect answer_of(database, 1) fails Damaged { file: "pages/0" }
  expect answer_of(database, 2) == "count\n10\n"
}

test "damage isn't blamed on an earlier page when a sheet is cut short for memory" {
  database = table_with(["list *", "list * where id < 20"])
  damage_page(database, 10)
  max_bytes = each(1, 200, 2000)
  while not take_turn(database, 100, 100, max_bytes: max_bytes).waiting.is_empty() {}
  expect answer_of(database, 1) fails Damaged { file: "pages/0" }
  expect answer_of(database, 2)
    == "id,office\n" + List.filled_by(20, id => "{id},{id % 3}\n").join("")
}

type Load = Int where 0 <= it < 4
type Few = Int where 0 <= it <= 4

// A search for a row from each of two loads, which may be the same one.
data Errand { loads: (Load, Load), wait_limit: Few }
type Errands = List<Errand> where it.size <= 5

test "whichever files can't be read, just the queries that need them are left waiting" (
  errands: Errands,
  lost: List<Load>,
  batch: Few,
  is_memory_short: Bool,
) {
  database = table_with([], row_count: 0)
  for load in 0..4 { load_rows(database, 8 * load, 8 * load + 8, id => "{id},0") }

  for Errand { loads, wait_limit } in errands {
    text = "total count where id = {8 * loads.0} or id = {8 * loads.1 + 2}"
    _ = queries.submit(database, [text], wait_limit)
  }

  max_bytes = if is_memory_short { 1 } else { max_batch_bytes }
  Fs.denied = lost.map(load => "db/pages/{4 * load}")
  is_stuck = errands.map(errand => lost.has(errand.loads.0) or lost.has(errand.loads.1))
  if is_stuck.has(true) {
    expect run_to_end(database, 1 + 2 * batch, max_bytes) fails io.Error { reason: :denied, .. }
  } else {
    run_to_end(database, 1 + 2 * batch, max_bytes)
  }

  expect Progress.read(database).tickets.map((_, ticket) => ticket.state is :waiting) == is_stuck

  Fs.denied = []
  run_to_end(database, 1 + 2 * batch, max_bytes)
  for id in 1..=errands.size { expect answer_of(database, id) == "count\n2\n" }
}

test "a scan for a query that needs an unreadable page says so, and doesn't go on for others" {
  database = table_with(["list id"])
  load_again(database)
  _ = queries.submit(database, ["list id where id = 0"], 0)
  Fs.denied = ["db/pages/100"]
  expect take_turn(database, 10, 1000, :answer(2)) fails io.Error { path: "db/pages/100", .. }
  expect Progress.read(database).work.page_reads == 10
}

test "a scan for a list goes on past an unreadable page, until the list is sure to need it" {
  limit = each(8, 9)
  database = table_with([], row_count: 8)
  load_again(database)
  _ = queries.submit(database, ["list id limit {limit}", "total count where id = 0"], 5)
  Fs.denied = ["db/pages/4"]
  if limit == 8 {
    expect take_turn(database, 2, 1000, :answer(1)).waiting == [2]
  } else {
    expect take_turn(database, 2, 1000, :answer(1)) fails io.Error { path: "db/pages/4", .. }
  }

  expect Progress.read(database).work.page_reads == 4
}

type Digit = Int where 0 <= it <= 9

test "wherever a list joins the scan, it fails just if a page is damaged before it has its rows" (
  limit: Few,
  damaged: Digit,
  start: Digit,
  batch: Digit,
  is_memory_short: Bool,
) {
  database = table_with(["total count"], row_count: 20)
  _ = take_turn(database, start, start)
  _ = queries.submit(database, ["list id where office = 1 limit {limit}"], 2)
  damage_page(database, damaged)
  run_to_end(database, 1 + batch, if is_memory_short { 1 } else { max_batch_bytes })

  ids = List.filled_by(limit, at => 3 * at + 1)
  if ids.any(id => id / 2 >= damaged) {
    expect answer_of(database, 2) fails Damaged { file: "pages/0" }
  } else {
    var cutter = Cutter(limit)
    expect cutter.cut(answer_of(database, 2).into_bytes())
      == ("id\n" + ids.map(id => "{id}\n").join("")).bytes
  }
}

test "a scan keeps its place when it passes over unreadable pages" {
  database = table_with(["list id where id = 2"], row_count: 8)
  _ = take_turn(database, 10, 10)
  load_again(database)
  _ = queries.submit(database, ["list id"], 5)
  Fs.denied = ["db/pages/4"]
  expect take_turn(database, 10, 10, :trace).steps.map(step => step.page) == [2, 3, 0, 1]
}

test "a total counts each page once, though some have very many groups and others few" {
  database = new_table(["office:int"], [], max_sheet_rows)
  sizes = List.filled_by(4, _ => each(2, parts.few_groups + 1))
  for size in sizes { load_rows(database, 0, size, office => "{office}") }

  _ = queries.submit(database, ["total count by office"], 5)
  _ = take_turn(database, each(1, 2), 10)
  lines =
    List.filled_by(sizes.max() else 0, office => "{office},{sizes.count(size => office < size)}\n")
  expect answer_of(database, 1) == "office,count\n" + lines.join("")
}

// Makes a table of one sheet, in which the rows take turns among this many offices.
fn sheet_with(texts: [Text], offices: Int) -> Database {
  io.remove_tree("db")
  database = new_table(["id:int", "office:int"], [], 200)
  load_rows(database, 0, 200 * min_sheet_pages, id => "{id},{id % offices}")
  _ = queries.submit(database, texts, 5)
  database
}

test "a lack of memory never makes totals of repeated keys take more of the disk" (
  query_count: Few,
  more_offices: u8,
  max_bytes: u16,
) {
  (grouping, offices): (Str, Int) = each(("", 1), ("by office", 1), ("by office", parts.few_groups))
  texts = List.filled_by(1 + query_count, at => "total count, max(id) {grouping} where id != {at}")
  sizes = [Int(max_bytes), max_batch_bytes].map(limit => {
    run_to_end(sheet_with(texts, offices + more_offices), default_batch, limit)
    Fs.files["db/findings/0"].size
  })

  expect sizes[0] == sizes[1]
}

test "findings that fewer pages would shrink are kept within the memory that's allowed" {
  database = sheet_with([each("list *", "list id where office = 1", "total count by id")], 3)
  expect take_turn(database, 100, 100, max_bytes: 1).read_count == 1
}

test "a list stores no more of a sheet than its limit" {
  texts: List<Text> = ["list * limit 20", "list * where id < 20"]
  stored = texts.map(text => {
    run_to_end(sheet_with([text], 3), default_batch)
    copy Fs.files["db/findings/0"]
  })

  expect stored[0] == stored[1]
}

test "totals that take too much memory still end a long batch" {
  page_count = 2 * cores.count() * max_sheet_pages
  database = table_with(["total count by office"], row_count: 2 * page_count)
  expect 0 < take_turn(database, page_count, page_count, max_bytes: 1).read_count < page_count
}

test "a later scan's findings don't keep an earlier one's file from being freed" {
  database = table_with(["list id"])
  _ = take_turn(database, 100, 100)
  _ = queries.submit(database, ["total count"], 5)
  _ = take_turn(database, 100, 100)
  queries.forget(database, [1])
  expect database.block_files(:findings) == [100] and answer_of(database, 2) == "count\n200\n"
}

test "no later scan writes over an earlier answer" (searches: List<(Few, Few)>) {
  database = table_with([], row_count: 10)
  for (page, wait_limit) in searches {
    _ = queries.submit(database, ["list id where id = {2 * page}"], wait_limit)
    _ = take_turn(database, 10, 10)
  }

  for at, search in searches { expect answer_of(database, at + 1) == "id\n{2 * search.0}\n" }
}

test "an answer that's in two files outlasts the forgetting of a query that shared them" {
  database = table_with(["list id", "list office"], row_count: 4)
  _ = take_turn(database, 1, 1)

  // The scan begins a second file if it can't find the first, as it does if that one is full.
  io.rename("db/findings/0", "aside")
  _ = take_turn(database, 1, 1)
  io.rename("aside", "db/findings/0")

  queries.forget(database, [2])
  expect database.block_files(:findings) == [0, 1] and answer_of(database, 1) == "id\n0\n1\n2\n3\n"
}

test "queries that are submitted together each get their own plan" {
  database = table_with(List.filled_by(100, page => "list id where id = {2 * page}"))
  waiters = Progress.read(database).waiters
  for page in 0..100 {
    expect waiters[page].ids == [page + 1] and waiters[page].pending.list() == [page]
  }
}

test "a scan for a query that has ended doesn't go on through other queries' batches" {
  database = table_with(["list id", "list office"])
  queries.cancel(database, 1)
  expect take_turn(database, 10, 1000, :answer(1)).read_count == 10
  expect take_turn(database, 10, 1000, :answer(2)).read_count == 90
}

// Scans with a long lease, since another command keeps it out first.
fn turn_after_wait(database: Database, goal: Goal) -> Outcome {
  (_, outcome) = tasks.all(
    () => {
      _lock = locks.for_progress(database)
      _ = tasks.sleep(5s)
    },
    () => {
      _ = tasks.sleep(1s)
      take_turn(database, 10, 1000, goal)
    },
  )

  outcome
}

test "a scan that was kept out makes that up to other queries, though its own has ended" {
  database = table_with(["list id", "list id where id = 0"])
  expect turn_after_wait(database, :answer(2)).read_count == 100
  expect answer_of(database, 1) == "id\n" + List.filled_by(200, id => "{id}\n").join("")
  expect answer_of(database, 2) == "id\n0\n"
}

test "an unreadable page in a lease loses no trace, and doesn't fail an ask that's been answered" {
  database = table_with(["list id where id = 0"])
  load_again(database)
  _ = queries.submit(database, ["list id"], 5)
  Fs.denied = ["db/pages/100"]
  if each(false, true) {
    expect turn_after_wait(database, :answer(1)).waiting == [2]
  } else {
    expect turn_after_wait(database, :trace).steps.size == 100
  }

  expect take_turn(database, 10, 1000) fails io.Error { reason: :denied, .. }
}

test "a file of findings that's lost or cut short doesn't stop the scan" {
  database = table_with(["list id"])
  _ = take_turn(database, 10, 10)
  if each(false, true) { io.remove("db/findings/0") } else { io.save("db/findings/0", "") }
  _ = queries.submit(database, ["total count"], 5)
  while not take_turn(database, 50, 50).waiting.is_empty() {}
  expect answer_of(database, 2) == "count\n200\n"
}

test "a scan refuses a catalog just if it lacks pages that the scan needs or has got to" {
  database = table_with([], row_count: 8)
  older = Catalog.read(database)
  load_rows(database, 8, 11, id => "{id},0")
  id = each(0..=10)
  _ = queries.submit(database, ["list id where id = {id}"], 5)
  if each(false, true) { _ = take_turn(database, 10, 10) }

  older.save(database)
  if id < 8 {
    _ = take_turn(database, 10, 10)
    expect answer_of(database, 1) == "id\n{id}\n"
  } else {
    expect take_turn(database, 10, 10) fails Damaged { file: "catalog" }
  }
}

// Kills `work` just before one of its changes to the disk, and returns the disk that it leaves. The
// test runs again for each change, of which there have to be fewer than `max_changes`.
fn disk_after_kill<E>(max_changes: Int, work: fn() fails E) -> FakeDisk {
  before = Fs.changes_tried
  Fs.snapshot_at = each(0..max_changes)
  work()
  expect Fs.changes_tried - before < max_changes
  Fs.at_snapshot()
}

test "a power cut can't keep a query and lose a killed load whose rows it covers" {
  database = table_with([], row_count: 2)
  kill_before_sync(database, () => load_again(database))

  var disk = disk_after_kill(10, () => { _ = queries.submit(database, ["total count"], 5) })
  with Fs, Disk, FileInfo, FileControl = edit disk {
    Disk.restart(each(0..12))
    reopened = catalogs.open_database("db")
    _ = take_turn(reopened, 10, 10)
    if Progress.read(reopened).tickets.has(1) { expect answer_of(reopened, 1) == "count\n4\n" }
  }
}

test "a power cut loses at most one batch more than a kill would" {
  database = table_with(["list id"], row_count: 8)
  var disk = disk_after_kill(48, () => { _ = take_turn(database, 1, 10) })
  with Fs, Disk, FileInfo, FileControl = edit disk {
    published = Progress.read(catalogs.open_database("db")).work.page_reads
    Disk.restart(each(0..6))
    reopened = catalogs.open_database("db")
    expect Progress.read(reopened).work.page_reads >= published - 1

    _ = take_turn(reopened, 10, 10)
    expect answer_of(reopened, 1) == "id\n0\n1\n2\n3\n4\n5\n6\n7\n"
    expect Progress.read(reopened).work.page_reads == 4
  }
}
