import random
import system { FakeDisk }
import ./parser
import ./plain
import ./samples { any_column, any_comparison, pick }
import ./schema { Schema }
import ./tables { load_again, load_columns, load_rows, new_table }

with Fs, Disk, FileInfo, FileControl = FakeDisk.new()

// Makes a table of 20 pages, where page n has the ids 4n to 4n + 3. Only page 7 has an audit.
fn indexed_table() -> Database {
  database = new_table(["id:int", "status:text", "fee:int"], ["status", "id"], 4)
  load_rows(database, 0, 80, id => "{id},{if id == 30 { "audit" } else { "open" }},{id}")
  database
}

fn plan_in(database: Database, condition: Str) -> Plan {
  stored = Catalog.read(database)
  var planner = Planner(database, stored)
  planner.plan(parser.parse("list id where {condition}", stored.schema).condition)
}

fn plan_of(condition: Str) -> Plan { plan_in(indexed_table(), condition) }

test "a narrow search needs only the pages that the index names" {
  (condition, pages, index_reads): (Str, List<Size>, Int) = each(
    ("id = 9", [2], 2),
    ("id = 80", [], 0),
    ("id < 4", [0], 2),
    ("id <= 4", [0, 1], 3),
    ("id > 75", [19], 2),
    ("id >= 39 and fee > 0 and id < 44", [9, 10], 3),
    ("id = 1 or id = 79 or status = audit", [0, 7, 19], 5),
    ("status contains dit", [7], 2),
    ("status != open and id > 2", [7], 3),
    ("fee > 0 and (id = 1 or id = 5)", [0, 1], 3),
  )
  expect plan_of(condition) is Plan { pages: needed, skipped, index_reads: reads, .. }
    and (needed.list(), skipped, reads) == (pages, 20 - pages.size, index_reads)
}

test "a search that isn't narrow needs every page" {
  (condition, index_reads) = each(
    ("id > 20", 1),
    ("fee = 9", 0),
    ("not id = 9", 0),
    ("fee = 9 or id = 9", 0),
    ("status = open", 2),
    ("id < 12 or id > 67", 4),
  )
  planned = plan_of(condition)
  expect planned.pages.count() == 20 and planned.skipped == 0 and planned.index_reads == index_reads
}

// A block was read if damage to it is noticed.
test "a plan counts just the blocks of the indexes that it read" (id: u8, is_reloaded: Bool) {
  database = indexed_table()
  if is_reloaded { load_again(database) }
  condition = "{each("id =", "id <", "status = audit or id >")} {id % 90}"

  var blocks_read = 0
  for run in Catalog.read(database).indexes.flat_map(index => copy index.runs) {
    leaves = database.read_block<Directory>(run.directory).leaves
    for block in List.filled_by(run.leaf_count, at => leaves.extent(at)) + [run.directory] {
      Fs.files["db/indexes/{block.file}"][block.offset] ^= 1
      _ = plan_in(database, condition) catch files.Damaged(_) { blocks_read += 1 }
      Fs.files["db/indexes/{block.file}"][block.offset] ^= 1
    }
  }

  expect plan_in(database, condition).index_reads == blocks_read
}

fn any_condition(
  edit rng: random.Rng,
  schema: Schema,
  columns: [List<Value>],
  depth: Int,
) -> Condition {
  if depth == 0 {
    column = rng.below(columns.size)
    return :compare(any_comparison(edit rng, column, schema.columns[column].kind, columns[column]))
  }

  depths = List.filled_by(1 + rng.below(3), _ => rng.below(depth))
  parts = depths.map(inner => any_condition(edit rng, schema, columns, inner))
  match rng.below(5) {
    0 => :negated(parts[0])
    1 | 2 => :any(parts)
    else => :all(parts)
  }
}

test "a plan keeps every page with a match, across the runs of several loads" (seed: u32) {
  var rng = random.new(seed)
  page_rows = pick(edit rng, [1, 2, 5])
  database = new_table(["id:int", "client:text", "fee:money"], ["client", "id"], page_rows)
  schema = Catalog.read(database).schema

  var columns = List.filled(3, List<Value>()), page_of_row = List<Int>(), page_count = 0
  for _ in 0..3 {
    count = 20 + rng.below(30)
    loaded = schema.columns.map(column => any_column(edit rng, column.kind, count))
    load_columns(database, loaded)
    for at, values in loaded { columns[at].extend(values) }
    for row in 0..count { page_of_row.push(page_count + row / page_rows) }
    page_count += count.ceil_div(page_rows)
  }

  stored = Catalog.read(database)
  var planner = Planner(database, stored), skipped = 0
  for at in 0..90 {
    condition = any_condition(edit rng, schema, columns, at % 3)
    plan = planner.plan(condition)
    skipped += plan.skipped
    for row, page in page_of_row {
      expect plan.pages.has(page) or not plain.meets(columns, row, condition)
    }
  }

  expect skipped > 0  // Otherwise no index was tried.
}
