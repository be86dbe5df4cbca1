import io
import random
import system { FakeDisk }
import ./files { changes_file }
import ./samples { any_column, pick }
import ./schema { Kind }
import ./tables { load_columns, new_table }

with Fs, Disk, FileInfo, FileControl = FakeDisk.new()

fn reindex(database: Database, edit catalog: Catalog, page: Size, before: [Value], after: [Value]) {
  edits = Edits.of_page(page, Cells.of(before), Cells.of(after))
  file = io.open_to_write("db/pages/-1")
  var runs = Runs.of(catalog, catalog.indexes[0])
  file_changes.write_from(file, file.size(), (edit writer) => {
    runs.apply(database, catalog, catalog.run_start(page), edits, edit writer)
  })

  catalog.indexes[0].runs = runs.into_list()
}

// Returns all that the index lists, and checks the order that searches rely on.
fn listed(database: Database, index: Index) -> List<Entry> {
  index.runs.flat_map(run => {
    var entries = List<Entry>()
    for leaf in run.leaves(database) {
      own = read_entries(database, leaf.extent)
      expect leaf.low == own[0].value and leaf.high == own[own.size - 1].value
      entries.extend(own)
    }

    expect run.low == entries[0].value and run.high == entries[entries.size - 1].value
    for at in 1..entries.size {
      expect not entries[at].value.is_before(entries[at - 1].value)
    }

    entries
  })
}

test "however pages change, an index lists just their values" (seed: u32, is_old: Bool) {
  var rng = random.new(seed)
  (kind, page_rows) = (pick(edit rng, [Kind.int, Kind.text]), pick(edit rng, [1, 2, 5]))
  variety = pick(edit rng, [3, 40])
  pool = any_column(edit rng, kind, variety)
  loads = [7, 12].map(count => List.filled_by(count, _ => pick(edit rng, pool)))
  database = new_table(["key:{kind.name}"], ["key"], page_rows)
  for values in loads { load_columns(database, [values]) }

  var catalog = Catalog.read(database)
  var pages = loads.flat_map(values => values.chunks(page_rows).map(page => copy page))
  if is_old {
    for edit run in catalog.indexes[0].runs { run.first_page = none }
  }

  for _ in 0..20 {
    (page, count) = (rng.below(pages.size), rng.below(page_rows + 1))
    after = List.filled_by(count, _ => pick(edit rng, pool))
    reindex(database, edit catalog, page, pages[page], after)
    pages[page] = after

    var expected = Set<Entry>()
    for number, values in pages {
      expected.extend(values.map(value => Entry { value, page: number }))
    }

    found = listed(database, catalog.indexes[0])
    expect Set.of(found) == expected and found.size == expected.size
    expect catalog.indexes[0].runs.size <= 2
  }
}

test "a change rewrites only the leaves that it touches, and splits one that has doubled" {
  ids = List.filled_by(16, id => Value.number(id))
  database = new_table(["key:int"], ["key"], 4)
  load_columns(database, [ids])
  var catalog = Catalog.read(database), shapes = List<List<(Int, Int)>>()
  for at in 0..4 {
    reindex(database, edit catalog, 0, [ids[at]], [Value.number(100 + at)])
    leaves = catalog.indexes[0].runs[0].leaves(database)
    shapes.push(
      leaves.map(leaf => (leaf.extent.file, Int(read_entries(database, leaf.extent).size)))
    )
  }

  expect shapes[2] == [(changes_file, 1), (0, 4), (0, 4), (changes_file, 7)]
  expect shapes[3] == [(0, 4), (0, 4), (changes_file, 4), (changes_file, 4)]
}
