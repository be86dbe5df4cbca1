// Adds the rows of a CSV file to the table.
import cores
import file_changes
import io
import ./catalog { Catalog }
import ./cells { Cells }
import ./csv_chunks { Chunks, Input }
import ./csv_pages
import ./files { Blocks, Database }
import ./index { Run, SortedRun }
import ./locks
import ./pages { PageWriter }
import ./revisions { Place }
import ./rows { Packed, Rows }

// Adds all of the rows or none, and returns how many there were. A scan can go on meanwhile.
pub fn load(database: Database, take input: Input) -> Int {
  // A save that fails may still have happened, so no file is removed once one has been tried.
  claim before io.Folder.remove { Catalog.save never called }

  _lock = locks.for_table(database)
  var catalog = Catalog.read(database)
  (rows_before, first_page) = (catalog.row_count, catalog.pages().count())

  // Each file is named after its first page, so it can only replace one that nothing refers to.
  add_files(database, edit catalog, input, first_page) catch failure {
    // Nothing refers to them, so one that can't be removed only wastes space.
    database.remove(:pages, first_page, durable: false) catch _ {}
    database.remove(:indexes, first_page, durable: false) catch _ {}
    fail failure
  }

  catalog.save(database)
  catalog.row_count - rows_before
}

fn add_files(database: Database, edit catalog: Catalog, take input: Input, first_page: Size) {
  file = database.open_to_write(:pages, first_page)
  add_pages(file, edit catalog, input)
  add_runs(database, file, edit catalog, first_page)
}

fn add_pages(file: io.File, edit catalog: Catalog, take input: Input) {
  var chunks = Chunks(input, catalog.page_rows)
  header = chunks.header(catalog.schema) else return
  var unread = some(chunks)
  file_changes.write_from(file, 0, (edit writer) => {
    ((pages, row_count), _) = cores.fold_stream(
      unread.take() else panic("this runs once"),
      Chunks.next,
      :in_order,
      (PageWriter(writer.take(), catalog.pages().count()), 0),
      chunk => csv_pages.pages_of(chunk, header, catalog.schema, catalog.page_rows),
      (edit written, take new) => {
        written.0.add(new.blocks)
        written.1 += new.row_count
      },
    )

    (used, places) = pages.finish()
    writer = used
    catalog.shelves.append(places)
    catalog.row_count += row_count
  })
}

// Indexes the pages from `first_page` on by reading them back, while their file is synced.
fn add_runs(database: Database, page_file: io.File, edit catalog: Catalog, first_page: Size) {
  end = catalog.pages().count()
  if catalog.indexes.is_empty() or first_page == end { return page_file.sync() }

  var jobs: List<Job> = [:sync]
  run_pages = catalog.run_pages()
  for start in first_page..end by run_pages { jobs.push(:sort(start, min(start + run_pages, end))) }

  file = database.open_to_write(:indexes, first_page)
  file_changes.write_from(file, 0, (edit writer) => {
    (used, runs) = cores.fold(
      jobs,
      :any_order,
      (writer.take(), catalog.indexes.map(_ => List<Run>())),
      job => match job {
        :sync => {
          page_file.sync()
          List<SortedRun>()
        }
        :sort(start, stop) => sort_runs(database, catalog, start, stop)
      },
      (edit written, take sorted) => for at, run in sorted {
        written.1[at].push(run.write(edit written.0, first_page))
      },
    )

    writer = used
    for at, added in take runs { catalog.indexes[at].runs.append(added) }
  })

  file.sync()
}

type Job = sync | sort(start: Size, end: Size)

// Returns a run for each index, of the pages from `start` up to `end`.
fn sort_runs(database: Database, catalog: Catalog, start: Size, end: Size) -> List<SortedRun> {
  var columns = List.filled(catalog.indexes.size, Cells {})
  for edit cells in columns {
    cells.keys.reserve_exact(min((end - start) * catalog.page_rows, catalog.row_count))
  }

  for wanted in List.filled_by(end - start, at => (Size(start + at), Place.loaded)).chunks(32) {
    var blocks = Blocks {}
    catalog.pages().read(database, wanted, edit blocks)
    for at in 0..blocks.count() {
      page = Packed.of(blocks.get(at))
      for place, index in catalog.indexes { page.unpack_to(index.column, edit columns[place]) }
    }
  }

  var runs = List<SortedRun>()
  for cells in take columns { runs.push(SortedRun.of(cells, start, catalog.page_rows)) }
  runs
}
