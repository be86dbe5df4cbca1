// Adds the rows of a CSV file to the table.
import cores
import csv
import file_changes
import io
import streams
import system
import ./catalog { Catalog }
import ./cells { Cells }
import ./files { Blocks, Database }
import ./index { Run, SortedRun }
import ./locks
import ./pages { PageWriter }
import ./refusal { Refusal }
import ./rows { Packed, Rows }
import ./schema { Schema, Value }

// Adds all of the rows or none, and returns how many there were. A scan can go on meanwhile.
pub fn load(database: Database, take input: io.Reader) -> Int {
  _lock = locks.for_table(database)
  var catalog = Catalog.read(database)
  (rows_before, first_page) = (catalog.row_count, catalog.pages().count())

  // Each file is named after its first page, so it can only replace one that nothing refers to.
  path = database.block_file(:pages, first_page)
  file = io.open_to_write(path)
  add_pages(file, edit catalog, input) catch failure {
    io.remove(path, durable: false) catch _ {}  // Nothing refers to it, so it only wastes space.
    fail failure
  }

  add_runs(database, file, edit catalog, first_page)
  catalog.save(database)
  catalog.row_count - rows_before
}

fn add_pages(file: io.File, edit catalog: Catalog, take input: io.Reader) {
  var source = CsvRows.new(input)
  file_changes.write_from(file, 0, (edit writer) => {
    var pages = PageWriter(writer.take(), catalog.pages().count())
    loop {
      rows = source.next_rows(catalog.schema, catalog.page_rows)
      if rows.is_empty() { break }

      var page = Blocks {}
      columns = List.filled_by(rows[0].size, column => Cells.of(rows.map(row => copy row[column])))
      Rows { columns }.pack(edit page.bytes)
      page.end_block()
      pages.add(page, page.checksums())
      catalog.row_count += rows.size
    }

    (used, places) = pages.finish()
    writer = used
    catalog.shelves.append(places)
  })
}

// An index is sorted in memory, so a long load writes it in runs of about this many rows.
const max_run_rows = 1 << 18

// Indexes the pages from `first_page` on by reading them back, while their file is synced.
fn add_runs(database: Database, page_file: io.File, edit catalog: Catalog, first_page: Size) {
  end = catalog.pages().count()
  if catalog.indexes.is_empty() or first_page == end { return page_file.sync() }

  var jobs: List<Job> = [:sync]
  run_pages = max_run_rows.ceil_div(catalog.page_rows)
  for start in first_page..end by run_pages { jobs.push(:sort(start, min(start + run_pages, end))) }

  file = io.open_to_write(database.block_file(:indexes, first_page))
  file_changes.write_from(file, 0, (edit writer) => {
    (used, runs) = cores.fold(
      jobs,
      :any_order,
      (writer.take(), catalog.indexes.map(_ => List<Run>())),
      job => match job {
        :sync => {
          page_file.sync()
          List<SortedRun>()
        }
        :sort(start, stop) => sort_runs(database, catalog, start, stop)
      },
      (edit written, take sorted) => for at, run in sorted {
        written.1[at].push(run.write(edit written.0, first_page))
      },
    )

    writer = used
    for at, added in take runs { catalog.indexes[at].runs.append(added) }
  })

  file.sync()
}

type Job = sync | sort(start: Size, end: Size)

// Returns a run for each index, of the pages from `start` up to `end`.
fn sort_runs(database: Database, catalog: Catalog, start: Size, end: Size) -> List<SortedRun> {
  var columns = List.filled(catalog.indexes.size, Cells {})
  for edit cells in columns {
    cells.keys.reserve_exact(min((end - start) * catalog.page_rows, catalog.row_count))
  }

  for numbers in List.filled_by(end - start, at => Size(start + at)).chunks(32) {
    var blocks = Blocks {}
    catalog.pages().read(database, numbers, edit blocks)
    for at in 0..blocks.count() {
      page = Packed.of(blocks.get(at))
      for place, index in catalog.indexes { page.unpack_to(index.column, edit columns[place]) }
    }
  }

  var runs = List<SortedRun>()
  for cells in take columns { runs.push(SortedRun.of(cells, start, catalog.page_rows)) }
  runs
}

unique type CsvRows { input: io.Reader, lines: streams.LineReader, parser: csv.LineReader }

fn CsvRows.new(take input: io.Reader) -> CsvRows {
  var parser = csv.named_line_reader(',')
  parser.max_row_bytes = system.no_limit
  CsvRows { input, lines: streams.LineReader.new(system.no_limit), parser }
}

// Returns `count` rows, or fewer if the input ends.
fn CsvRows.next_rows(edit self, schema: Schema, count: Int) -> List<List<Value>> {
  var rows = List<List<Value>>()
  while rows.size < count {
    has_row = @advance()
    if rows.is_empty() and not @parser.names.is_empty() { check_header(schema, @parser.names) }
    if not has_row { break }
    rows.push(@values(schema))
  }

  rows
}

// Moves to the next row, and returns false if there's none.
fn CsvRows.advance(edit self) -> Bool {
  loop {
    has_line = @lines.next(() => @input.next()) catch streams.LineTooLong { .. } {
      panic("lines have no limit")
    }

    outcome = if has_line { @parser.add_line(@lines.line_with_ending()) } else { @parser.end() }
    match outcome {
      :row => return true
      :need_input => if not has_line { return false }
      :invalid(reason) => fail Refusal {
        message: "line {@parser.error_line()}: {reason.message()}",
      }
    }
  }
}

fn check_header(schema: Schema, header: [Text]) {
  names = schema.columns.map(column => column.name)
  if header.sorted() != names.sorted() {
    fail Refusal { message: "the header has to name these columns: {names.join(", ")}" }
  }
}

fn CsvRows.values(self, schema: Schema) -> List<Value> {
  schema.columns.map(column => {
    written = @parser.get(column.name) else panic("the header was checked")
    column.kind.parse(written) else fail Refusal {
      message: "line {@parser.line}: {column.name} has to be {column.kind.description}",
    }
  })
}
