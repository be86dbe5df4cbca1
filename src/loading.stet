// Adds the rows of a CSV file to the table.
import csv
import io
import streams
import system
import ./catalog { Catalog }
import ./files { Database, Packer }
import ./index { Run }
import ./locks
import ./page { Page }
import ./refusal { Refusal }
import ./schema { Schema, Value }

// An index is sorted in memory, so a long load writes it in runs of about this many rows.
const max_run_rows = 1 << 18

// Adds all of the rows or none, and returns how many there were. A scan can go on meanwhile.
pub fn load(database: Database, take input: io.Reader) -> Int {
  _lock = locks.for_table(database)
  var catalog = Catalog.read(database), source = CsvRows.new(input)
  rows_before = catalog.row_count

  // Each file is named after its first page, so it can only replace one that nothing refers to.
  file = catalog.pages.size
  var packer = Packer(:pages, file), runs = Runs(catalog)
  io.save_with(
    database.block_file(:pages, file),
    write => loop {
      rows = source.next_rows(catalog.schema, catalog.page_rows)
      if rows.is_empty() { break }

      page = Page.of(rows)
      runs.add(catalog.pages.size, page)
      catalog.pages.push(packer.pack(page))
      catalog.row_count += page.row_count
      write(packer.take_bytes())
      if runs.row_count >= max_run_rows { runs.save(database, edit catalog) }
    },
  )

  runs.save(database, edit catalog)
  catalog.save(database)
  catalog.row_count - rows_before
}

// A run for each index, of the pages from `first_page` on.
type Runs { first_page: Size, by_index: List<Run>, row_count: Int = 0 }

fn Runs.new(catalog: Catalog) -> Runs {
  Runs { first_page: catalog.pages.size, by_index: catalog.indexes.map(index => Run(index.column)) }
}

fn Runs.add(edit self, number: Size, page: Page) {
  for edit run in @by_index { run.add(number, page) }
  @row_count += page.row_count
}

// Writes the runs to a file, adds their leaves to the catalog, and begins new ones.
fn Runs.save(edit self, database: Database, edit catalog: Catalog) {
  var packer = Packer(:indexes, @first_page)
  for at, run in @by_index {
    catalog.indexes[at].leaves.append(run.pack(edit packer, catalog.page_rows))
  }

  database.save_blocks(packer)
  self = Runs(catalog)
}

unique type CsvRows { input: io.Reader, lines: streams.LineReader, parser: csv.LineReader }

fn CsvRows.new(take input: io.Reader) -> CsvRows {
  var parser = csv.named_line_reader(',')
  parser.max_row_bytes = system.no_limit
  CsvRows { input, lines: streams.LineReader.new(system.no_limit), parser }
}

// Returns `count` rows, or fewer if the input ends.
fn CsvRows.next_rows(edit self, schema: Schema, count: Int) -> List<List<Value>> {
  var rows = List<List<Value>>()
  while rows.size < count {
    has_row = @advance()
    if rows.is_empty() and not @parser.names.is_empty() { check_header(schema, @parser.names) }
    if not has_row { break }
    rows.push(@values(schema))
  }

  rows
}

// Moves to the next row, and returns false if there's none.
fn CsvRows.advance(edit self) -> Bool {
  loop {
    has_line = @lines.next(() => @input.next()) catch streams.LineTooLong { .. } {
      panic("lines have no limit")
    }

    outcome = if has_line { @parser.add_line(@lines.line_with_ending()) } else { @parser.end() }
    match outcome {
      :row => return true
      :need_input => if not has_line { return false }
      :invalid(reason) => fail Refusal {
        message: "line {@parser.error_line()}: {reason.message()}",
      }
    }
  }
}

fn check_header(schema: Schema, header: [Text]) {
  names = schema.columns.map(column => column.name)
  if header.sorted() != names.sorted() {
    fail Refusal { message: "the header has to name these columns: {names.join(", ")}" }
  }
}

fn CsvRows.values(self, schema: Schema) -> List<Value> {
  schema.columns.map(column => {
    written = @parser.get(column.name) else panic("the header was checked")
    column.kind.parse(written) else fail Refusal {
      message: "line {@parser.line}: {column.name} has to be {column.kind.description}",
    }
  })
}
