// Adds the rows of a CSV file to the table.
import csv
import io
import streams
import system
import ./catalog { Catalog }
import ./files { Database, Packer }
import ./locks
import ./page { Page }
import ./refusal { Refusal }
import ./schema { Schema, Value }

// Adds all of the rows or none, and returns how many there were. A scan can go on meanwhile.
pub fn load(database: Database, take input: io.Reader) -> Int {
  _lock = locks.for_table(database)
  var catalog = Catalog.read(database), source = CsvRows.new(input)
  rows_before = catalog.row_count

  // The file is named after its first page, so it can only replace one that nothing refers to.
  file = catalog.pages.size
  var packer = Packer(:pages, file)
  io.save_with(
    database.block_file(:pages, file),
    write => loop {
      rows = source.next_rows(catalog.schema, catalog.page_rows)
      if rows.is_empty() { break }
      catalog.pages.push(packer.pack(Page.of(rows)))
      catalog.row_count += rows.size
      write(packer.take_bytes())
    },
  )

  catalog.save(database)
  catalog.row_count - rows_before
}

unique type CsvRows { input: io.Reader, lines: streams.LineReader, parser: csv.LineReader }

fn CsvRows.new(take input: io.Reader) -> CsvRows {
  var parser = csv.named_line_reader(',')
  parser.max_row_bytes = system.no_limit
  CsvRows { input, lines: streams.LineReader.new(system.no_limit), parser }
}

// Returns `count` rows, or fewer if the input ends.
fn CsvRows.next_rows(edit self, schema: Schema, count: Int) -> List<List<Value>> {
  var rows = List<List<Value>>()
  while rows.size < count and @advance() {
    if rows.is_empty() { check_header(schema, @parser.names) }
    rows.push(@values(schema))
  }

  rows
}

// Moves to the next row, and returns false if there's none.
fn CsvRows.advance(edit self) -> Bool {
  loop {
    has_line = @lines.next(() => @input.next()) catch streams.LineTooLong { .. } {
      panic("lines have no limit")
    }

    outcome = if has_line { @parser.add_line(@lines.line_with_ending()) } else { @parser.end() }
    match outcome {
      :row => return true
      :need_input => if not has_line { return false }
      :invalid(reason) => fail Refusal {
        message: "line {@parser.error_line()}: {reason.message()}",
      }
    }
  }
}

fn check_header(schema: Schema, header: [Text]) {
  names = schema.columns.map(column => column.name)
  if header.sorted() != names.sorted() {
    fail Refusal { message: "the header has to name these columns: {names.join(", ")}" }
  }
}

fn CsvRows.values(self, schema: Schema) -> List<Value> {
  schema.columns.map(column => {
    written = @parser.get(column.name) else panic("the header was checked")
    column.kind.parse(written) else fail Refusal {
      message: "line {@parser.line}: {column.name} has to be {column.kind.description}",
    }
  })
}
