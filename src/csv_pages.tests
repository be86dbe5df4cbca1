import csv
import io
import random
import streams
import system { FakeDisk }
import ./csv_chunks { Chunks, Input }
import ./rows { Packed }
import ./samples { any_column, pick }

with Fs, Disk, FileInfo, FileControl = FakeDisk.new()

// The rows of each page, or else why the file is refused.
type Loaded = pages(List<List<List<Value>>>) | refused(Text)

// Also returns whether every chunk was read the quick way.
fn load(schema: Schema, page_rows: Int, read_size: Size) -> (Loaded, Bool) {
  var chunks = Chunks(Input.open("rows.csv"), page_rows, read_size)
  var pages = List<List<List<Value>>>(), is_quick = true
  {
    header = chunks.header(schema) else return (:pages([]), true)
    while chunks.next() is some(chunk) {
      is_quick = is_quick and read_quickly(chunk, header, schema, page_rows) is not none
      blocks = pages_of(chunk, header, schema, page_rows).blocks
      for at in 0..blocks.count() {
        var rows = Rows.empty(schema.columns.size)
        rows.add_packed(Packed.of(blocks.get(at)))
        pages.push(List.filled_by(rows.count(), row => rows.columns.map(cells => cells.value(row))))
      }
    }
  } catch Refusal(refusal) {
    return (:refused(refusal.message), false)
  }

  (:pages(pages), is_quick)
}

fn load_line_by_line(schema: Schema, page_rows: Int) -> Loaded {
  var source = CsvRows.new(io.reader("rows.csv")), pages = List<List<List<Value>>>()
  loop {
    rows = source.next_rows(schema, page_rows) catch Refusal(refusal) {
      return :refused(refusal.message)
    }

    if rows.is_empty() { return :pages(pages) }
    pages.push(rows)
  }
}

// Returns whether the file was read the quick way.
fn expect_plain_result(contents: [u8], schema: Schema, page_rows: Int, read_size: Size) -> Bool {
  io.save("rows.csv", contents, durable: false)
  (loaded, is_quick) = load(schema, page_rows, read_size)
  expect loaded == load_line_by_line(schema, page_rows)
  is_quick
}

const noise: List<Text> = [
  "\n",
  "\r\n",
  "\r",
  "\"",
  "\"\"",
  ",",
  "-",
  "+",
  ".",
  "0",
  "9",
  ":",
  "/",
  " ",
  "e1",
  "\u{feff}",
  "\0",
]

test "a file is loaded or refused just as if it were read line by line" (seed: u32) {
  var rng = random.new(seed)
  var declared: List<Text> = ["a:int", "b:text", "c:money", "d:date", "e:text"]
  rng.shuffle(edit declared)
  schema = Schema.parse(declared.first_items(1 + rng.below(5)))
  var written = copy schema.columns
  rng.shuffle(edit written)

  count = rng.below(30)
  columns = written.map(column => any_column(edit rng, column.kind, count))
  var text = "", ending: csv.LineEnding = pick(edit rng, [csv.LineEnding.lf, csv.LineEnding.crlf])
  csv.add_exact_row(edit text, written.map(column => column.name), ',', ending)
  for row in 0..count {
    cells = List.filled_by(written.size, at => written[at].kind.format(columns[at][row]))
    csv.add_exact_row(edit text, cells, ',', ending)
  }

  // The same file is tried whole, and then with more and more mistakes.
  var contents = text.into_bytes()
  for _ in 0..4 {
    _ = expect_plain_result(
      contents,
      schema,
      pick(edit rng, [1, 2, 7, 100]),
      pick(edit rng, [1, 70, 5000]),
    )
    at = if rng.below(4) == 0 { contents.size } else { rng.below(contents.size + 1) }
    match rng.below(8) {
      0 => contents.truncate(at)
      1 => contents.insert(at, 0xff)
      2 => if contents[at..].find('\n') is some(offset) { contents.insert(at + offset + 1, '\n') }
      else => contents.replace_range(
        at,
        min(at + rng.below(2), contents.size),
        pick(edit rng, noise).into_bytes(),
      )
    }
  }
}

test "any mix of quotes, commas and line breaks is read as it would be line by line" (
  picks: List<u8>,
  padding: u8,
  is_wide: Bool,
) {
  pieces: List<Text> = [
    "\n", "\n", "\r\n", "\r", "\"", "\"a\"", ",", "a", "a,a\n", "\"a\r\n\",\"\"\r\n",
  ]
  (header, first): (Text, Text) = if is_wide { ("a,b", "a,") } else { ("a", "a") }
  text =
    "{header}\n{first}{"a".repeat(padding % 64)}\n{picks.map(at => pieces[at % 10]).join("")}\n"
  schema = Schema.parse(header.split(',').map(name => "{name}:text"))
  _ = expect_plain_result(text, schema, 2, each(64, 5000))
}

test "a stray quote before one that really opens a cell is read as it would be line by line" {
  text = "a,b\n1,2\n\"1\"x\",\"2\n{"3,4\n".repeat(40)}5\"\n"
  _ = expect_plain_result(text, Schema.parse(["a:text", "b:text"]), 1, 64)
}

test "each way to write a number is read as it would be line by line" {
  kind = each(Kind.int, Kind.money, Kind.date)
  cell = each(
    "",
    "0",
    "007",
    "-1",
    "+1",
    "12345678",
    "123456789",
    ".",
    ".50",
    "5.",
    "1.5",
    "1.50",
    "1.500",
    "1..50",
    "-1.50",
    "12345.67",
    "123456.78",
    "1.5e1",
    "1:",
    "/1",
    "1.:0",
    "\"1\"",
    "2027-02-28",
    "2027-02-29",
    "2028-02-29",
    "2027-02-00",
    "2027-02-1:",
    "2027-02-/9",
    "2019-02-28",
    "2027-13-01",
    "2027/02/01",
  )
  first = if kind is :date { "2027-02-01" } else { "1" }
  _ = expect_plain_result("a\n{first}\n{cell}\n", Schema.parse(["a:{kind.name}"]), 2, 5000)
}

test "ordinary files are read the quick way" {
  row = each(
    "1,Adams,120.00,2027-04-15\n",
    "-1,\"Baker,\nInc.\",\"7\",2027-04-15\r\n",
    "2,,0.5,2027-04-15\n",
  )
  schema = Schema.parse(["id:int", "client:text", "fee:money", "due:date"])
  expect expect_plain_result("id,client,fee,due\n" + row.repeat(50), schema, 4, 300)
}

// The rest is how the first version of this program read a file.
unique type CsvRows { input: io.Reader, lines: streams.LineReader, parser: csv.LineReader }

fn CsvRows.new(take input: io.Reader) -> CsvRows {
  var parser = csv.named_line_reader(',')
  parser.max_row_bytes = system.no_limit
  CsvRows { input, lines: streams.LineReader.new(system.no_limit), parser }
}

// Returns `count` rows, or fewer if the input ends.
fn CsvRows.next_rows(edit self, schema: Schema, count: Int) -> List<List<Value>> {
  var rows = List<List<Value>>()
  while rows.size < count {
    has_row = @advance()
    if rows.is_empty() and not @parser.names.is_empty() { check_header(schema, @parser.names) }
    if not has_row { break }
    rows.push(@values(schema))
  }

  rows
}

// Moves to the next row, and returns false if there's none.
fn CsvRows.advance(edit self) -> Bool {
  loop {
    has_line = @lines.next(() => @input.next()) catch streams.LineTooLong { .. } {
      panic("lines have no limit")
    }

    outcome = if has_line { @parser.add_line(@lines.line_with_ending()) } else { @parser.end() }
    match outcome {
      :row => return true
      :need_input => if not has_line { return false }
      :invalid(reason) => fail Refusal {
        message: "line {@parser.error_line()}: {reason.message()}",
      }
    }
  }
}

fn check_header(schema: Schema, header: [Text]) {
  names = schema.columns.map(column => column.name)
  if header.sorted() != names.sorted() {
    fail Refusal { message: "the header has to name these columns: {names.join(", ")}" }
  }
}

fn CsvRows.values(self, schema: Schema) -> List<Value> {
  schema.columns.map(column => {
    written = @parser.get(column.name) else panic("the header was checked")
    column.kind.parse(written) else fail Refusal {
      message: "line {@parser.line}: {column.name} has to be {column.kind.description}",
    }
  })
}
