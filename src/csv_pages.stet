// Makes pages of a chunk of CSV.
//
// The quick way splits the chunk with vectors and reads it a column at a time. It gives up on
// anything unusual or wrong, and the plain way then reads the chunk and has the last word.
import time
import ./cells { Cells, Span, word_at }
import ./csv_chunks {
  Chunk, Header, block_size, following, inside_quotes, invalid_line, line_reader, mask_of,
}
import ./files { Blocks }
import ./refusal { Refusal }
import ./rows { Rows }
import ./schema { Kind, Schema, Value }

pub data NewPages { blocks: Blocks = Blocks {}, row_count: Int = 0 }

fn NewPages.add(edit self, rows: Rows) {
  rows.pack(edit @blocks.bytes)
  @blocks.end_block()
  @row_count += rows.count()
}

pub fn pages_of(chunk: Chunk, header: Header, schema: Schema, page_rows: Int) -> NewPages {
  read_quickly(chunk, header, schema, page_rows) else read_plainly(chunk, header, schema, page_rows)
}

fn read_plainly(chunk: Chunk, header: Header, schema: Schema, page_rows: Int) -> NewPages {
  var parser = line_reader(), lines_skipped = chunk.lines_before
  for line in header.lines.split_inclusive('\n') {
    _ = parser.add_line(line)
    lines_skipped -= 1
  }

  var pages = NewPages {}, columns = List.filled(schema.columns.size, List<Value>())
  for line in chunk.bytes.split_inclusive('\n') {
    outcome = parser.add_line(line)
    if outcome is :invalid(reason) {
      fail invalid_line(lines_skipped + parser.error_line(), reason)
    }

    if outcome is not :row { continue }

    for at, column in schema.columns {
      line_number = lines_skipped + parser.line
      columns[at].push(column.kind.parse(parser.row[header.positions[at]]) else fail Refusal {
        message: "line {line_number}: {column.name} has to be {column.kind.description}",
      })
    }

    if columns[0].size == page_rows { pages.add(take_rows(edit columns)) }
  }

  if parser.end() is :invalid(reason) {
    fail invalid_line(lines_skipped + parser.error_line(), reason)
  }

  if not columns[0].is_empty() { pages.add(take_rows(edit columns)) }
  pages
}

fn take_rows(edit columns: [List<Value>]) -> Rows {
  rows = Rows { columns: columns.map(values => Cells.of(values)) }
  for edit values in columns { values.clear() }
  rows
}

fn read_quickly(chunk: Chunk, header: Header, schema: Schema, page_rows: Int) -> NewPages? {
  (bytes, width) = (chunk.bytes, schema.columns.size)
  if bytes.last() != '\n' or bytes.utf8() is none { return none }

  var pages = NewPages {}, splitter = Splitter {}, spans = List<Span>(), months = Months {}
  for first_row in 0..chunk.row_count by page_rows {
    count = min(page_rows, chunk.row_count - first_row)
    if not splitter.split(bytes, count, width) { return none }

    var columns = List<Cells>()
    spans.grow_to(count, Span { start: 0, end: 0 })
    spans.truncate(count)
    for at, column in schema.columns {
      splitter.find_cells(bytes, header.positions[at], width, edit spans)
      columns.push(match column.kind {
        :int => Cells { keys: try whole_numbers(bytes, spans) }
        :money => Cells { keys: try amounts(bytes, spans) }
        :date => Cells { keys: try dates(bytes, spans, edit months) }
        :text => Cells.of_texts(bytes, spans)
      })
    }

    pages.add(Rows { columns })
    splitter.drop(count * width)
  }

  if splitter.is_at_end(bytes, chunk.row_count) { pages } else { none }
}

// Finds the commas and line breaks that end cells, a page at a time.
type Splitter {
  ends: List<Int> = [-1],  // the end of the last cell that was dropped, and then those that follow
  count: Int = 1,          // how much of `ends` is in use
  at: Size = 0,
  row_ends: Int = 0,
  has_wrapping: Bool = false,  // whether it has seen a quote or a CR
  // The last block's masks. A chunk starts as if after a line break.
  inside: u64 = 0,
  separators: u64 = 1 << 63,
  closings: u64 = 0,
  returns: u64 = 0,
}

// Finds the next rows. Returns false unless each has `width` cells, whose only quotes are around
// them.
simd fn Splitter.split(edit self, bytes: [u8], rows: Int, width: Int) -> Bool {
  wanted = rows * width
  if wanted > bytes.size { return false }
  @ends.grow_to(wanted + 1 + 2 * block_size, 0)

  var at = @at, count = @count, row_ends = @row_ends, last_separators = @separators
  var last_block = [u8(0); block_size]
  while count <= wanted {
    if at + block_size > bytes.size {
      if at >= bytes.size { return false }
      last_block[..bytes.size - at].copy_from(bytes[at..])
    }

    block = if at + block_size <= bytes.size { bytes[at..at + block_size] } else { last_block[..] }
    (quotes, returns) = (mask_of(block, '"'), mask_of(block, '\r'))
    var breaks = mask_of(block, '\n'), separators = mask_of(block, ',') | breaks
    if @has_wrapping or quotes | returns != 0 {
      @separators = last_separators
      if not @unwrap(quotes, returns, breaks, separators) { return false }
      (breaks, separators) = (breaks & ~@inside, separators & ~@inside)
    }

    // How many cells end here is hard to predict, so more are written, and later overwritten.
    var rest = separators, next = count
    count += separators.count_ones()
    while next < count {
      edit some_ends = @ends[next..next + 10]
      for k in 0..10 {
        some_ends[k] = at + rest.trailing_zeros()
        rest &= rest -% 1
      }

      next += 10
    }

    row_ends += breaks.count_ones()
    last_separators = separators
    at += block_size
  }

  (@at, @count, @row_ends, @separators) = (at, count, row_ends, last_separators)
  for row in 1..=rows {
    if bytes[@ends[row * width]] != '\n' { return false }
  }

  true
}

// Follows a block's quotes and CRs, and returns false unless they're all at the edges of cells.
inline fn Splitter.unwrap(
  edit self,
  quotes: u64,
  all_returns: u64,
  breaks: u64,
  separators: u64,
) -> Bool {
  inside = inside_quotes(quotes, @inside)
  (closings, returns) = (quotes & ~inside, all_returns & ~inside)
  strays = (quotes & inside & ~following(separators & ~inside, @separators))
    | (following(closings, @closings) & ~(separators | returns))
    | (following(returns, @returns) & ~breaks)
  (@has_wrapping, @inside, @closings, @returns) = (true, inside, closings, returns)
  strays == 0
}

// Fills `spans` with one column's cells.
fn Splitter.find_cells(self, bytes: [u8], column: Size, width: Int, edit spans: [Span]) {
  var cell: Int = column
  for edit span in spans {
    span = Span { start: @ends[cell] + 1, end: @ends[cell + 1] }
    cell += width
  }

  if not @has_wrapping { return }
  for edit span in spans {
    if span.start < span.end and bytes[span.end - 1] == '\r' { span.end -= 1 }
    if bytes[span.start] == '"' { span = Span { start: span.start + 1, end: span.end - 1 } }
  }
}

fn Splitter.drop(edit self, cells: Int) {
  @count -= cells
  @ends.copy_items(cells, 0, @count)
}

// Whether the rows that were found are all that there is, and no line break ended any other cell.
fn Splitter.is_at_end(self, bytes: [u8], row_count: Int) -> Bool {
  @ends[0] == bytes.size - 1 and @row_ends == row_count
}

const every_byte: u64 = 0x0101_0101_0101_0101

// Returns a cell of 1 to 8 bytes as the last bytes of a word, with each digit's value in its place.
inline fn digits_in(bytes: [u8], span: Span) -> u64 {
  size = span.end - span.start
  (word_at(bytes, span.start).swap_bytes() ^ (every_byte * '0')) <<% (64 - 8 * size)
}

inline fn are_digits(word: u64) -> Bool {
  ((word +% every_byte * 0x76) | word) & (every_byte * 0x80) == 0
}

// Each step joins neighbors: into four numbers of 2 digits, two of 4, and one of 8.
inline fn number_of(digits: u64) -> Int {
  twos = (digits *% 10 +% (digits >> 8)) & 0x00ff_00ff_00ff_00ff
  fours = (twos *% 100 +% (twos >> 16)) & 0x0000_ffff_0000_ffff
  Int((fours *% 10_000 +% (fours >> 32)) & 0xffff_ffff)
}

fn parse_number(kind: Kind, bytes: [u8], span: Span) -> Int? {
  :number(number) =
    try kind.parse(try bytes[span.start..span.end].utf8()) else panic("it's a kind of number")
  number
}

simd fn whole_numbers(bytes: [u8], spans: [Span]) -> List<Int>? {
  var numbers = List.filled(spans.size, 0)
  for at, span in spans {
    numbers[at] = if 1 <= span.end - span.start <= 8 and are_digits(digits_in(bytes, span)) {
      number_of(digits_in(bytes, span))
    } else {
      try parse_number(:int, bytes, span)
    }
  }

  numbers
}

simd fn amounts(bytes: [u8], spans: [Span]) -> List<Int>? {
  var numbers = List.filled(spans.size, 0)
  for at, span in spans {
    numbers[at] = short_amount(bytes, span) else try parse_number(:money, bytes, span)
  }

  numbers
}

// Reads an amount of up to 8 bytes, such as 12.50 or 12.
inline fn short_amount(bytes: [u8], span: Span) -> Int? {
  if not 1 <= span.end - span.start <= 8 { return none }

  word = digits_in(bytes, span)
  if (word >> 40) & 0xff == u64('.' ^ '0') {
    digits = (word & 0xffff_0000_0000_0000) | ((word & 0xff_ffff_ffff) << 8)
    if are_digits(digits) { number_of(digits) } else { none }
  } else {
    if are_digits(word) { 100 * number_of(word) } else { none }
  }
}

// The months that dates were last in, by the last digits of their year and month.
type Months { slots: [Month; 256] = [Month {}; 256] }

// `start` is how the month's dates begin, as in 2027-04-.
data Month { start: u64 = 0, day_before: Int = 0, days: Int = 0 }

simd fn dates(bytes: [u8], spans: [Span], edit months: Months) -> List<Int>? {
  var numbers = List.filled(spans.size, 0)
  for at, span in spans {
    if span.end - span.start != 10 { return none }
    written = bytes[span.start..span.start + 10]
    start = written.load_le64(0)
    edit month = months.slots[((written[3] & 7) << 5) | ((written[5] & 1) << 4) | (written[6] & 15)]
    if month.start != start { month = try month_of(written) }

    (tens, ones) = (written[8] -% '0', written[9] -% '0')
    day = 10 * Int(tens) + Int(ones)
    if ones > 9 or not 1 <= day <= month.days { return none }
    numbers[at] = month.day_before + day
  }

  numbers
}

fn month_of(written: [u8]) -> Month? {
  date = try time.Date.parse(written)
  Month {
    start: written.load_le64(0),
    day_before: date.day_number() - date.day,
    days: 28 + [29, 30, 31].count(day => time.Date.of(date.year, date.month, day) is not none),
  }
}
