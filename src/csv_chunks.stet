// Cuts CSV into chunks of whole pages, so that each core can read a chunk of its own.
import csv
import io
import masks
import system
import ./refusal { Refusal }
import ./schema { Schema }

// A regular file is read straight into its chunks, which saves a copy.
pub unique type Input = file(io.File, at: Size) | stream(io.Reader)

// Opens a file, or else standard input.
pub fn Input.open(path: Path?) -> Input {
  if path is some(name) and io.stat(name) is some(stat) and stat.kind is :file and stat.size > 0 {
    return :file(io.open(name), 0)
  }

  :stream(io.reader_or_stdin(path))
}

// Adds up to `size` bytes, and returns false if there were none left.
fn Input.read(edit self, size: Size, edit bytes: List<u8>) -> Bool {
  start = bytes.size
  match edit self {
    :file(file, at) => {
      bytes.grow_by(size, 0)
      count = file.read_at(at, edit bytes[start..])
      bytes.truncate(start + count)
      at += count
    }
    :stream(reader) => {
      _ = reader.fill(size)
      bytes.extend(reader.buffered().first_items(size))
      reader.skip(bytes.size - start)
    }
  }

  bytes.size > start
}

pub data Header {
  lines: List<u8>,        // the input, up to the end of the header
  positions: List<Size>,  // where each of the table's columns is in a row
}

// Whole rows, which fill some pages unless they're the last. If the CSV isn't valid, its first
// mistake is in the first chunk that has one, and the later chunks mean nothing.
pub data Chunk { bytes: List<u8>, row_count: Int, lines_before: Int }

pub unique type Chunks {
  input: Input,
  page_rows: Int,
  read_size: Size,
  rest: List<u8> = [],  // what has been read beyond the last chunk
  lines_before: Int = 0,
}

// A chunk stays in its core's cache from when it's read until it's packed.
const chunk_bytes = 192 << 10

pub fn Chunks.new(take input: Input, page_rows: Int, read_size: Size = chunk_bytes) -> Chunks {
  Chunks { input, page_rows, read_size }
}

pub fn line_reader() -> csv.LineReader {
  var parser = csv.named_line_reader(',')
  parser.max_row_bytes = system.no_limit
  parser
}

pub fn invalid_line(line: Int, reason: csv.ErrorKind) -> Refusal {
  Refusal { message: "line {line}: {reason.message()}" }
}

// Reads the header, which has to come before any chunk. Returns none if the input is blank.
pub fn Chunks.header(edit self, schema: Schema) -> Header? {
  // This goes on through the first row, since a mistake there is reported before a wrong name.
  var parser = line_reader(), at = 0, header_end = 0
  loop {
    end = @line_end(at)
    is_in_header = parser.names.is_empty()
    outcome = if end > at { parser.add_line(@rest[at..end]) } else { parser.end() }
    if outcome is :invalid(reason) { fail invalid_line(parser.error_line(), reason) }
    if is_in_header { header_end = end }
    if outcome is :row or end == at { break }
    at = end
  }

  if parser.names.is_empty() { return none }
  names = schema.columns.map(column => column.name)
  if parser.names.sorted() != names.sorted() {
    fail Refusal { message: "the header has to name these columns: {names.join(", ")}" }
  }

  lines = copy @rest[..header_end]
  @rest.remove_range(0, header_end)
  @lines_before = lines.count(byte => byte == '\n')
  positions = names.map(name => Size(parser.names.find(name) else panic("the names were checked")))
  Header { lines, positions }
}

// Reads until `rest` has the whole line that begins at `start`, and returns where that ends.
fn Chunks.line_end(edit self, start: Int) -> Int {
  var from = start
  loop {
    if @rest[from..].find('\n') is some(offset) { return from + offset + 1 }
    from = @rest.size
    if not @input.read(min(@read_size, 4096), edit @rest) { return from }
  }
}

pub fn Chunks.next(edit self) -> Chunk? {
  var bytes = List<u8>(), counter = Counter { page_rows: @page_rows, rows_to_cut: @page_rows }
  bytes.reserve(@rest.size + @read_size)
  bytes.extend(@rest)
  @rest.clear()

  lines_before = @lines_before
  while @input.read(@read_size, edit bytes) {
    counter.count(bytes)
    if counter.has_stray_quote { return @up_to_mistake(bytes) }
    if counter.cut is some(cut) {
      @rest.extend(bytes[cut.end..])
      @lines_before += cut.lines
      bytes.truncate(cut.end)
      return Chunk { bytes, row_count: cut.rows, lines_before }
    }
  }

  if bytes.is_empty() { return none }
  size = bytes.size
  bytes.grow_by(block_size, 0)
  counter.count(bytes)
  bytes.truncate(size)
  Chunk { bytes, row_count: counter.rows, lines_before }
}

// Quotes only show where rows end while they're in their places. So once one isn't, this goes a
// line at a time, and returns a chunk that ends where the parser reports a mistake.
fn Chunks.up_to_mistake(edit self, take bytes: List<u8>) -> Chunk {
  var parser = csv.line_reader(','), at = 0
  parser.max_row_bytes = system.no_limit
  @rest = bytes
  loop {
    (start, end) = (at, @line_end(at))
    at = end
    if start == end or parser.add_line(@rest[start..end]) is :invalid(_) { break }
  }

  after = @rest.split_off(at)
  Chunk { bytes: replace(edit @rest, after), row_count: 0, lines_before: @lines_before }
}

// Bytes are looked at in blocks, with a bit for each in a u64.
pub const block_size = 64

pub inline fn mask_of(block: [u8], byte: u8) -> u64 {
  require block.size == block_size

  masks.bitmask_x64(k => block[k] == byte)
}

// Returns the bytes from each opening quote up to its closing one. `before` is the last block's.
pub inline fn inside_quotes(quotes: u64, before: u64) -> u64 {
  var inside = quotes ^ (before >> 63)
  if inside == 0 { return 0 }
  for step in 0..6 { inside ^= inside <<% (1 << step) }
  inside
}

// Returns the bytes that come just after those of a mask. `before` is the last block's.
pub inline fn following(mask: u64, before: u64) -> u64 { (mask <<% 1) | (before >> 63) }

// The end of a page, and how many rows and lines come before it.
data Cut { end: Int, rows: Int, lines: Int }

// Counts rows by their ends, which are the line breaks that aren't in quotes or on a blank line.
type Counter {
  page_rows: Int,
  rows_to_cut: Int,  // the count at which the next page ends
  cut: Cut? = none,  // the last that it has passed
  at: Size = 0,
  rows: Int = 0,
  lines: Int = 0,
  has_stray_quote: Bool = false,  // whether a quote has opened in the middle of a cell
  // The last block's masks. A chunk starts as if after a line break.
  inside: u64 = 0,
  breaks: u64 = 1 << 63,
  blank_returns: u64 = 0,
}

// Goes on through all of the whole blocks.
simd fn Counter.count(edit self, bytes: [u8]) {
  var at = @at, rows = @rows, lines = @lines
  var inside = @inside, last_breaks = @breaks, last_blank_returns = @blank_returns
  while at + block_size <= bytes.size {
    block = bytes[at..at + block_size]
    breaks = mask_of(block, '\n')
    quotes = mask_of(block, '"')
    inside = inside_quotes(quotes, inside)
    if quotes != 0 {
      may_open_first = at == 0 or bytes[at - 1] is ',' | '\n' | '"'
      may_open = ((mask_of(block, ',') | breaks | quotes) <<% 1) | u64(Int(may_open_first))
      if quotes & inside & ~may_open != 0 { @has_stray_quote = true }
    }

    line_starts = following(breaks, last_breaks)
    blank_returns = mask_of(block, '\r') & line_starts
    ends = breaks & ~inside & ~line_starts & ~following(blank_returns, last_blank_returns)
    if rows + ends.count_ones() >= @rows_to_cut { @cut_in_block(at, ends, rows, breaks, lines) }

    rows += ends.count_ones()
    lines += breaks.count_ones()
    (last_breaks, last_blank_returns) = (breaks, blank_returns)
    at += block_size
  }

  (@at, @rows, @lines) = (at, rows, lines)
  (@inside, @breaks, @blank_returns) = (inside, last_breaks, last_blank_returns)
}

fn Counter.cut_in_block(
  edit self,
  at: Int,
  ends: u64,
  rows_before: Int,
  breaks: u64,
  lines_before: Int,
) {
  var rest = ends, rows = rows_before
  while rest != 0 {
    rows += 1
    if rows == @rows_to_cut {
      lines = lines_before + (breaks & (rest ^ (rest - 1))).count_ones()
      @cut = Cut { end: at + rest.trailing_zeros() + 1, rows, lines }
      @rows_to_cut += @page_rows
    }

    rest &= rest - 1
  }
}
