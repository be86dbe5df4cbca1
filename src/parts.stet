// What a query has found, in the form in which it's saved.
//
// A query gets its pages in whatever order suits the scan, so nothing here may depend on that
// order.
import bitset { BitSet }
import bytes { Bytes }
import ./files { Blocks, Extent }
import ./printing { Printer }
import ./rows { Rows }
import ./schema { Schema }
import ./sheet { Sheet }

// What a query found in one sheet, or in a few, cut into pieces.
pub data Part { contents: Contents, pieces: Blocks }

pub type Contents =
  | lines(pages: List<Size>)  // a piece has the CSV that came from one page
  | rows(pages: List<Size>)   // a piece has the listed columns of one page's matches, packed
  // The pieces are packed groups, in the order of their keys. Each one's first key is packed here.
  | groups(first_keys: List<u8>)

// Packed rows are several times smaller than their CSV, once a page has about this many matches.
const worth_packing = 32

// Lists these rows of a sheet, whose pages have these numbers.
pub fn Part.listing(
  edit sheet: Sheet,
  numbers: [Size],
  schema: Schema,
  columns: [Size],
  matches: BitSet,
) -> Part {
  var pages = List<Size>(), pieces = Blocks {}
  counts =
    List.filled_by(numbers.size, at => matches.count_in(sheet.starts[at], sheet.starts[at + 1]))
  if counts.sum() < worth_packing * counts.count(count => count > 0) {
    rows = select(edit sheet, columns, rows_in(matches))
    printer = Printer(rows, columns.map(column => schema.columns[column].kind))
    var start = 0
    for at, count in counts {
      if count == 0 { continue }
      printer.add_lines(start, start + count, edit pieces.bytes)
      pieces.end_block()
      pages.push(numbers[at])
      start += count
    }

    return Part { contents: :lines(pages), pieces }
  }

  is_all = counts.sum() == sheet.row_count()
  rows = if is_all { List<Int>() } else { rows_in(matches) }
  var start = 0
  for at, count in counts {
    if count == 0 { continue }
    if count == sheet.pages[at].count {
      sheet.pages[at].copy_columns(columns, edit pieces.bytes)
    } else {
      select(edit sheet, columns, rows[start..start + count]).pack(edit pieces.bytes)
    }

    pieces.end_block()
    pages.push(numbers[at])
    start += count
  }

  Part { contents: :rows(pages), pieces }
}

fn select(edit sheet: Sheet, columns: [Size], rows: [Int]) -> Rows {
  for column in columns { sheet.unpack(column) }
  Rows { columns: columns.map(column => sheet.columns[column].select(rows)) }
}

// Returns the set's rows, in order.
pub simd fn rows_in(matches: BitSet) -> List<Int> {
  // How many rows a word has is hard to predict, so they're written eight at a time, and those that
  // weren't there are overwritten.
  var rows = List.filled(matches.count() + 8, 0), count = 0
  for at, word in matches.key() {
    var rest = word, next = count
    count += word.count_ones()
    while next < count {
      edit eight = rows[next..next + 8]
      for k in 0..8 {
        eight[k] = 64 * at + rest.trailing_zeros()
        rest &= rest -% 1
      }

      next += 8
    }
  }

  rows.truncate(count)
  rows
}

// Up to this many groups are kept in one piece.
pub const few_groups = 1024

// More are cut into small pieces, so that an answer can be added up a stretch of keys at a time.
pub fn Part.of_groups(groups: Rows, piece_size: Int = 128) -> Part {
  count = groups.count()
  step = if count <= 8 * piece_size { count } else { piece_size }
  var pieces = Blocks {}, starts = List<Int>(), first_keys = List<u8>()
  for start in 0..count by step {
    groups.between(start, min(start + step, count)).pack(edit pieces.bytes)
    pieces.end_block()
    starts.push(start)
  }

  groups.columns[0].select(starts).pack(edit first_keys)
  Part { contents: :groups(first_keys), pieces }
}

// A saved block of a query's parts. It refers to the block before it, so the record of progress
// only needs to have the last.
pub data Link { previous: Extent?, parts: List<SavedPart> }

pub Link is Bytes { is_saved = true }

pub data SavedPart { contents: Contents, bounds: List<Size>, place: Place }

// An answer holds all of its links in memory, so large pieces are kept out of them. Those lie in
// order, just before the link.
pub type Place = inside(List<u8>) | outside(checksums: List<u32>)

// Returns the bytes to write, of which the last list is the link.
pub fn link(previous: Extent?, take parts: List<Part>) -> List<List<u8>> {
  var written = List<List<u8>>(), saved = List<SavedPart>()
  for part in take parts {
    Part { contents, pieces } = take part
    is_large = pieces.bytes.size > max(4096, 128 * pieces.count())
    checksums = if is_large { pieces.checksums() } else { List<u32>() }
    Blocks { bytes: all, bounds } = take pieces
    if is_large {
      saved.push(SavedPart { contents, bounds, place: :outside(checksums) })
      written.push(all)
    } else {
      saved.push(SavedPart { contents, bounds, place: :inside(all) })
    }
  }

  written.push(bytes.encode(Link { previous, parts: saved }))
  written
}

test "a set's rows are listed in order" (words: List<u64>) {
  set = BitSet.of_words(words)
  expect rows_in(set) == set.list().map(row => Int(row))
}
