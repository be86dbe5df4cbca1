// What a query has found, in the form in which it's saved.
//
// A query gets its pages in whatever order suits the scan, so nothing here may depend on that
// order.
import bitset { BitSet }
import bytes { Bytes }
import ./files { Blocks, Extent }
import ./matching
import ./printing { Printer }
import ./rows { Rows }
import ./schema { Schema }
import ./sheet { Sheet }

// What a query found in one sheet, or in a few, cut into pieces.
pub data Part { contents: Contents, pieces: Blocks }

pub type Contents =
  | lines(pages: List<Size>)  // a piece has the CSV that came from one page
  | rows(pages: List<Size>)   // a piece has the listed columns of one page's matches, packed
  // The pieces are packed groups, in the order of their keys. Each one's first key is packed here.
  | groups(first_keys: List<u8>)

// Packed rows are several times smaller than their CSV, once a page has about this many matches.
const worth_packing = 32

// Lists these rows of a sheet, whose pages have these numbers.
pub fn Part.listing(
  edit sheet: Sheet,
  numbers: [Size],
  schema: Schema,
  columns: [Size],
  matches: BitSet,
) -> Part {
  var pages = List<Size>(), pieces = Blocks {}
  count = matches.count()
  if count == sheet.row_count() and count >= worth_packing * numbers.size {
    for page in sheet.pages {
      page.copy_columns(columns, edit pieces.bytes)
      pieces.end_block()
    }

    return Part { contents: :rows(copy numbers), pieces }
  }

  // Each page that has matches gets a piece, which has some of `rows`.
  rows = matching.rows_in(matches)
  var starts = List<Int>(), page = 0, page_end = 0
  pages.reserve(min(count, numbers.size))
  starts.reserve(min(count, numbers.size) + 1)
  pieces.bounds.reserve(min(count, numbers.size))
  for at, row in rows {
    if row >= page_end {
      while sheet.starts[page + 1] <= row { page += 1 }
      page_end = sheet.starts[page + 1]
      pages.push(numbers[page])
      starts.push(at)
    }
  }

  starts.push(count)
  if count >= worth_packing * pages.size {
    for at in 0..pages.size {
      select(edit sheet, columns, rows[starts[at]..starts[at + 1]]).pack(edit pieces.bytes)
      pieces.end_block()
    }

    return Part { contents: :rows(pages), pieces }
  }

  printer =
    Printer(select(edit sheet, columns, rows), columns.map(column => schema.columns[column].kind))
  for at in 0..pages.size {
    printer.add_lines(starts[at], starts[at + 1], edit pieces.bytes)
    pieces.end_block()
  }

  Part { contents: :lines(pages), pieces }
}

// Adds another part's lines to this one's, if that's what both have. Returns whether it did.
pub fn Part.add_lines(edit self, other: Part) -> Bool {
  :lines(more) = other.contents else return false
  if edit @contents is :lines(pages) { pages.extend(more) } else { return false }

  size = @pieces.bytes.size
  @pieces.bytes.extend(other.pieces.bytes)
  for end in other.pieces.bounds[1..] { @pieces.bounds.push(size + end) }
  true
}

fn select(edit sheet: Sheet, columns: [Size], rows: [Int]) -> Rows {
  for column in columns { sheet.unpack(column) }
  Rows { columns: columns.map(column => sheet.columns[column].select(rows)) }
}

// Up to this many groups are kept in one piece.
pub const few_groups = 1024

// More are cut into small pieces, so that an answer can be added up a stretch of keys at a time.
pub const piece_groups = 128

pub fn Part.of_groups(totals: Rows, piece_size: Int = piece_groups) -> Part {
  count = totals.count()
  step = if count <= 8 * piece_size { count } else { piece_size }
  var pieces = Blocks {}, starts = List<Int>(), first_keys = List<u8>()
  for start in 0..count by step {
    totals.between(start, min(start + step, count)).pack(edit pieces.bytes)
    pieces.end_block()
    starts.push(start)
  }

  totals.columns[0].select(starts).pack(edit first_keys)
  Part { contents: :groups(first_keys), pieces }
}

// A saved block of a query's parts. It refers to the block before it, so the record of progress
// only needs to have the last.
pub data Link { previous: Extent?, parts: List<SavedPart> }

pub Link is Bytes { is_saved = true }

pub data SavedPart { contents: Contents, bounds: List<Size>, storage: Storage }
pub SavedPart is Bytes { storage as "place" }

// An answer holds all of its links in memory, so large pieces are kept out of them. Those lie in
// order, just before the link.
pub type Storage = inside(List<u8>) | outside(checksums: List<u32>)

// Returns the bytes to write, of which the last list is the link.
pub fn link(previous: Extent?, take parts: List<Part>) -> List<List<u8>> {
  var written = List<List<u8>>(), saved = List<SavedPart>()
  for part in take parts {
    Part { contents, pieces } = take part
    is_large = pieces.bytes.size > max(4096, 128 * pieces.count())
    checksums = if is_large { pieces.checksums() } else { List<u32>() }
    Blocks { bytes: all, bounds } = take pieces
    if is_large {
      saved.push(SavedPart { contents, bounds, storage: :outside(checksums) })
      written.push(all)
    } else {
      saved.push(SavedPart { contents, bounds, storage: :inside(all) })
    }
  }

  written.push(bytes.encode(Link { previous, parts: saved }))
  written
}
