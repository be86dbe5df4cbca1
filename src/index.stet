// An index says which pages have each value of a column.
//
// It's made of sorted runs, each for a stretch of pages and cut into leaves. A leaf is packed rows
// of a value and a page that has it. The catalog has each run's range of values, and the run's
// directory has each leaf's, so a search reads only the leaves that may have something for it.
//
// Only this module knows how leaves and directories are stored.
import bitset { BitSet }
import bytes { Bytes }
import file_changes { Writer }
import sorted/numbers
import ./cells { Cells }
import ./files { Blocks, Database, Extent, Shelf, changes_file }
import ./legacy_layout { LeafRange }
import ./matching
import ./packing
import ./query { Comparison }
import ./rows { Packed, Rows }
import ./schema { Value }
import ./sheet { Sheet }

pub data Index {
  column: Size,
  legacy_leaves: List<LeafRange> = [],  // any that it has in the legacy layout
  runs: List<Run> = [],
}

pub Index is Bytes { legacy_leaves as "leaves" }

pub data Run {
  low: Value,
  high: Value,
  leaf_count: Size,
  directory: Extent,
  first_page: Size? = none,  // earlier versions of this program didn't save it
}

pub data Directory {
  leaves: Shelf,
  ranges: List<u8>,                 // packed
  scattered: List<Extent>? = none,  // takes the shelf's place once a change has edited the run
}

pub Directory is Bytes { is_saved = true }

pub fn Directory.leaf(self, at: Int) -> Extent {
  if @scattered is some(leaves) { leaves[at] } else { @leaves.extent(at) }
}

// Each leaf's least and greatest value.
pub data Ranges { lows: Cells, highs: Cells }

pub fn Directory.unpacked_ranges(self) -> Ranges {
  (lows, highs) = unpack_pair(@ranges)
  Ranges { lows, highs }
}

// What a leaf lists. Each row is a value, and a page that has it.
pub data Entries { values: Cells = Cells {}, pages: Cells = Cells {} }

pub fn Entries.count(self) -> Size { @pages.keys.size }

pub fn Entries.append(edit self, other: Entries) {
  @values.append(other.values)
  @pages.append(other.pages)
}

pub fn Entries.pack(take self, edit out: List<u8>) {
  pack_pair(take @values, take @pages, edit out)
}

pub fn Entries.read(database: Database, leaf: Extent) -> Entries {
  var blocks = Blocks {}
  blocks.read(database.open(leaf), [leaf])
  (values, pages) = unpack_pair(blocks.get(0))
  Entries { values, pages }
}

// Returns the pages that these leaves list for the values that all of the comparisons accept.
pub fn pages_listed(leaves: Blocks, comparisons: [Comparison]) -> BitSet {
  // This is the order in which `Entries.pack` puts them.
  (values, pages): (Size, Size) = (0, 1)
  of_values = comparisons.map(comparison => Comparison { ..comparison, column: values })
  needed = List.filled_by(comparisons.size, at => Size(at))
  var sheet = Sheet(List.filled_by(leaves.count(), at => Packed.of(leaves.get(at))))
  var rows = BitSet.new().complement(sheet.row_count()), found = BitSet.new()
  for accepted in matching.evaluate(edit sheet, of_values, needed) { rows.retain_all(accepted) }
  if not rows.is_empty() { sheet.unpack(pages) }
  for row in rows.iter() { found.add(sheet.columns[pages].keys[row]) }
  found
}

// Entries and ranges are both stored as packed rows of two columns.
fn pack_pair(take left: Cells, take right: Cells, edit out: List<u8>) {
  Rows { columns: [left, right] }.pack(edit out)
}

fn unpack_pair(block: [u8]) -> (Cells, Cells) {
  packed = Packed.of(block)
  var left = Cells {}, right = Cells {}
  packed.unpack_to(0, edit left)
  packed.unpack_to(1, edit right)
  (left, right)
}

// A run that hasn't been written yet.
pub data SortedRun { leaves: Blocks, checksums: List<u32>, ranges: Ranges, first_page: Size }

// Sorts the cells of the pages from `first_page` on. A leaf ends with the first value at which it
// lists `page_rows` page numbers.
pub fn SortedRun.of(take cells: Cells, first_page: Size, page_rows: Int) -> SortedRun {
  // Each cell becomes one number, with its key's bits above its page's. A key that's too wide for
  // that, or isn't in order as it stands, gives way to its rank.
  Cells { keys, spelling } = take cells
  var entries = keys, varying = packing.varying_bits(entries), distinct: Cells? = none
  page_bits = u64(entries.size / page_rows).bit_width()
  if spelling is :listed(_) or varying >> 63 == 1 or varying.count_ones() + page_bits > 63 {
    ranked = Cells { keys: entries, spelling }.ranked(false)
    entries = ranked.ranks.map(rank => Int(rank))
    varying = packing.varying_bits(entries)
    distinct = take ranked.distinct
  }

  constant = u64.wrap(entries[0]) & ~varying
  add_pages(edit entries, varying, page_rows, page_bits)
  if not entries.is_sorted() { numbers.sort_ints(edit entries) }
  entries.dedup()

  var leaves = Blocks {}, lows = Cells {}, highs = Cells {}, start = 0
  while start < entries.size {
    var end = start + min(page_rows, entries.size - start)
    while end < entries.size and entries[end] >> page_bits == entries[end - 1] >> page_bits {
      end += 1
    }

    var (whole, pages) = split(entries[start..end], first_page, page_bits)
    packing.spread(edit whole, varying, constant)
    values = if distinct is some(all) { all.select(whole) } else { Cells { keys: whole, spelling } }
    lows.append(values.between(0, 1))
    highs.append(values.between(end - start - 1, end - start))
    Entries { values, pages: Cells { keys: pages } }.pack(edit leaves.bytes)
    leaves.end_block()
    start = end
  }

  SortedRun { checksums: leaves.checksums(), leaves, ranges: Ranges { lows, highs }, first_page }
}

// Keeps only the keys' bits that vary, and puts each one's page below them.
simd fn add_pages(edit keys: [Int], varying: u64, page_rows: Int, page_bits: Int) {
  require 0 <= page_bits < 63

  for page in 0..keys.size.ceil_div(page_rows) {
    edit part = keys.chunk_up_to(page, min(page_rows, keys.size))
    for at, narrow in packing.squeeze(part, varying) { part[at] = (narrow <<% page_bits) | page }
  }
}

simd fn split(entries: [Int], first_page: Size, page_bits: Int) -> (List<Int>, List<Int>) {
  require 0 <= page_bits < 63

  mask = (1 << page_bits) - 1
  (entries.map(entry => entry >> page_bits), entries.map(entry => first_page + (entry & mask)))
}

// Adds the run to the file of indexes that has this number.
pub fn SortedRun.write(self, edit writer: Writer, file: Int) -> Run {
  leaves = Shelf {
    area: :indexes,
    file,
    offset: writer.position(),
    bounds: @leaves.bounds,
    checksums: @checksums,
  }

  writer.add(@leaves.bytes)
  write_directory(leaves, none, @ranges, @first_page, edit writer)
}

// A leaf that has been written.
pub data Leaf { low: Value, high: Value, extent: Extent }

pub fn Run.leaves(self, database: Database) -> List<Leaf> {
  directory = database.read_block<Directory>(@directory)
  ranges = directory.unpacked_ranges()
  List.filled_by(@leaf_count, at => Leaf {
    low: ranges.lows.value(at),
    high: ranges.highs.value(at),
    extent: directory.leaf(at),
  })
}

// Makes a run of leaves that may be in any files, and adds its directory to the file of changes.
pub fn write_edited_run(leaves: [Leaf], first_page: Size, edit writer: Writer) -> Run {
  ranges = Ranges {
    lows: Cells.of(leaves.map(leaf => copy leaf.low)),
    highs: Cells.of(leaves.map(leaf => copy leaf.high)),
  }

  scattered = leaves.map(leaf => leaf.extent)
  write_directory(Shelf.empty(:pages, changes_file, 0), scattered, ranges, first_page, edit writer)
}

// Ends a run. Its directory goes in the shelf's file, which has to be the writer's.
fn write_directory(
  take leaves: Shelf,
  take scattered: List<Extent>?,
  take ranges: Ranges,
  first_page: Size,
  edit writer: Writer,
) -> Run {
  Ranges { lows, highs } = take ranges
  (area, file, leaf_count) = (leaves.area, leaves.file, lows.keys.size)
  (low, high) = (lows.value(0), highs.value(leaf_count - 1))
  var packed = List<u8>()
  pack_pair(lows, highs, edit packed)
  block = bytes.encode(Directory { leaves, ranges: packed, scattered })
  Run {
    low,
    high,
    leaf_count,
    directory: files.write_block(edit writer, area, file, block),
    first_page,
  }
}
