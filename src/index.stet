// An index says which pages have each value of a column.
//
// It's made of sorted runs, each for a stretch of pages and cut into leaves. A leaf is packed rows
// of a value and a page that has it. The catalog has each run's range of values, and the run's
// directory has each leaf's, so a search reads only the leaves that may have something for it.
import bytes { Bytes }
import file_changes { Writer }
import sorted/numbers
import ./cells { Cells }
import ./files { Blocks, Extent, Shelf }
import ./first_layout { LeafRange }
import ./packing
import ./rows { Packed, Rows }
import ./schema { Value }

pub data Index {
  column: Size,
  leaves: List<LeafRange> = [],  // any that it has in the first layout
  runs: List<Run> = [],
}

pub data Run {
  low: Value,
  high: Value,
  leaf_count: Size,
  directory: Extent,
  first_page: Size? = none,  // earlier versions of this program didn't save it
}

// `ranges` is packed rows of each leaf's least and greatest value.
pub data Directory {
  leaves: Shelf,
  ranges: List<u8>,
  scattered: List<Extent>? = none,  // takes the shelf's place once a change has edited the run
}

pub Directory is Bytes { is_saved = true }

pub fn Directory.leaf(self, at: Int) -> Extent {
  if @scattered is some(leaves) { leaves[at] } else { @leaves.extent(at) }
}

pub fn Directory.unpacked_ranges(self) -> Rows {
  var ranges = Rows.empty(2)
  ranges.add_packed(Packed.of(@ranges))
  ranges
}

// A run that hasn't been written yet.
pub data SortedRun { leaves: Blocks, checksums: List<u32>, ranges: Rows, first_page: Size }

// Sorts the cells of the pages from `first_page` on. A leaf ends with the first value at which it
// lists `page_rows` page numbers.
pub fn SortedRun.of(take cells: Cells, first_page: Size, page_rows: Int) -> SortedRun {
  // Each cell becomes one number, with its key's bits above its page's. A key that's too wide for
  // that, or isn't in order as it stands, gives way to its rank.
  Cells { keys, spelling } = take cells
  var entries = keys, varying = packing.varying_bits(entries), distinct: Cells? = none
  page_bits = u64(entries.size / page_rows).bit_width()
  if spelling is :listed(_) or varying >> 63 == 1 or varying.count_ones() + page_bits > 63 {
    ranked = Cells { keys: entries, spelling }.ranked(false)
    entries = ranked.ranks.map(rank => Int(rank))
    varying = packing.varying_bits(entries)
    distinct = take ranked.distinct
  }

  constant = u64.wrap(entries[0]) & ~varying
  add_pages(edit entries, varying, page_rows, page_bits)
  if not entries.is_sorted() { numbers.sort_ints(edit entries) }
  entries.dedup()

  var leaves = Blocks {}, lows = Cells {}, highs = Cells {}, start = 0
  while start < entries.size {
    var end = start + min(page_rows, entries.size - start)
    while end < entries.size and entries[end] >> page_bits == entries[end - 1] >> page_bits {
      end += 1
    }

    var (whole, pages) = split(entries[start..end], first_page, page_bits)
    packing.spread(edit whole, varying, constant)
    values = if distinct is some(all) { all.select(whole) } else { Cells { keys: whole, spelling } }
    lows.append(values.between(0, 1))
    highs.append(values.between(end - start - 1, end - start))
    Rows { columns: [values, Cells { keys: pages }] }.pack(edit leaves.bytes)
    leaves.end_block()
    start = end
  }

  SortedRun {
    checksums: leaves.checksums(),
    leaves,
    ranges: Rows { columns: [lows, highs] },
    first_page,
  }
}

// Keeps only the keys' bits that vary, and puts each one's page below them.
simd fn add_pages(edit keys: [Int], varying: u64, page_rows: Int, page_bits: Int) {
  require 0 <= page_bits < 63

  for page in 0..keys.size.ceil_div(page_rows) {
    edit part = keys.chunk_up_to(page, min(page_rows, keys.size))
    for at, narrow in packing.squeeze(part, varying) { part[at] = (narrow <<% page_bits) | page }
  }
}

simd fn split(entries: [Int], first_page: Size, page_bits: Int) -> (List<Int>, List<Int>) {
  require 0 <= page_bits < 63

  mask = (1 << page_bits) - 1
  (entries.map(entry => entry >> page_bits), entries.map(entry => first_page + (entry & mask)))
}

// Adds the run to the file of indexes that has this number.
pub fn SortedRun.write(self, edit writer: Writer, file: Int) -> Run {
  leaves = Shelf {
    area: :indexes,
    file,
    offset: writer.position(),
    bounds: @leaves.bounds,
    checksums: @checksums,
  }

  writer.add(@leaves.bytes)
  var ranges = List<u8>()
  @ranges.pack(edit ranges)
  leaf_count = @checksums.size
  Run {
    low: @ranges.columns[0].value(0),
    high: @ranges.columns[1].value(leaf_count - 1),
    leaf_count,
    directory: files.write_block(edit writer, :indexes, file, bytes.encode(Directory {
      leaves,
      ranges,
    })),
    first_page: @first_page,
  }
}
