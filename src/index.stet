// An index says which pages have each value of a column.
//
// It's made of sorted runs, each for a stretch of pages and cut into leaves. A leaf is packed rows
// of a value and a page that has it. The catalog has each run's range of values, and the run's
// directory has each leaf's, so a search reads only the leaves that may have something for it.
import bytes { Bytes }
import file_changes { Writer }
import ./cells { Cells, Spelling }
import ./files { Blocks, Extent, Shelf }
import ./first_layout { LeafRange }
import ./ranking
import ./rows { Packed, Rows }
import ./schema { Value }

pub data Index {
  column: Size,
  leaves: List<LeafRange> = [],  // any that it has in the first layout
  runs: List<Run> = [],
}

pub data Run { low: Value, high: Value, leaf_count: Size, directory: Extent }

// `ranges` is packed rows of each leaf's least and greatest value.
pub data Directory { leaves: Shelf, ranges: List<u8> }

pub Directory is Bytes { is_saved = true }

// A run that hasn't been written yet.
pub data SortedRun { leaves: Blocks, checksums: List<u32>, ranges: Rows }

// Sorts the cells of the pages from `first_page` on. A leaf ends with the first value at which it
// lists `page_rows` page numbers.
pub fn SortedRun.of(take cells: Cells, first_page: Size, page_rows: Int) -> SortedRun {
  if cells.spelling is :listed(_) {
    ranked = cells.ranked(false)
    cells = Cells {
      keys: ranked.ranks.map(rank => Int(rank)),
      spelling: take ranked.distinct.spelling,
    }
  }

  positions = ranking.sorted_positions(cells.keys)
  var leaves = Blocks {}, lows = List<Int>(), highs = List<Int>(), next = 0
  while next < positions.size {
    (keys, pages) = next_leaf(cells.keys, positions, edit next, first_page, page_rows)
    lows.push(keys[0])
    highs.push(keys[keys.size - 1])
    Rows { columns: [Cells.spelled(keys, cells.spelling), Cells { keys: pages }] }.pack(
      edit leaves.bytes
    )
    leaves.end_block()
  }

  ranges = Rows {
    columns: [Cells.spelled(lows, cells.spelling), Cells.spelled(highs, cells.spelling)],
  }

  SortedRun { checksums: leaves.checksums(), leaves, ranges }
}

// Returns the keys and the pages of the leaf that starts at `next` in `positions`, and moves past
// it.
fn next_leaf(
  keys: [Int],
  positions: [u64],
  edit next: Int,
  first_page: Size,
  page_rows: Int,
) -> (List<Int>, List<Int>) {
  var listed = List<Int>(), pages = List<Int>(), at = next
  listed.reserve(min(page_rows + 8, positions.size))
  pages.reserve(min(page_rows + 8, positions.size))

  var last_key = 0, last_page = -1
  while at < positions.size {
    row = Int(positions[at])
    (key, page) = (keys[row], first_page + row / page_rows)
    if listed.size >= page_rows and key != last_key { break }
    if (key != last_key) | (page != last_page) {
      listed.push(key)
      pages.push(page)
    }

    (last_key, last_page) = (key, page)
    at += 1
  }

  next = at
  (listed, pages)
}

// Adds the run to the file of indexes that has this number.
pub fn SortedRun.write(self, edit writer: Writer, file: Int) -> Run {
  leaves = Shelf {
    area: :indexes,
    file,
    offset: writer.position(),
    bounds: @leaves.bounds,
    checksums: @checksums,
  }

  writer.add(@leaves.bytes)
  var ranges = List<u8>()
  @ranges.pack(edit ranges)
  leaf_count = @checksums.size
  Run {
    low: @ranges.columns[0].value(0),
    high: @ranges.columns[1].value(leaf_count - 1),
    leaf_count,
    directory: files.write_block(edit writer, :indexes, file, bytes.encode(Directory {
      leaves,
      ranges,
    })),
  }
}

test "a run is sorted, and cut into leaves" {
  run = SortedRun.of(Cells { keys: [30, 10, 30, 40, 20, 10] }, 7, 3)
  expect run.ranges.columns.map(cells => cells.keys) == [[10, 30], [20, 40]]

  var leaf = Rows.empty(2)
  leaf.add_packed(Packed.of(run.leaves.get(0)))
  expect leaf.columns.map(cells => cells.keys) == [[10, 10, 20], [7, 8, 8]]
}
