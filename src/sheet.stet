// Some pages that the scan has read, side by side. Queries work on a whole sheet at once, and share
// whatever is worked out about its columns. A column is only unpacked if one of them needs it.
import ./cells { Cells, Ranked }
import ./packing { Range }
import ./rows { Packed, Rows }
import ./schema { Value }

pub type Sheet {
  pub readonly pages: List<Packed>,
  // where each page's rows begin, and then where the last one's end
  pub readonly starts: List<Int>,
  pub readonly columns: List<Cells>,  // each is empty until it's unpacked
  rankings: Map<Size, Ranked> = Map(),
  ranges: Map<Size, Range> = Map(),
}
  claim @pages.is_empty() or @starts.size == @pages.size + 1
  claim every j in 0..@starts.size {
    0 <= @starts[j] and every i in 0..j { @starts[i] <= @starts[j] }
  }
  // A ranking is never out of date, since a column doesn't change once it's unpacked.
  claim every column, ranked in @rankings {
    @columns.get(column) is some(cells)
      and @starts.last() == cells.keys.size
      and ranked.is_of(cells)
  }

pub spec fn Sheet.is_unpacked(self, column: Int) -> Bool {
  @columns.get(column) is some(cells) and @starts.last() == cells.keys.size
}

// Whether this row has these values, in each column that's unpacked.
pub spec fn Sheet.has_row(self, row: Int, values: [Value]) -> Bool {
  values.size == @columns.size and every column, value in values {
    if @is_unpacked(column) { @columns[column].holds(row, value) }
  }
}

// Whether it has the same rows as `earlier`, and all that was unpacked there.
pub spec fn Sheet.extends(self, earlier: Sheet) -> Bool {
  @starts == earlier.starts
    and @pages.size == earlier.pages.size
    and @columns.size == earlier.columns.size
    and every column, cells in earlier.columns {
      if earlier.is_unpacked(column) { @columns[column] == cells }
    }
}

pub fn Sheet.new(take pages: List<Packed>) -> Sheet {
  require not pages.is_empty()

  var starts: List<Int> = [0]
  for at, page in pages { starts.push(starts[at] + page.count) }
  columns = Rows.empty(pages[0].columns.size).columns
  Sheet { pages, starts, columns }
}

// Returns a sheet of rows that are already unpacked.
pub fn Sheet.of(take rows: Rows) -> Sheet {
  Sheet { pages: [], starts: [0, rows.count()], columns: take rows.columns }
}

pub fn Sheet.row_count(self) -> Size { @starts[@starts.size - 1] }

pub fn Sheet.unpack(edit self, column: Size) {
  claim @is_unpacked(column) and @extends(old self)

  count = @row_count()
  edit cells = @columns[column]
  if cells.keys.size == count { return }
  cells.keys.reserve_exact(count)
  for page in @pages { page.unpack_to(column, edit cells) }
  if cells.keys.size != count { panic("a column has a cell for each row") }
}

// Makes the column ready for `ranked`.
pub fn Sheet.rank(edit self, column: Size, has_repeats: Bool = false) {
  claim @is_unpacked(column) and @extends(old self)

  @unpack(column)
  if @rankings.has(column) { return }
  cells = @columns[column]
  @rankings[column] = cells.ranked(has_repeats or cells.has_few_values())
}

pub fn Sheet.ranked(self, column: Size) -> read Ranked {
  claim column < @columns.size and result.is_of(@columns[column])

  @rankings[column]
}

pub fn Sheet.range(edit self, column: Size) -> Range {
  @unpack(column)
  if not @ranges.has(column) { @ranges[column] = packing.range_of(@columns[column].keys) }
  @ranges[column]
}
