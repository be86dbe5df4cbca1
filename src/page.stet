// A page is the unit that the scan reads: some consecutive rows, stored column by column.
import bytes { Bytes }
import ./cells
import ./rows { Rows }
import ./schema { Value }

// Each distinct value is stored once, and a row has its position among them. So a comparison or an
// index only has to look at the distinct values.
pub data Cells { values: List<Value>, codes: List<Size> }

pub data Page { row_count: Size, columns: List<Cells> }

pub Page is Bytes { is_saved = true }

pub fn Page.of(rows: [List<Value>]) -> Page {
  require not rows.is_empty()

  Page { row_count: rows.size, columns: List.filled_by(rows[0].size, at => cells_of(rows, at)) }
}

fn cells_of(rows: [List<Value>], column: Size) -> Cells {
  var known = Map<Value, Size>(), codes = List<Size>()
  for row in rows {
    next_code = known.size
    codes.push(known.get_or_insert(row[column], next_code))
  }

  Cells { values: known.keys(), codes }
}

pub fn Page.rows(self) -> Rows {
  Rows {
    columns: @columns.map(
      column => cells.Cells.of(column.values).select(column.codes.map(code => Int(code)))
    ),
  }
}

pub fn Page.value(self, row: Int, column: Size) -> read Value {
  @columns[column].values[@columns[column].codes[row]]
}

test "a page holds the rows that it was given" (first: (Value, Value), rest: List<(Value, Value)>) {
  var rows: List<List<Value>> = [[first.0, first.1]]
  for (left, right) in rest { rows.push([left, right]) }
  page = Page.of(rows)
  expect page.row_count == rows.size
  for at, row in rows {
    expect page.value(at, 0) == row[0] and page.value(at, 1) == row[1]
  }
}
