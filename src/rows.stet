// Some rows, held column by column. Pages, index leaves and findings are all stored as these.
import ./cells { Cells }
import ./packing

pub data Rows { columns: List<Cells> }

pub fn Rows.empty(column_count: Size) -> Rows {
  Rows { columns: List.filled(column_count, Cells {}) }
}

pub fn Rows.count(self) -> Size { @columns[0].keys.size }

pub fn Rows.append(edit self, other: Rows) {
  for at, cells in other.columns { @columns[at].append(cells) }
}

// Returns the rows from `start` up to `end`.
pub fn Rows.between(self, start: Int, end: Int) -> Rows {
  Rows { columns: @columns.map(cells => cells.between(start, end)) }
}

// Removes the rows from `start` up to `end`.
pub fn Rows.remove(edit self, start: Int, end: Int) {
  for edit cells in @columns { cells.keys.remove_range(start, end) }
}

// Packed rows are their count, and then each column's size in bytes and its packed cells.
pub fn Rows.pack(self, edit out: List<u8>) {
  packing.put_size(edit out, @count())
  var packed = List<u8>()
  for cells in @columns {
    packed.clear()
    cells.pack(edit packed)
    put_column(edit out, packed)
  }
}

fn put_column(edit out: List<u8>, packed: [u8]) {
  packing.put_size(edit out, packed.size)
  out.extend(packed)
}

pub fn Rows.add_packed(edit self, packed: Packed) {
  for at, edit cells in @columns { packed.unpack_to(at, edit cells) }
}

// Packed rows, of which any column can be read or copied without touching the others.
pub data Packed { count: Size, columns: List<[u8]> }

pub fn Packed.of(block: [u8]) -> Packed {
  var at = 0, columns = List<[u8]>()
  count = packing.get_size(block, edit at)
  while at < block.size {
    size = packing.get_size(block, edit at)
    columns.push(block[at..at + size])
    at += size
  }

  Packed { count, columns }
}

pub fn Packed.unpack_to(self, column: Int, edit cells: Cells) {
  var at = 0
  cells.add_packed(@columns[column], edit at, @count)
}

// Adds the same rows to `out` with only these columns, still packed.
pub fn Packed.copy_columns(self, columns: [Size], edit out: List<u8>) {
  packing.put_size(edit out, @count)
  for column in columns { put_column(edit out, @columns[column]) }
}

test "chosen columns of packed rows read back" (values: List<(Int, Int)>) {
  (left, right) =
    (Cells { keys: values.map(pair => pair.0) }, Cells { keys: values.map(pair => pair.1) })
  var block = List<u8>(), copied = List<u8>(), read = Rows.empty(3)
  Rows { columns: [left, right] }.pack(edit block)
  Packed.of(block).copy_columns([1, 0, 1], edit copied)
  read.add_packed(Packed.of(copied))
  expect read == Rows { columns: [right, left, right] }
}
