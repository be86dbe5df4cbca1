import ./samples { any_values }

fn Cells.values(self) -> List<Value> { List.filled_by(@keys.size, row => @value(row)) }

// Returns the values as cells, by way of bytes that were packed a few rows at a time.
fn read_back(values: [Value], rows_at_once: Int) -> Cells {
  var packed = List<u8>(), cells = Cells {}, at = 0
  for part in values.chunks(rows_at_once) { Cells.of(part).pack(edit packed) }
  for part in values.chunks(rows_at_once) { cells.add_packed(packed, edit at, part.size) }
  expect at == packed.size
  cells
}

test "cells hold the values that they were given" (seed: u32, rows_at_once: u8) {
  values = any_values(seed)
  expect read_back(values, 1 + rows_at_once % 9).values() == values
}

test "cells hold any texts" (texts: List<Text>, more: List<Text>) {
  (first, second) = (texts.map(text => Value.text(text)), more.map(text => Value.text(text)))
  var cells = read_back(first, 2)
  cells.append(Cells.of(second))
  expect cells.values() == first + second
}

test "rows can be selected" (seed: u32, picks: List<u8>) {
  values = any_values(seed)
  rows = picks.map(pick => Int(pick) % values.size)
  expect read_back(values, 3).select(rows).values() == rows.map(row => values[row])
}

test "cells are ranked as their values are ordered" (seed: u32) {
  values = any_values(seed)
  var distinct = Set.of(values).keys()
  distinct.sort_with((a, b) => a.is_before(b))

  ranked = read_back(values, 3).ranked(seed % 2 == 0)
  expect ranked.distinct.values() == distinct
  expect ranked.ranks.map(rank => distinct[rank]) == values
}

test "texts that differ only near their ends stay short when they're put together" {
  values =
    ["Client 1234", "Client 1299", "Client 77", "Client 123456"].map(text => Value.text(text))
  expect read_back(values, 2).spelling == :short(copy "Client ".bytes)
}
