import ./rows { Packed }
import ./samples { any_values }

test "a run is sorted, and cut into leaves" {
  run = SortedRun.of(Cells { keys: [30, 10, 30, 40, 20, 10] }, 7, 3)
  expect run.ranges.lows.keys == [10, 30] and run.ranges.highs.keys == [20, 40]

  var leaf = Rows.empty(2)
  leaf.add_packed(Packed.of(run.leaves.get(0)))
  expect leaf.columns.map(cells => cells.keys) == [[10, 10, 20], [7, 8, 8]]
}

// The plain way to make a run: returns each leaf's values and their pages.
fn plain_leaves(values: [Value], first_page: Int, page_rows: Int) -> List<List<(Value, Int)>> {
  var pages_by_value = Map<Value, List<Int>>()
  for row, value in values {
    pages_by_value.get_or_insert(value, []).push_unique(first_page + row / page_rows)
  }

  var sorted = pages_by_value.keys()
  var leaves = List<List<(Value, Int)>>()
  var leaf = List<(Value, Int)>()
  sorted.sort_with((a, b) => a.is_before(b))
  for at, value in sorted {
    for page in pages_by_value[value] { leaf.push((value, page)) }
    if leaf.size >= page_rows or at == sorted.size - 1 { leaves.push(leaf.take()) }
  }

  leaves
}

test "any run has the leaves that the plain way makes" (seed: u32, size: u8) {
  (values, page_rows) = (any_values(seed), 1 + size % 6)
  run = SortedRun.of(Cells.of(values), 7, page_rows)
  expected = plain_leaves(values, 7, page_rows)
  expect run.leaves.count() == expected.size
  for at, entries in expected {
    var leaf = Rows.empty(2)
    leaf.add_packed(Packed.of(run.leaves.get(at)))
    expect List.filled_by(
      leaf.count(),
      row => (leaf.columns[0].value(row), leaf.columns[1].keys[row]),
    ) == entries
    expect [run.ranges.lows.value(at), run.ranges.highs.value(at)]
      == [entries[0].0, entries[entries.size - 1].0]
  }
}
