import random
import ./samples { any_column, any_comparison, pack_pages, pick }
import ./schema { Kind }

fn rows_in(block: [u8]) -> List<List<Value>> {
  var rows = Rows.empty(3)
  rows.add_packed(Packed.of(block))
  List.filled_by(rows.count(), row => rows.columns.map(cells => cells.value(row)))
}

test "a change touches just the rows and cells that it names, and only their pages" (seed: u32) {
  var rng = random.new(seed), values = Map<Size, Value>(), blocks = Blocks {}
  (kinds, count) = ([Kind.text, Kind.int, Kind.text], 1 + rng.below(40))
  columns = kinds.map(kind => any_column(edit rng, kind, count))
  for page in pack_pages(columns, pick(edit rng, [1, 3, 40])) {
    blocks.bytes.extend(page)
    blocks.end_block()
  }

  for _ in 0..each(0..4) {
    column = rng.below(3)
    choices = [pick(edit rng, columns[column]), any_column(edit rng, kinds[column], 1)[0]]
    values[column] = pick(edit rng, choices)
  }

  tested = rng.below(3)
  comparison = any_comparison(edit rng, tested, kinds[tested], columns[tested])
  action: Action = if values.is_empty() { :delete } else { :update(values) }

  var expected = List<(Size, List<List<Value>>)>()
  for page in 0..blocks.count() {
    var after = rows_in(blocks.get(page))
    after.retain(row => action is not :delete or not comparison.accepts(row[tested]))
    for edit row in after {
      if comparison.accepts(row[tested]) {
        for column, value in values { row[column] = value }
      }
    }

    if after != rows_in(blocks.get(page)) { expected.push((100 + page, after)) }
  }

  numbers = List.filled_by(blocks.count(), page => Size(100 + page))
  found = rewrite(Change { action, condition: :compare(comparison) }, numbers, blocks, [0, 1])
  expect found.match_count == columns[tested].count(value => comparison.accepts(value))
  expect List.filled_by(found.pages.size, at => (found.pages[at], rows_in(found.blocks.get(at))))
    == expected
}
