// What a change makes of some pages. Nothing here touches a file.
import bitset { BitSet }
import ./cells { Cells }
import ./files { Blocks }
import ./matching { Comparisons, test_keeps_meaning }
import ./query { Action, Change, Condition, meets }
import ./reindexing { Edits }
import ./rows { Packed, Rows }
import ./schema { Value }
import ./sheet { Sheet }

pub data Rewritten {
  match_count: Int,            // the rows that met the condition, whether or not they changed
  pages: List<Size> = [],      // those on which a row changed
  blocks: Blocks = Blocks {},  // their new versions
  edits: List<Edits>,          // for each column that's indexed
}

// The blocks are the pages that have these numbers.
pub fn rewrite(change: Change, numbers: [Size], blocks: Blocks, indexed: [Size]) -> Rewritten {
  var sheet = Sheet(List.filled_by(blocks.count(), at => Packed.of(blocks.get(at))))
  matches = rows_meeting(edit sheet, change.condition)
  var rewritten = Rewritten { match_count: matches.count(), edits: indexed.map(_ => Edits()) }
  for at, page in sheet.pages {
    (start, end) = (sheet.starts[at], sheet.starts[at + 1])
    if matches.count_in(start, end) == 0 { continue }

    var before = Rows.empty(page.columns.size)
    before.add_packed(page)
    is_chosen = List.filled_by(page.count, row => matches.has(start + row))
    after = changed(before, is_chosen, change.action) else continue

    rewritten.pages.push(numbers[at])
    after.pack(edit rewritten.blocks.bytes)
    rewritten.blocks.end_block()
    for index, column in indexed {
      rewritten.edits[index].append(
        Edits.of_page(numbers[at], before.columns[column], after.columns[column])
      )
    }
  }

  rewritten
}

fn rows_meeting(edit sheet: Sheet, condition: Condition) -> BitSet {
  // A change chooses just the rows that meet its condition.
  claim sheet.extends(old sheet)
  claim every row in 0..sheet.row_count() {
    every values: List<Value> {
      if sheet.has_row(row, values) { result.has(row) == meets(values, condition) }
    }
  }

  var comparisons = Comparisons()
  test = comparisons.test_of(condition)
  accepted = matching.evaluate(edit sheet, comparisons.list, test.comparisons())
  matches = test.matching(accepted, sheet.row_count())
  prove every row in 0..sheet.row_count() {
    every values: List<Value> {
      if sheet.has_row(row, values) { matches.has(row) == meets(values, condition) }
    }
  } by {
    test_keeps_meaning(test, comparisons.list, condition, accepted, sheet.row_count(), row, values)
  }

  matches
}

// Returns none if the chosen rows already have an update's values, so that the page stays shared.
fn changed(rows: Rows, is_chosen: [Bool], action: Action) -> Rows? {
  all = List.filled_by(is_chosen.size, row => row)
  :update(values) = action else {
    kept = all.filter(row => not is_chosen[row])
    return Rows { columns: rows.columns.map(cells => cells.select(kept)) }
  }

  is_different = values.any(
    (column, value) => all.any(row => is_chosen[row] and rows.columns[column].value(row) != value)
  )
  if not is_different { return none }

  // Each new value goes after its column's last cell, and the chosen rows take it from there.
  sources = all.map(row => if is_chosen[row] { Int(all.size) } else { row })
  var updated = rows
  for column, value in values {
    var cells = copy rows.columns[column]
    cells.append(Cells.of([value]))
    updated.columns[column] = cells.select(sources)
  }

  updated
}
