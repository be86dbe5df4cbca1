// Adds up a query's figures for each group of rows.
//
// Groups are Rows, in the order of their keys. The first column is the key, which is 0 if the query
// doesn't group its rows. Each figure then has a column, except that a sum has two. It's exact, so
// it may not fit in an Int: it's the first column, plus 2^64 times the second.
import ./cells { Cells }
import ./packing
import ./query { Figure }
import ./rows { Rows }
import ./schema { Kind, Schema, Value }
import ./sheet { Sheet }

pub fn column_count(figures: [Figure]) -> Size { 1 + figures.sum(figure => Int(width_of(figure))) }

fn width_of(figure: Figure) -> Size {
  if figure is :sum(_) { 2 } else { 1 }
}

// Totals these rows of the table.
pub fn total(edit sheet: Sheet, figures: [Figure], group_by: Size?, rows: [Int]) -> Rows {
  require not rows.is_empty()

  tally = Tally(edit sheet, group_by, rows)
  var columns: List<Cells> = [tally.keys(sheet, group_by)]
  for figure in figures {
    match figure {
      :count => columns.push(tally.kept(copy tally.counts))
      :sum(column) => columns.append(tally.sums(edit sheet, column, none))
      :min(column) => columns.push(tally.extremes(edit sheet, column, :least))
      :max(column) => columns.push(tally.extremes(edit sheet, column, :greatest))
    }
  }

  Rows { columns }
}

// Takes the groups of several totals, one after another, and makes one group of each key.
pub fn combine(figures: [Figure], take groups: Rows) -> Rows {
  if groups.count() == 0 { return groups }

  rows = List.filled_by(groups.count(), row => row)
  var sheet = Sheet.of(groups)
  tally = Tally(edit sheet, 0, rows)
  var columns: List<Cells> = [tally.keys(sheet, 0)]
  for figure in figures {
    column = columns.size
    match figure {
      :count => columns.push(tally.kept(tally.narrow_sums(sheet.columns[column].keys)))
      :sum(_) => columns.append(tally.sums(edit sheet, column, column + 1))
      :min(_) => columns.push(tally.extremes(edit sheet, column, :least))
      :max(_) => columns.push(tally.extremes(edit sheet, column, :greatest))
    }
  }

  Rows { columns }
}

// Some rows of a sheet, sorted into a slot for each of the sheet's keys.
type Tally {
  rows: [Int],
  slots: List<Int>,    // for each of `rows`
  counts: List<Int>,   // for each slot
  filled: List<Int>?,  // the slots that have a row, unless all of them do
}

fn Tally.new(edit sheet: Sheet, group_by: Size?, rows: [Int]) -> Tally {
  column = group_by
    else return Tally { rows, slots: List.filled(rows.size, 0), counts: [rows.size], filled: none }

  sheet.rank(column)
  ranked = sheet.ranked(column)
  var slots = List.filled(rows.size, 0), counts = List.filled(ranked.distinct.keys.size, 0)
  for at, row in rows {
    slots[at] = ranked.ranks[row]
    counts[slots[at]] += 1
  }

  filled: List<Int>? = if counts.has(0) {
    List.filled_by(counts.size, slot => slot).into_filtered(slot => counts[slot] > 0)
  } else {
    none
  }

  Tally { rows, slots, counts, filled }
}

fn Tally.keys(self, sheet: Sheet, group_by: Size?) -> Cells {
  column = group_by else return Cells { keys: [0] }
  distinct = sheet.ranked(column).distinct
  if @filled is some(slots) { distinct.select(slots) } else { distinct }
}

// Takes a number for each slot, and drops those of the slots that have no row.
fn Tally.kept(self, take by_slot: List<Int>) -> Cells {
  Cells { keys: if @filled is some(slots) { slots.map(slot => by_slot[slot]) } else { by_slot } }
}

fn Tally.narrow_sums(self, numbers: [Int]) -> List<Int> {
  var sums = List.filled(@counts.size, 0)
  for at, row in @rows { sums[@slots[at]] += numbers[row] }
  sums
}

const two_to_64: i128 = 1 << 64

// Returns the two columns of a sum. `carries` is the second column of what's summed, if it has one.
fn Tally.sums(self, edit sheet: Sheet, column: Size, carries: Size?) -> List<Cells> {
  range = sheet.range(column)
  is_narrow = range.low.checked_mul(@rows.size) is not none
    and range.high.checked_mul(@rows.size) is not none
    and (carries is not some(second) or sheet.range(second) == packing.Range { low: 0, high: 0 })
  numbers = sheet.columns[column].keys
  if is_narrow {
    sums = @kept(@narrow_sums(numbers))
    return [sums, Cells { keys: List.filled(sums.keys.size, 0) }]
  }

  var sums = List.filled(@counts.size, i128(0))
  for at, row in @rows {
    sums[@slots[at]] += exact_sum(
      numbers[row],
      if carries is some(second) { sheet.columns[second].keys[row] } else { 0 },
    )
  }

  parts = sums.map(split_sum)
  [@kept(parts.map(part => part.0)), @kept(parts.map(part => part.1))]
}

fn exact_sum(low: Int, carry: Int) -> i128 { i128(low) + i128(carry) * two_to_64 }

pub fn split_sum(sum: i128) -> (Int, Int) {
  low = Int.wrap(sum)
  (low, Int((sum - low) / two_to_64))
}

type End = least | greatest

fn Tally.extremes(self, edit sheet: Sheet, column: Size, end: End) -> Cells {
  sheet.unpack(column)
  if sheet.columns[column].spelling is not :listed(_) {
    cells = sheet.columns[column]
    return Cells { keys: @extreme_keys(cells.keys, end), spelling: cells.spelling }
  }

  sheet.rank(column)
  ranked = sheet.ranked(column)
  ranked.distinct.select(@extreme_keys(ranked.ranks, end))
}

fn Tally.extreme_keys(self, keys: [Int], end: End) -> List<Int> {
  var best =
    List.filled(@counts.size, if end is :least { Int.max_value() } else { Int.min_value() })
  for at, row in @rows {
    edit kept = best[@slots[at]]
    kept = if end is :least { min(kept, keys[row]) } else { max(kept, keys[row]) }
  }

  @kept(best).keys
}

// Returns the groups as the columns of an answer, and the kind of each.
pub fn shown(
  take groups: Rows,
  figures: [Figure],
  group_by: Size?,
  schema: Schema,
) -> (Rows, List<Kind>) {
  var columns = take groups.columns, kinds = List<Kind>()
  if group_by is some(column) { kinds.push(schema.columns[column].kind) } else { columns.remove(0) }
  for figure in figures {
    at = kinds.size
    kinds.push(match figure {
      :count => :int
      :sum(column) | :min(column) | :max(column) => schema.columns[column].kind
    })

    if figure is :sum(_) {
      carries = columns.remove(at + 1).keys
      if carries.any(carry => carry != 0) {
        columns[at] = Cells.of(List.filled_by(carries.size, row => {
          Value.text(kinds[at].format_number(exact_sum(columns[at].keys[row], carries[row])))
        }))

        kinds[at] = :text
      }
    }
  }

  (Rows { columns }, kinds)
}
