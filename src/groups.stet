// Adds up a query's figures for each group of rows.
//
// Groups are Rows, in the order of their keys. The first column is the key, which is 0 if the query
// doesn't group its rows. Each figure then has a column, except that a sum has two. It's exact, so
// it may not fit in an Int: it's the first column, plus 2^64 times the second.
import ./cells { Cells }
import ./packing
import ./query { Figure }
import ./rows { Rows }
import ./schema { Kind, Schema, Value }
import ./sheet { Sheet }

pub fn column_count(figures: [Figure]) -> Size { 1 + figures.sum(figure => Int(width_of(figure))) }

fn width_of(figure: Figure) -> Size {
  if figure is :sum(_) { 2 } else { 1 }
}

// Totals these rows of the table.
pub fn total(edit sheet: Sheet, figures: [Figure], group_by: Size?, rows: [Int]) -> Rows {
  require not rows.is_empty()

  if group_by is some(column) { sheet.rank(column) }
  var narrow = List<Size>()
  for figure in figures {
    match figure {
      :count => {}
      :sum(column) => if has_narrow_sum(edit sheet, column) { narrow.push(column) }
      :min(column) | :max(column) => prepare_order(edit sheet, column)
    }
  }

  // Rows are counted along with the first sum, to save a pass over them.
  var tally = Tally(sheet, group_by, rows), counts = tally.zeros(), first_sums = List<Int>()
  if narrow.first() is some(column) {
    first_sums = tally.zeros()
    tally.count_and_add(sheet.columns[column].keys, edit counts, edit first_sums)
  } else {
    tally.count(edit counts)
  }

  tally.drop_empty(counts)
  var columns: List<Cells> = [tally.keys(sheet, group_by)]
  for figure in figures {
    match figure {
      :count => columns.push(tally.kept(copy counts))
      :sum(column) => columns.append(
        if not narrow.has(column) {
          tally.wide_sums(sheet.columns[column].keys, [])
        } else if narrow[0] == column and not first_sums.is_empty() {
          without_carries(tally.kept(first_sums.take()))
        } else {
          without_carries(tally.kept(tally.sums(sheet.columns[column].keys)))
        }
      )
      :min(column) => columns.push(tally.extremes(sheet, column, :least))
      :max(column) => columns.push(tally.extremes(sheet, column, :greatest))
    }
  }

  Rows { columns }
}

// Takes the groups of several totals, one after another, and makes one group of each key.
pub fn combine(figures: [Figure], take groups: Rows) -> Rows {
  if groups.count() == 0 { return groups }

  var sheet = Sheet.of(groups), columns = List<Cells>()
  sheet.rank(0, has_repeats: true)
  columns.push(copy sheet.ranked(0).distinct)
  for figure in figures {
    column = columns.size
    if figure is :min(_) | :max(_) { prepare_order(edit sheet, column) }
    is_narrow = figure is :sum(_)
      and has_narrow_sum(edit sheet, column)
      and sheet.range(column + 1) == packing.Range { low: 0, high: 0 }

    tally = Tally(sheet, 0, none)
    numbers = sheet.columns[column].keys
    match figure {
      :count => columns.push(Cells { keys: tally.sums(numbers) })
      :sum(_) if is_narrow => columns.append(without_carries(Cells { keys: tally.sums(numbers) }))
      :sum(_) => columns.append(tally.wide_sums(numbers, sheet.columns[column + 1].keys))
      :min(_) => columns.push(tally.extremes(sheet, column, :least))
      :max(_) => columns.push(tally.extremes(sheet, column, :greatest))
    }
  }

  Rows { columns }
}

// Whether any sum of the column's cells fits in an Int.
fn has_narrow_sum(edit sheet: Sheet, column: Size) -> Bool {
  (range, count) = (sheet.range(column), sheet.row_count())
  range.low.checked_mul(count) is not none and range.high.checked_mul(count) is not none
}

fn without_carries(take sums: Cells) -> List<Cells> {
  carries = Cells { keys: List.filled(sums.keys.size, 0) }
  [sums, carries]
}

fn prepare_order(edit sheet: Sheet, column: Size) {
  sheet.unpack(column)
  if sheet.columns[column].spelling is :listed(_) { sheet.rank(column) }
}

// Some rows of a sheet, and a slot for each of the sheet's keys.
type Tally {
  rows: [Int]?,  // none stands for all of them, if they're grouped
  slots: [u32],  // for each of the sheet's rows, unless they aren't grouped
  slot_count: Size,
  filled: List<Int>? = none,  // the slots that have a row, unless all of them do
}

fn Tally.new(sheet: read Sheet, group_by: Size?, rows: [Int]?) -> Tally {
  column = group_by else return Tally { rows, slots: [], slot_count: 1 }
  Tally {
    rows,
    slots: sheet.ranked(column).ranks,
    slot_count: sheet.ranked(column).distinct.keys.size,
  }
}

// Calls `visit` with each row and its slot.
inline fn Tally.each(self, visit: fn(Int, Int)) {
  slots = @slots
  match @rows {
    none => for row, slot in slots { visit(row, slot) }
    some(rows) if slots.is_empty() => for row in rows { visit(row, 0) }
    some(rows) => for row in rows { visit(row, slots[row]) }
  }
}

fn Tally.zeros(self) -> List<Int> { List.filled(@slot_count, 0) }

fn Tally.count(self, edit counts: [Int]) {
  @each((_, slot) => { counts[slot] += 1 })
}

fn Tally.count_and_add(self, numbers: [Int], edit counts: [Int], edit sums: [Int]) {
  @each((row, slot) => {
    counts[slot] += 1
    sums[slot] += numbers[row]
  })
}

fn Tally.sums(self, numbers: [Int]) -> List<Int> {
  var sums = @zeros()
  @each((row, slot) => { sums[slot] += numbers[row] })
  sums
}

fn Tally.drop_empty(edit self, counts: [Int]) {
  if counts.has(0) {
    @filled = List.filled_by(counts.size, slot => slot).into_filtered(slot => counts[slot] > 0)
  }
}

fn Tally.keys(self, sheet: Sheet, group_by: Size?) -> Cells {
  column = group_by else return Cells { keys: [0] }
  distinct = sheet.ranked(column).distinct
  if @filled is some(slots) { distinct.select(slots) } else { distinct }
}

// Takes a number for each slot, and drops those of the slots that have no row.
fn Tally.kept(self, take by_slot: List<Int>) -> Cells {
  slots = @filled else return Cells { keys: by_slot }
  Cells { keys: slots.map(slot => by_slot[slot]) }
}

const two_to_64: i128 = 1 << 64

// Returns the two columns of a sum. `carries` is the second column of what's summed, or is empty.
fn Tally.wide_sums(self, numbers: [Int], carries: [Int]) -> List<Cells> {
  var sums = List.filled(@slot_count, i128(0))
  @each((row, slot) => {
    sums[slot] += exact_sum(numbers[row], if carries.is_empty() { 0 } else { carries[row] })
  })

  parts = sums.map(split_sum)
  [@kept(parts.map(part => part.0)), @kept(parts.map(part => part.1))]
}

fn exact_sum(low: Int, carry: Int) -> i128 { i128(low) + i128(carry) * two_to_64 }

pub fn split_sum(sum: i128) -> (Int, Int) {
  low = Int.wrap(sum)
  (low, Int((sum - low) / two_to_64))
}

type End = least | greatest

fn Tally.extremes(self, sheet: Sheet, column: Size, end: End) -> Cells {
  cells = sheet.columns[column]
  if cells.spelling is not :listed(_) {
    return Cells { keys: @extreme_keys(end, row => cells.keys[row]), spelling: cells.spelling }
  }

  ranked = sheet.ranked(column)
  ranked.distinct.select(@extreme_keys(end, row => Int(ranked.ranks[row])))
}

fn Tally.extreme_keys(self, end: End, key_of: fn(Int) -> Int) -> List<Int> {
  var best = List.filled(@slot_count, if end is :least { Int.max_value() } else { Int.min_value() })
  if end is :least {
    @each((row, slot) => { best[slot] = min(best[slot], key_of(row)) })
  } else {
    @each((row, slot) => { best[slot] = max(best[slot], key_of(row)) })
  }

  @kept(best).keys
}

// Returns the groups as the columns of an answer, and the kind of each.
pub fn shown(
  take groups: Rows,
  figures: [Figure],
  group_by: Size?,
  schema: Schema,
) -> (Rows, List<Kind>) {
  var columns = take groups.columns, kinds = List<Kind>()
  if group_by is some(column) { kinds.push(schema.columns[column].kind) } else { columns.remove(0) }
  for figure in figures {
    at = kinds.size
    kinds.push(match figure {
      :count => :int
      :sum(column) | :min(column) | :max(column) => schema.columns[column].kind
    })

    if figure is :sum(_) {
      carries = columns.remove(at + 1).keys
      if carries.any(carry => carry != 0) {
        columns[at] = Cells.of(List.filled_by(carries.size, row => {
          Value.text(kinds[at].format_number(exact_sum(columns[at].keys[row], carries[row])))
        }))

        kinds[at] = :text
      }
    }
  }

  (Rows { columns }, kinds)
}
