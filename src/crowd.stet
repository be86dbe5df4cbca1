// The queries that the scan is working on, and what they make of a sheet of pages.
import bitset { BitSet }
import ./groups
import ./matching { Comparisons, Test }
import ./parts { Part }
import ./progress { Progress }
import ./query { Comparison, Selection }
import ./rows { Rows }
import ./scheduler { Read }
import ./schema { Schema }
import ./sheet { Sheet }

// The queries of one waiter that are word for word the same, and so have the same findings.
pub data Task {
  waiter: Size,
  ids: List<Int>,
  selection: Selection,
  test: Test,
  comparisons: List<Size>,  // those that the test makes
}

pub type Crowd {
  pub readonly tasks: List<Task>,
  schema: Schema,
  comparisons: List<Comparison>,
  waiter_count: Size,
}

pub fn Crowd.new(record: Progress, take schema: Schema) -> Crowd {
  var tasks = List<Task>(), shared = Comparisons()
  for at, waiter in record.waiters {
    alike = waiter.ids.group_by(id => (copy record.tickets[id].text, record.tickets[id].last_link))
    for _, ids in alike {
      query = record.tickets[ids[0]].query(schema)
      test = shared.test_of(query.condition)
      comparisons = test.comparisons()
      tasks.push(Task { waiter: at, ids, selection: take query.selection, test, comparisons })
    }
  }

  Crowd { tasks, schema, comparisons: shared.list, waiter_count: record.waiters.size }
}

// A few groups are left open, so that they can be combined with those from other sheets.
pub type Find = part(Part) | groups(Rows)

fn Find.size(self) -> Int {
  match self {
    :part(part) => part.pieces.bytes.size
    :groups(rows) => 8 * rows.count() * rows.columns.size
  }
}

pub data Served {
  finds: List<(Size, Find)> = [],  // by the position of the task
  bytes_found: Int = 0,
  comparisons_made: Int = 0,       // each counts once for every page and query
  comparisons_evaluated: Int = 0,  // each counts once for every page
}

// A set of a sheet's pages is the bits of a u64.
pub const max_sheet_pages = 64

// Gives each of the sheet's pages to its readers. Returns none if they find more than `max_bytes`.
pub fn Crowd.serve(self, take sheet: Sheet, reads: [Read], max_bytes: Int) -> Served? {
  require reads.size <= max_sheet_pages

  var served = Served {}, pages_of_waiter = List.filled(@waiter_count, u64(0))
  for at, read in reads {
    for reader in read.readers { pages_of_waiter[reader] |= u64(1) << at }
  }

  var pages_compared = List.filled(@comparisons.size, u64(0))
  for task in @tasks {
    pages = pages_of_waiter[task.waiter]
    for at in task.comparisons { pages_compared[at] |= pages }
    served.comparisons_made += task.ids.size * task.comparisons.size * pages.count_ones()
  }

  served.comparisons_evaluated = pages_compared.sum(pages => Int(pages.count_ones()))
  needed =
    List.filled_by(@comparisons.size, at => Size(at)).into_filtered(at => pages_compared[at] != 0)
  accepted = matching.evaluate(edit sheet, @comparisons, needed)

  numbers = reads.map(read => read.page)
  for at, task in @tasks {
    pages = pages_of_waiter[task.waiter]
    if pages == 0 { continue }
    var matches = task.test.matching(accepted, sheet.row_count())
    if pages.count_ones() < reads.size { matches.retain_all(rows_of(sheet, pages)) }
    if matches.is_empty() { continue }

    find = @find(edit sheet, numbers, task.selection, matches)
    served.bytes_found += find.size()
    if served.bytes_found > max_bytes { return none }
    served.finds.push((at, find))
  }

  served
}

fn rows_of(sheet: Sheet, pages: u64) -> BitSet {
  var rows = BitSet.new()
  for at in 0..sheet.pages.size {
    if (pages >> at) & 1 == 1 { _ = rows.add_range(sheet.starts[at], sheet.starts[at + 1]) }
  }

  rows
}

fn Crowd.find(
  self,
  edit sheet: Sheet,
  numbers: [Size],
  selection: Selection,
  matches: BitSet,
) -> Find {
  match selection {
    :rows(columns) => :part(Part.listing(edit sheet, numbers, @schema, columns, matches))
    :totals(figures, group_by) => {
      found = groups.total(edit sheet, figures, group_by, matching.rows_in(matches))
      if found.count() <= parts.few_groups { :groups(found) } else { :part(Part.of_groups(found)) }
    }
  }
}
