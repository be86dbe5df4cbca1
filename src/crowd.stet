// The queries that the scan is working on, and what they make of a sheet of pages.
part crowd_rules

import bitset { BitSet }
import ./groups
import ./haul { RowCount }
import ./matching {
  Comparisons, Test, has_no_repeats, is_evaluated, makes_comparison, stands_for, test_keeps_meaning,
  test_outlasts_additions,
}
import ./parser
import ./parts { Part }
import ./progress { Progress }
import ./query { Comparison, Query, RowLimit, Selection, meets }
import ./rows { Rows }
import ./scheduler { Read }
import ./schema { Schema, Value }
import ./sheet { Sheet }

// The queries of one waiter that are word for word the same, and so have the same findings.
pub data Task {
  waiter: Size,
  ids: List<Int>,
  query: Query,
  test: Test,
  comparisons: List<Size>,  // those that the test makes
}

pub type Crowd {
  pub readonly tasks: List<Task>,
  schema: Schema,
  comparisons: List<Comparison>,
  waiter_count: Size,
}
  claim has_no_repeats(@comparisons)
  claim every task in @tasks { has_own_test(task, @comparisons) }
  claim have_different_queries(@tasks)

pub fn Crowd.new(record: Progress, take schema: Schema) -> Crowd {
  // Every waiting query is in a task of its own waiter, which asks what that query asked.
  claim every task in result.tasks { is_task_of(task, record, old schema) }
  claim every waiter in record.waiters {
    every id in waiter.ids { is_in_a_task(result.tasks, id) }
  }

  var tasks = List<Task>(), shared = Comparisons()
  for at, waiter in record.waiters {
    invariant every task in tasks {
      task.waiter < at and is_task_of(task, record, schema) and has_own_test(task, shared.list)
    }

    invariant have_different_queries(tasks)

    alike = alike_queries(record, waiter.ids)
    for done, ids in alike {
      invariant every task in tasks {
        task.waiter <= at and is_task_of(task, record, schema) and has_own_test(task, shared.list)
      }

      invariant every i in 0..at {
        every id in record.waiters[i].ids { is_in_a_task(tasks, id) }
      }

      invariant every i, group in alike {
        every id in group { is_in_a_task(tasks, id) == (i < done) }
      }

      add_task(edit tasks, edit shared, at, ids, record.tickets[ids[0]].query(schema))
    }
  }

  Crowd { tasks, schema, comparisons: shared.list, waiter_count: record.waiters.size }
}

fn alike_queries(record: Progress, ids: [Int]) -> List<List<Int>> {
  proved require every id in ids { record.tickets.has(id) }
  claim every id in ids {
    any group in result { group.has(id) }
  }

  claim every j in 0..result.size {
    every i in 0..j {
      every id in result[i] { not result[j].has(id) }
    }
  }

  claim every group in result {
    group.size > 0 and every id in group { ids.has(id) and are_alike(record, id, group[0]) }
  }

  ids.group_by(id => (copy record.tickets[id].text, record.tickets[id].last_link)).values()
}

fn add_task(
  edit tasks: List<Task>,
  edit shared: Comparisons,
  waiter: Size,
  ids: [Int],
  take query: Query,
) {
  proved require every task in tasks { has_own_test(task, shared.list) }
  claim every task in tasks { has_own_test(task, shared.list) }
  claim if have_different_queries(old tasks)
      and every id in ids { not is_in_a_task(old tasks, id) } {
    have_different_queries(tasks)
  }

  claim every id: Int {
    is_in_a_task(tasks, id) == (is_in_a_task(old tasks, id) or ids.has(id))
  }

  claim tasks.last() is some(task)
    and tasks == old tasks + [task]
    and task.waiter == waiter
    and task.ids == ids
    and task.query == old query

  test = shared.test_of(query.condition)
  prove every task in tasks { has_own_test(task, shared.list) } by {
    test_outlasts_additions(task.test, old shared.list, shared.list, task.query.condition)
  }

  comparisons = test.comparisons()
  tasks.push(Task { waiter, ids, query, test, comparisons })
}

// A few groups are left open, so that they can be combined with those from other sheets.
pub type Find = part(Part) | groups(Rows)

fn Find.size(self) -> Int {
  match self {
    :part(part) => part.pieces.bytes.size
    :groups(rows) => 8 * rows.count() * rows.columns.size
  }
}

pub data Served {
  finds: List<(Size, Find)> = [],           // by the position of the task
  row_counts: List<(Size, RowCount)> = [],  // for lists with limits, by the position of the waiter
  bytes_found: Int = 0,
  row_bytes: Int = 0,              // those of them that grow with the number of rows in the sheet
  comparisons_made: Int = 0,       // each counts once for every page and query
  comparisons_evaluated: Int = 0,  // each counts once for every page
}

fn Served.add_counts(edit self, waiter: Size, listed: BitSet, starts: [Int], numbers: [Size]) {
  for at, page in numbers {
    rows = listed.count_in(starts[at], starts[at + 1])
    if rows > 0 { @row_counts.push((waiter, RowCount { page, rows })) }
  }
}

// A set of a sheet's pages is the bits of a u64.
pub const max_sheet_pages = 64

// Gives each of the sheet's pages to its readers. Returns none if `row_bytes` would pass
// `max_bytes`.
pub fn Crowd.serve(self, take sheet: Sheet, reads: [Read], max_bytes: Int) -> Served? {
  require sheet.pages.size == reads.size <= max_sheet_pages

  // All of the queries share one evaluation, in which no comparison comes twice.
  claim matching.evaluate.calls.size <= 1
  claim before matching.evaluate(_, comparisons, needed) {
    has_no_repeats(comparisons) and has_no_repeats(needed)
  }

  // What's listed or totaled is a task's own selection of its own matches, up to its own limit.
  claim before Crowd.find(_, _, _, selection, matches) {
    last Crowd.matches(_, task) returned rows
      and selection == task.query.selection
      and if task.query.limit is some(limit) {
        last first_rows(rows, limit) returned first and identical(matches, first)
      } else {
        identical(matches, rows)
      }
  }

  var served = Served {}
  pages_of_waiter = pages_by_waiter(reads, @waiter_count)
  pages_compared = @pages_by_comparison(pages_of_waiter)
  positions = List.filled_by(@comparisons.size, at => Size(at))
  needed = positions.filter(at => pages_compared[at] != 0)
  prove every at in 0..@comparisons.size { pages_compared[at] == 0 or needed.has(positions[at]) }
  accepted = matching.evaluate(edit sheet, @comparisons, needed)
  served.comparisons_evaluated = needed.sum(at => Int(pages_compared[at].count_ones()))

  numbers = reads.map(read => read.version.page)
  spec evaluated = sheet
  for at, task in @tasks {
    invariant sheet.extends(evaluated)

    pages = pages_of_waiter[task.waiter]
    if pages == 0 { continue }
    served.comparisons_made += task.ids.size * task.comparisons.size * pages.count_ones()
    var matches = @matches(task, sheet, reads, pages, accepted)
    if task.query.limit is some(limit) {
      matches = first_rows(matches, limit, sheet.starts, numbers)
      served.add_counts(task.waiter, matches, sheet.starts, numbers)
    }

    if matches.is_empty() { continue }

    find = @find(edit sheet, numbers, task.query.selection, matches)
    served.bytes_found += find.size()
    if grows_with_rows(sheet, task.query.selection) { served.row_bytes += find.size() }
    if served.row_bytes > max_bytes { return none }
    served.finds.push((at, find))
  }

  served
}

// Returns the matches of a sheet that could be within the limit. Its pages may be in any order.
fn first_rows(matches: BitSet, limit: RowLimit, starts: [Int], numbers: [Size]) -> BitSet {
  claim matches.has_all(result)

  if matches.count() <= limit { return matches }

  var first = BitSet.new(), count = 0
  for at in List.filled_by(numbers.size, at => at).sorted_by(at => numbers[at]) {
    for row in matches.iter_from(starts[at]) {
      if count == limit or row >= starts[at + 1] { break }
      first.add(row)
      count += 1
    }
  }

  first
}

// Where keys repeat, half of a sheet has about as many groups as all of it. So cutting the sheet
// wouldn't save a total any memory, and would make more of its groups to add up and save.
fn grows_with_rows(sheet: Sheet, selection: Selection) -> Bool {
  match selection {
    :rows(_) => true
    :totals(_, none) => false
    :totals(_, some(column)) => 2 * sheet.ranked(column).distinct.keys.size > sheet.row_count()
  }
}

fn pages_by_waiter(reads: [Read], waiter_count: Size) -> List<u64> {
  require reads.size <= max_sheet_pages
  claim every waiter, pages in result { are_pages_of(pages, waiter, reads) }

  var pages = List.filled(waiter_count, u64(0))
  for at, read in reads {
    for done, reader in read.readers {
      invariant every waiter, own in pages {
        every page in 0..64 {
          has_bit(own, page)
            == (page < at and is_reader(reads[page].readers, waiter)
              or page == at and is_reader(read.readers[..done], waiter))
        }
      }

      pages[reader] |= u64(1) << at
    }
  }

  pages
}

fn Crowd.pages_by_comparison(self, pages_of_waiter: [u64]) -> List<u64> {
  claim result.size == @comparisons.size
  claim every task in @tasks { are_marked(task, pages_of_waiter, result) }

  var pages = List.filled(@comparisons.size, u64(0))
  for task in @tasks {
    own = pages_of_waiter[task.waiter]
    for at in task.comparisons { pages[at] |= own }
  }

  pages
}

fn Crowd.matches(
  self,
  task: Task,
  sheet: Sheet,
  reads: [Read],
  pages: u64,
  accepted: [BitSet],
) -> BitSet {
  proved require sheet.pages.size == reads.size <= max_sheet_pages
    and are_pages_of(pages, task.waiter, reads)
  proved require has_own_test(task, @comparisons) and accepted.size == @comparisons.size
  proved require every at in task.comparisons {
    at < accepted.size and is_evaluated(accepted[at], sheet, @comparisons[at])
  }

  // A query gets just the rows that meet its condition, and only from pages that were read for it.
  claim are_own_rows(result, task, sheet, reads)

  var matches = task.test.matching(accepted, sheet.row_count())
  prove every row in 0..sheet.row_count() {
    every values: List<Value> {
      if sheet.has_row(row, values) { matches.has(row) == meets(values, task.query.condition) }
    }
  } by {
    test_keeps_meaning(
      task.test,
      @comparisons,
      task.query.condition,
      accepted,
      sheet.row_count(),
      row,
      values,
    )
  }

  if pages != u64.max_value() >> (64 - reads.size) { matches.retain_all(rows_of(sheet, pages)) }
  matches
}

fn rows_of(sheet: Sheet, pages: u64) -> BitSet {
  claim every page in 0..sheet.pages.size {
    every row in sheet.starts[page]..sheet.starts[page + 1] {
      result.has(row) == has_bit(pages, page)
    }
  }

  var rows = BitSet.new()
  for at in 0..sheet.pages.size {
    invariant every page in 0..sheet.pages.size {
      every row in sheet.starts[page]..sheet.starts[page + 1] {
        rows.has(row) == (page < at and has_bit(pages, page))
      }
    }

    if (pages >> at) & 1 == 1 { add_rows(edit rows, sheet.starts[at], sheet.starts[at + 1]) }
  }

  rows
}

fn add_rows(edit rows: BitSet, start: Size, end: Size) {
  claim every row: Int { rows.has(row) == ((old rows).has(row) or start <= row < end) }

  _ = rows.add_range(start, end)
}

fn Crowd.find(
  self,
  edit sheet: Sheet,
  numbers: [Size],
  selection: Selection,
  matches: BitSet,
) -> Find {
  claim sheet.extends(old sheet)

  match selection {
    :rows(columns) => :part(Part.listing(edit sheet, numbers, @schema, columns, matches))
    :totals(figures, group_by) => {
      found = groups.total(edit sheet, figures, group_by, matching.rows_in(matches))
      if found.count() <= parts.few_groups { :groups(found) } else { :part(Part.of_groups(found)) }
    }
  }
}
