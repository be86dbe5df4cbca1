// Finds the rows of a page that meet a condition, for all the queries that share the page.
import bitset { BitSet }
import ./page { Page }
import ./query { Comparison, Condition }

// A page that has been read. It remembers which rows each comparison accepted, so a comparison that
// several queries make is evaluated once, wherever it stands in their conditions.
pub type SharedPage {
  pub readonly page: Page,
  pub readonly comparisons_reused: Int = 0,
  accepted: Map<Comparison, BitSet> = Map(),
}
  claim every comparison, rows in @accepted { are_rows_accepted(rows, @page, comparison) }

spec fn is_accepted(page: Page, row: Int, comparison: Comparison) -> Bool {
  0 <= row < page.row_count
    and page.columns.get(comparison.column) is some(cells)
    and cells.codes.get(row) is some(code)
    and cells.values.get(code) is some(value)
    and comparison.accepts(value)
}

spec fn are_rows_accepted(rows: BitSet, page: Page, comparison: Comparison) -> Bool {
  every row: Int { rows.has(row) == is_accepted(page, row, comparison) }
}

// Whether a row meets a condition, if it's tested by itself.
spec fn meets(page: Page, row: Int, condition: Condition) -> Bool {
  0 <= row < page.row_count and match condition {
    :compare(comparison) => is_accepted(page, row, comparison)
    :negated(inner) => not meets(page, row, inner)
    :all(parts) => every part in parts { meets(page, row, part) }
    :any(parts) => any part in parts { meets(page, row, part) }
  }
}

pub fn SharedPage.new(take page: Page) -> SharedPage {
  claim identical(result.page, old page)

  SharedPage { page }
}

pub fn SharedPage.comparisons_evaluated(self) -> Int { @accepted.size }

pub fn SharedPage.matching(edit self, condition: Condition) -> BitSet {
  // A query gets exactly the rows that meet its condition, whichever queries had the page before.
  claim every row: Int { result.has(row) == meets(@page, row, condition) }
  claim identical(@page, old @page)

  match condition {
    :compare(comparison) => @accepted_by(comparison)
    :negated(inner) => @matching(inner).complement(@page.row_count)
    :all(parts) => {
      var rows = BitSet.new().complement(@page.row_count)
      for at, part in parts {
        invariant every row: Int {
          rows.has(row)
            == (0 <= row < @page.row_count and every i in 0..at { meets(@page, row, parts[i]) })
        }

        rows.retain_all(@matching(part))
      }

      rows
    }
    :any(parts) => {
      var rows = BitSet.new()
      for at, part in parts {
        invariant every row: Int {
          rows.has(row) == any i in 0..at { meets(@page, row, parts[i]) }
        }

        rows.add_all(@matching(part))
      }

      rows
    }
  }
}

fn SharedPage.accepted_by(edit self, comparison: Comparison) -> BitSet {
  claim are_rows_accepted(result, @page, comparison) and identical(@page, old @page)

  // A comparison is evaluated at most once on a page.
  claim @accepted.has(comparison)
  claim if (old @accepted).has(comparison) { evaluate never called }

  if @accepted.get(comparison) is some(rows) {
    @comparisons_reused += 1
    return rows
  }

  rows = evaluate(@page, comparison)
  @accepted[comparison] = rows
  rows
}

fn evaluate(page: Page, comparison: Comparison) -> BitSet {
  claim are_rows_accepted(result, page, comparison)

  cells = page.columns[comparison.column]
  verdicts = cells.values.map(value => comparison.accepts(value))
  var rows = BitSet.new()
  for row in 0..page.row_count {
    invariant every seen: Int {
      rows.has(seen) == (seen < row and is_accepted(page, seen, comparison))
    }

    if verdicts[cells.codes[row]] { rows.add(row) }
  }

  rows
}
