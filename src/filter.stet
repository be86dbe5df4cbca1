// Finds the rows of a page that meet a condition, for all the queries that share the page.
import bitset { BitSet }
import ./page { Page }
import ./query { Comparison, Condition }

// A page that has been read. It remembers which rows each comparison accepted, so a comparison that
// several queries make is evaluated once, wherever it stands in their conditions.
pub type SharedPage {
  pub readonly page: Page,
  pub readonly comparisons_reused: Int = 0,
  accepted: Map<Comparison, BitSet> = Map(),
}

pub fn SharedPage.new(take page: Page) -> SharedPage { SharedPage { page } }

pub fn SharedPage.comparisons_evaluated(self) -> Int { @accepted.size }

pub fn SharedPage.matching(edit self, condition: Condition) -> BitSet {
  match condition {
    :compare(comparison) => @accepted_by(comparison)
    :negated(inner) => @matching(inner).complement(@page.row_count)
    :all(parts) => {
      var rows = BitSet.new().complement(@page.row_count)
      for part in parts { rows.retain_all(@matching(part)) }
      rows
    }
    :any(parts) => {
      var rows = BitSet.new()
      for part in parts { rows.add_all(@matching(part)) }
      rows
    }
  }
}

fn SharedPage.accepted_by(edit self, comparison: Comparison) -> BitSet {
  if @accepted.get(comparison) is some(rows) {
    @comparisons_reused += 1
    return rows
  }

  rows = evaluate(@page, comparison)
  @accepted[comparison] = rows
  rows
}

fn evaluate(page: Page, comparison: Comparison) -> BitSet {
  cells = page.columns[comparison.column]
  is_accepted = cells.values.map(value => comparison.accepts(value))
  var rows = BitSet.new()
  for row in 0..page.row_count {
    if is_accepted[cells.codes[row]] { rows.add(row) }
  }

  rows
}
