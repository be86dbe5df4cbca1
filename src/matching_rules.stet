// The terms in which matching's rules are claimed.
part of matching

pub spec fn has_no_repeats<T: Exact>(items: [T]) -> Bool {
  every j in 0..items.size {
    every i in 0..j { not identical(items[i], items[j]) }
  }
}

// Whether `rows` has just those of the cells that the comparison accepts, one value at a time.
pub spec fn are_accepted_rows(rows: BitSet, cells: Cells, comparison: Comparison) -> Bool {
  every row in 0..cells.keys.size {
    every value: Value {
      if cells.holds(row, value) { rows.has(row) == comparison.accepts(value) }
    }
  }
}

pub spec fn is_evaluated(rows: BitSet, sheet: Sheet, comparison: Comparison) -> Bool {
  sheet.is_unpacked(comparison.column)
    and are_accepted_rows(rows, sheet.columns[comparison.column], comparison)
}

spec fn sets_made() -> Int {
  compare.calls.sum(call => call.result?.size else 0)
    + search.calls.sum(call => call.result?.size else 0)
}

// Whether a row passes a test, if it's tested by itself.
pub spec fn passes(test: Test, accepted: [BitSet], row_count: Int, row: Int) -> Bool {
  0 <= row < row_count and match test {
    :compare(position) => accepted.get(position) is some(rows) and rows.has(row)
    :negated(inner) => not passes(inner, accepted, row_count, row)
    :all(parts) => every part in parts { passes(part, accepted, row_count, row) }
    :any(parts) => any part in parts { passes(part, accepted, row_count, row) }
  }
}

// Whether the test is the condition, with each comparison replaced by its position in the list.
pub spec fn stands_for(test: Test, list: [Comparison], condition: Condition) -> Bool {
  match test {
    :compare(position) => condition is :compare(comparison) and list.get(position) == comparison
    :negated(inner) => condition is :negated(other) and stands_for(inner, list, other)
    :all(parts) => condition is :all(others)
      and others.size == parts.size
      and every at in 0..parts.size { stands_for(parts[at], list, others[at]) }
    :any(parts) => condition is :any(others)
      and others.size == parts.size
      and every at in 0..parts.size { stands_for(parts[at], list, others[at]) }
  }
}

pub spec fn makes_comparison(test: Test, position: Size) -> Bool {
  match test {
    :compare(own) => own == position
    :negated(inner) => makes_comparison(inner, position)
    :all(parts) | :any(parts) => any part in parts { makes_comparison(part, position) }
  }
}

// The comparisons that other queries add never change what a test stands for.
pub proof fn test_outlasts_additions(
  test: Test,
  list: [Comparison],
  longer: [Comparison],
  condition: Condition,
) {
  require stands_for(test, list, condition), list.is_prefix_of(longer)
  claim stands_for(test, longer, condition)

  if test is :negated(inner) and condition is :negated(other) {
    test_outlasts_additions(inner, list, longer, other)
  }

  if test is :all(parts) | :any(parts) and condition is :all(others) | :any(others) {
    prove every at in 0..parts.size { stands_for(parts[at], longer, others[at]) } by {
      test_outlasts_additions(parts[at], list, longer, others[at])
    }
  }
}

// A row passes a test just if its values meet the condition, as long as each of that test's own
// comparisons is right about the row.
pub proof fn test_keeps_meaning(
  test: Test,
  list: [Comparison],
  condition: Condition,
  accepted: [BitSet],
  row_count: Int,
  row: Int,
  values: [Value],
) {
  require stands_for(test, list, condition), 0 <= row < row_count, accepted.size == list.size
  require every at: Size {
    if at < list.size and makes_comparison(test, at) {
      accepted[at].has(row) == is_accepted(values, list[at])
    }
  }

  claim passes(test, accepted, row_count, row) == meets(values, condition)

  if test is :negated(inner) and condition is :negated(other) {
    test_keeps_meaning(inner, list, other, accepted, row_count, row, values)
  }

  if test is :all(parts) | :any(parts) and condition is :all(others) | :any(others) {
    prove every at in 0..parts.size {
      passes(parts[at], accepted, row_count, row) == meets(values, others[at])
    } by {
      test_keeps_meaning(parts[at], list, others[at], accepted, row_count, row, values)
    }
  }
}

// A match can't begin in the bytes that are dropped, since it would end within the prefix.
proof fn start_of_prefix_is_idle(prefix: [u8], dropped: Int, rest: [u8], part: [u8]) {
  require 0 <= dropped <= prefix.size
  require dropped == 0 or not prefix.contains(part) and dropped + part.size - 1 <= prefix.size
  claim (prefix + rest).contains(part) == (prefix[dropped..] + rest).contains(part)

  if (prefix + rest).find_bytes(part) is some(start) {
    prove if start < dropped {
      appears_at(prefix, part, start)
    } else {
      appears_at(prefix[dropped..] + rest, part, start - dropped)
    }
  }

  if (prefix[dropped..] + rest).find_bytes(part) is some(start) {
    prove appears_at(prefix + rest, part, start + dropped)
  }
}
