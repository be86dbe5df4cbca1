// The terms in which the planner's rules are claimed.
//
// A proof can't see the disk, so the rules are about each row that's `is_indexed`: whatever was
// read of the indexes agrees with their listing it. That a load builds such indexes is only tested.
part of planner

// Whether `kept` still has each of the pages on which a row meets the condition.
spec fn keeps_matches(pages: BitSet, kept: BitSet, indexes: [Index], condition: Condition) -> Bool {
  every page: Int {
    every row: List<Value> {
      if pages.has(page) and meets(row, condition) and is_indexed(indexes, row, page) {
        kept.has(page)
      }
    }
  }
}

spec fn keeps_accepted(
  pages: BitSet,
  kept: BitSet,
  indexes: [Index],
  required: [Comparison],
) -> Bool {
  every page: Int {
    every row: List<Value> {
      if pages.has(page)
          and (every comparison in required { is_accepted(row, comparison) })
          and is_indexed(indexes, row, page) {
        kept.has(page)
      }
    }
  }
}

spec fn is_indexed(indexes: [Index], row: [Value], page: Int) -> Bool {
  every index in indexes {
    row.get(index.column) is some(value) and is_listed(index, value, page)
  }
}

spec fn is_listed(index: Index, value: Value, page: Int) -> Bool {
  (any run in index.runs {
    any leaf in 0..run.leaf_count {
      is_in_range(run, leaf, value) and is_in_leaf(run.directory, leaf, value, page)
    }
  })
    or any leaf in index.legacy_leaves {
      is_between(value, leaf.low, leaf.high) and is_in_legacy_leaf(leaf.extent, value, page)
    }
}

// Whether the run's range, and its directory if that was searched, allow the value in this leaf.
spec fn is_in_range(run: Run, leaf: Int, value: Value) -> Bool {
  is_between(value, run.low, run.high) and every leaves_among(searched, ranges) returned _ {
    searched != run or allows(ranges, leaf, value)
  }
}

// Whether no leaf up to this one begins after the value, and none from it on ends before the value.
spec fn allows(ranges: Ranges, leaf: Int, value: Value) -> Bool {
  every at: Int {
    every end: Value {
      not (at <= leaf and ranges.lows.holds(at, end) and value.is_before(end))
        and not (at >= leaf and ranges.highs.holds(at, end) and end.is_before(value))
    }
  }
}

// Whether each look in the leaf for that value found the page.
spec fn is_in_leaf(directory: Extent, leaf: Int, value: Value, page: Int) -> Bool {
  every Planner.pages_in(_, leaves, comparisons) returned found {
    if leaves.has(directory, leaf) and all_accept(comparisons, value) { found.has(page) }
  }
}

spec fn is_in_legacy_leaf(leaf: Extent, value: Value, page: Int) -> Bool {
  every Planner.pages_in_legacy_leaf(_, extent, comparisons) returned found {
    if extent == leaf and all_accept(comparisons, value) { found.has(page) }
  }
}

spec fn Leaves.has(self, directory: Extent, leaf: Int) -> Bool {
  @directory == directory and @start <= leaf < @end
}

// Whether the search has every leaf of the index in which the value may be.
spec fn Search.covers(self, index: Index, value: Value) -> Bool {
  (every run in index.runs {
    every leaf in 0..run.leaf_count {
      if is_in_range(run, leaf, value) {
        any leaves in @leaves { leaves.has(run.directory, leaf) }
      }
    }
  })
    and every leaf in index.legacy_leaves {
      if is_between(value, leaf.low, leaf.high) { @legacy_leaves.has(leaf.extent) }
    }
}

spec fn Search.is_of(self, index: Index, required: [Comparison]) -> Bool {
  (every comparison in @comparisons {
    comparison.column == index.column and required.has(comparison)
  })
    and every value: Value {
      if all_accept(@comparisons, value) { @covers(index, value) }
    }
}

// Whether `found` has each page that the search's leaves list for a value that it accepts.
spec fn Search.has_found(self, found: BitSet, legacy_leaves: [Extent], leaves: [Leaves]) -> Bool {
  every page: Int {
    every value: Value {
      if all_accept(@comparisons, value)
          and ((any leaf in legacy_leaves { is_in_legacy_leaf(leaf, value, page) })
            or any stretch in leaves {
              any leaf in stretch.start..stretch.end {
                is_in_leaf(stretch.directory, leaf, value, page)
              }
            }) {
        found.has(page)
      }
    }
  }
}

spec fn all_accept(comparisons: [Comparison], value: Value) -> Bool {
  every comparison in comparisons { comparison.accepts(value) }
}

spec fn is_between(value: Value, low: Value, high: Value) -> Bool {
  not value.is_before(low) and not high.is_before(value)
}
