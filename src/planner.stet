// Works out which pages a query needs, by sending narrow searches to an index.
//
// An index only rules pages out. The scan still tests the whole condition on those that are left,
// and shares them with other queries like any others.
import bitset { BitSet }
import ./catalog { Catalog }
import ./files { Database }
import ./index { Index, Leaf, LeafRange }
import ./query { Comparison, Condition }
import ./schema { Value }

pub data Plan {
  pages: BitSet,
  skipped: Int,  // how many pages the indexes ruled out
  index_reads: Int,
}

pub fn plan(database: Database, catalog: Catalog, condition: Condition) -> Plan {
  var planner = Planner { database, catalog }
  pages = planner.narrow(BitSet.new().complement(catalog.pages.size), condition)
  Plan { pages, skipped: catalog.pages.size - pages.count(), index_reads: planner.index_reads }
}

// A search is narrow if it reads at most one leaf for every four pages that it could rule out.
fn is_narrow(leaves: Int, pages: Int) -> Bool { leaves <= pages / 4 }

type Planner { database: read Database, catalog: read Catalog, index_reads: Int = 0 }

// Returns `pages`, less some that have no row that meets the condition.
fn Planner.narrow(edit self, take pages: BitSet, condition: Condition) -> BitSet {
  match condition {
    :compare(comparison) => @narrow_by_indexes(pages, [comparison])
    :negated(_) => pages
    :all(parts) => {
      // These go together, since the two ends of a narrow range are each wide by themselves.
      var left = @narrow_by_indexes(pages, parts.filter_map(comparison_in))
      for part in parts {
        if part is not :compare(_) { left = @narrow(left, part) }
      }

      left
    }
    :any(parts) => {
      var needed = BitSet.new()
      for part in parts {
        if needed.has_all(pages) { break }
        needed.add_all(@narrow(copy pages, part))
      }

      needed
    }
  }
}

fn comparison_in(condition: Condition) -> Comparison? {
  if condition is :compare(comparison) { comparison } else { none }
}

// A search of one index, for the values that all of the comparisons accept.
data Search { comparisons: List<Comparison>, leaves: List<LeafRange> }

fn search_of(index: Index, required: [Comparison]) -> Search? {
  comparisons = required.filter(comparison => comparison.column == index.column)
  if comparisons.is_empty() { return none }
  leaves = index.leaves.filter(leaf => {
    comparisons.all(comparison => may_accept_between(comparison, leaf.low, leaf.high))
  })

  Search { comparisons, leaves }
}

fn may_accept_between(comparison: Comparison, low: Value, high: Value) -> Bool {
  // No leaf is skipped that has a value which the comparison accepts.
  claim every value: Value {
    if not value.is_before(low) and not high.is_before(value) and comparison.accepts(value) {
      result
    }
  }

  match comparison.operator {
    :equal => not comparison.value.is_before(low) and not high.is_before(comparison.value)
    :at_most | :below => comparison.accepts(low)
    :at_least | :above => comparison.accepts(high)
    :unequal | :contains => true
  }
}

fn Planner.narrow_by_indexes(edit self, take pages: BitSet, required: [Comparison]) -> BitSet {
  // The cheapest search goes first, and may leave too few pages for the others to be worthwhile.
  var searches = @catalog.indexes.filter_map(index => search_of(index, required))
  searches.sort_by(search => search.leaves.size)
  for search in searches {
    reads = search.leaves.size
    if is_narrow(reads, pages.count()) and is_narrow(@index_reads + reads, @catalog.pages.size) {
      pages.retain_all(@pages_found(search))
    }
  }

  pages
}

fn Planner.pages_found(edit self, search: Search) -> BitSet {
  var found = BitSet.new()
  for range in search.leaves {
    leaf = @database.read_block<Leaf>(range.extent)
    @index_reads += 1
    for entry in leaf.entries {
      if search.comparisons.all(comparison => comparison.accepts(entry.value)) {
        for page in entry.pages { found.add(page) }
      }
    }
  }

  found
}
