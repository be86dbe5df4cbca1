// Works out which pages a query needs, by sending narrow searches to an index.
//
// An index only rules pages out. The scan still tests the whole condition on those that are left,
// and shares them with other queries like any others.
part planner_rules

import bitset { BitSet }
import ./catalog { Catalog }
import ./files { Blocks, Database, Extent }
import ./legacy_layout
import ./index { Directory, Index, Ranges, Run, pages_listed }
import ./query { Comparison, Condition, is_accepted, meets }
import ./revisions { Revision }
import ./schema { Value }

pub data Plan {
  pages: BitSet,
  revision: Revision,
  skipped: Int,      // how many pages the indexes ruled out
  index_reads: Int,  // of leaves, and of directories that no earlier plan read
}

// Plans queries, and keeps the directories that it reads for the next one.
pub type Planner {
  database: read Database,
  catalog: read Catalog,
  directories: Map<Extent, (Directory, Ranges)> = Map(),  // each run's leaves, and their ranges
  leaf_reads: Int = 0,                                    // for the query that's being planned
}

pub fn Planner.new(database: read Database, catalog: read Catalog) -> Planner {
  Planner { database, catalog }
}

pub fn Planner.plan(edit self, condition: Condition) -> Plan {
  // The plan has every page on which a row meets the condition, and no page that the table hasn't.
  claim if succeeds {
    every page in 0..@catalog.pages().count() {
      every row: List<Value> {
        if meets(row, condition) and is_indexed(old @catalog.indexes, row, page) {
          result.pages.has(page)
        }
      }
    }
  }

  claim if succeeds {
    every page: Int {
      if result.pages.has(page) { page < @catalog.pages().count() }
    }
  }

  // Those are pages of the revision whose indexes it searched.
  claim if succeeds { identical(result.revision, old @catalog.revision) }

  page_count = @catalog.pages().count()
  @leaf_reads = 0
  directories_before = @directories.size
  pages = @narrow(BitSet.new().complement(page_count), condition)
  index_reads = @leaf_reads + @directories.size - directories_before
  Plan { pages, revision: @catalog.revision, skipped: page_count - pages.count(), index_reads }
}

// A search is narrow if it reads at most one leaf for every four pages that it could rule out.
fn is_narrow(leaves: Int, pages: Int) -> Bool { leaves <= pages / 4 }

// Returns `pages`, less some that have no row that meets the condition.
fn Planner.narrow(edit self, take pages: BitSet, condition: Condition) -> BitSet {
  claim identical(@catalog, old @catalog)
  claim if succeeds { (old pages).has_all(result) }
  claim if succeeds {
    keeps_matches(old pages, result, old @catalog.indexes, condition)
  }

  match condition {
    :compare(comparison) => @narrow_by_indexes(pages, [comparison])
    :negated(_) => pages
    :all(parts) => {
      // These go together, since the two ends of a narrow range are each wide by themselves.
      var left = @narrow_by_indexes(pages, parts.filter_map(comparison_in))
      for part in parts {
        invariant keeps_matches(old pages, left, old @catalog.indexes, condition)

        if part is not :compare(_) { left = @narrow(left, part) }
      }

      left
    }
    :any(parts) => {
      var needed = BitSet.new()
      for at, part in parts {
        invariant every i in 0..at { keeps_matches(pages, needed, old @catalog.indexes, parts[i]) }

        if needed.has_all(pages) { break }
        needed.add_all(@narrow(copy pages, part))
      }

      needed
    }
  }
}

fn comparison_in(condition: Condition) -> Comparison? {
  if condition is :compare(comparison) { comparison } else { none }
}

// A search of one index, for the values that all of the comparisons accept.
data Search {
  comparisons: List<Comparison>,
  legacy_leaves: List<Extent>,  // those in the legacy layout
  leaves: List<Leaves>,
}

// The leaves of a run from `start` up to `end`.
data Leaves { directory: Extent, start: Int, end: Int }

fn Search.leaf_count(self) -> Int {
  @legacy_leaves.size + @leaves.sum(leaves => leaves.end - leaves.start)
}

fn Planner.search_of(edit self, index: Index, required: [Comparison]) -> Search? {
  claim if succeeds and result is some(search) { search.is_of(index, required) }

  comparisons = required.filter(comparison => comparison.column == index.column)
  if comparisons.is_empty() { return none }

  legacy_leaves = index.legacy_leaves.filter_map(leaf => {
    if may_all_accept(comparisons, leaf.low, leaf.high) { some(leaf.extent) } else { none }
  })

  leaves = index.runs.filter_map(run => @leaves_of(run, comparisons))
  Search { comparisons, legacy_leaves, leaves }
}

fn Planner.leaves_of(edit self, run: Run, comparisons: [Comparison]) -> Leaves? {
  claim if succeeds {
    every leaf in 0..run.leaf_count {
      every value: Value {
        if all_accept(comparisons, value) and is_in_range(run, leaf, value) {
          result is some(leaves) and leaves.has(run.directory, leaf)
        }
      }
    }
  }

  if not may_all_accept(comparisons, run.low, run.high) { return none }
  if may_all_accept(comparisons, run.low, run.low)
      and may_all_accept(comparisons, run.high, run.high) {
    return Leaves { directory: run.directory, start: 0, end: run.leaf_count }
  }

  @read_directory(run.directory)
  leaves_among(run, @directories[run.directory].1, comparisons)
}

// A run's leaves are in order, so those that may have a match are neighbors.
fn leaves_among(run: Run, ranges: Ranges, comparisons: [Comparison]) -> Leaves? {
  claim every leaf in 0..run.leaf_count {
    every value: Value {
      if all_accept(comparisons, value)
          and is_between(value, run.low, run.high)
          and allows(ranges, leaf, value) {
        result is some(leaves) and leaves.has(run.directory, leaf)
      }
    }
  }

  Ranges { lows, highs } = ranges
  start = first_of(run.leaf_count, at => may_all_accept(comparisons, run.low, highs.value(at)))
  end = first_of(run.leaf_count, at => not may_all_accept(comparisons, lows.value(at), run.high))
  if start < end { Leaves { directory: run.directory, start, end } } else { none }
}

// Returns the first number below `count` that passes, or else `count`. All that follow it must
// pass.
fn first_of(count: Size, passes: fn(Int) -> Bool) -> Int {
  var low = 0, high: Int = count
  while low < high {
    middle = (low + high) / 2
    if passes(middle) { high = middle } else { low = middle + 1 }
  }

  low
}

fn Planner.read_directory(edit self, extent: Extent) {
  if @directories.has(extent) { return }

  directory = @database.read_block<Directory>(extent)
  ranges = directory.unpacked_ranges()
  @directories[extent] = (directory, ranges)
}

fn may_all_accept(comparisons: [Comparison], low: Value, high: Value) -> Bool {
  comparisons.all(comparison => may_accept_between(comparison, low, high))
}

fn may_accept_between(comparison: Comparison, low: Value, high: Value) -> Bool {
  // No leaf is skipped that has a value which the comparison accepts.
  claim every value: Value {
    if not value.is_before(low) and not high.is_before(value) and comparison.accepts(value) {
      result
    }
  }

  match comparison.operator {
    :equal => not comparison.value.is_before(low) and not high.is_before(comparison.value)
    :at_most | :below => comparison.accepts(low)
    :at_least | :above => comparison.accepts(high)
    :unequal | :contains => true
  }
}

fn Planner.narrow_by_indexes(edit self, take pages: BitSet, required: [Comparison]) -> BitSet {
  claim identical(@catalog, old @catalog)
  claim if succeeds { (old pages).has_all(result) }
  claim if succeeds {
    keeps_accepted(old pages, result, old @catalog.indexes, required)
  }

  var searches = List<Search>()
  for index in @catalog.indexes {
    invariant every search in searches {
      any searched in old @catalog.indexes { search.is_of(searched, required) }
    }

    if @search_of(index, required) is some(search) { searches.push(search) }
  }

  // The cheapest search goes first, and may leave too few pages for the others to be worthwhile.
  searches.sort_by(search => search.leaf_count())
  for search in searches {
    invariant keeps_accepted(old pages, pages, old @catalog.indexes, required)

    reads = search.leaf_count()
    if is_narrow(reads, pages.count())
        and is_narrow(@leaf_reads + reads, @catalog.pages().count()) {
      pages.retain_all(@pages_found(search))
    }
  }

  pages
}

fn Planner.pages_found(edit self, search: Search) -> BitSet {
  claim if succeeds {
    search.has_found(result, search.legacy_leaves, search.leaves)
  }

  claim if succeeds {
    every index: Index {
      every value: Value {
        every page: Int {
          if all_accept(search.comparisons, value)
              and search.covers(index, value)
              and is_listed(index, value, page) {
            result.has(page)
          }
        }
      }
    }
  }

  @leaf_reads += search.leaf_count()

  var found = BitSet.new()
  for at, extent in search.legacy_leaves {
    invariant search.has_found(found, search.legacy_leaves[..at], [])

    found.add_all(@pages_in_legacy_leaf(extent, search.comparisons))
  }

  for leaves in search.leaves { found.add_all(@pages_in(leaves, search.comparisons)) }

  found
}

fn Planner.pages_in_legacy_leaf(self, extent: Extent, comparisons: [Comparison]) -> BitSet {
  var found = BitSet.new()
  for entry in @database.read_block<legacy_layout.Leaf>(extent).entries {
    if comparisons.all(comparison => comparison.accepts(entry.value)) {
      for page in entry.pages { found.add(page) }
    }
  }

  found
}

fn Planner.pages_in(edit self, leaves: Leaves, comparisons: [Comparison]) -> BitSet {
  @read_directory(leaves.directory)
  directory = @directories[leaves.directory].0
  var blocks = Blocks {}
  extents = List.filled_by(leaves.end - leaves.start, at => directory.leaf(leaves.start + at))
  for near in extents.chunks_by(extent => extent.file) {
    blocks.read(@database.open(near[0]), near)
  }

  pages_listed(blocks, comparisons)
}
