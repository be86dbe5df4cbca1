// Finds the rows of a sheet that meet a condition, for all the queries that share the sheet.
//
// Each distinct comparison is evaluated once, and a query's condition then only combines those sets
// of rows.
part matching_rules

import bitset { BitSet }
import masks
import ./cells { Cells, Ranked, compare_text, short_text, spell_out, text_at }
import ./query { Comparison, Condition, Operator, is_accepted, meets }
import ./schema { Value }
import ./searching
import ./sheet { Sheet }

// A condition whose comparisons are given by their positions in a list that queries share.
pub type Test = compare(Size) | all(List<Test>) | any(List<Test>) | negated(Test)

pub type Comparisons {
  pub readonly list: List<Comparison> = [],
  positions: Map<Comparison, Size> = Map(),
}
  // A comparison that queries have in common is in the list once.
  claim has_no_repeats(@list)
  claim every at, comparison in @list { @positions.get(comparison) == at }
  claim every comparison, at in @positions { @list.get(at) == comparison }

pub fn Comparisons.new() -> Comparisons { Comparisons {} }

// Adds the condition's comparisons to the list, apart from those that it has.
pub fn Comparisons.test_of(edit self, condition: Condition) -> Test {
  claim stands_for(result, @list, condition) and (old @list).is_prefix_of(@list)

  match condition {
    :compare(comparison) => {
      position = @positions.get_or_insert(comparison, @list.size)
      if position == @list.size { @list.push(comparison) }
      :compare(position)
    }
    :negated(inner) => :negated(@test_of(inner))
    :all(parts) => :all(@tests_of(parts))
    :any(parts) => :any(@tests_of(parts))
  }
}

fn Comparisons.tests_of(edit self, conditions: [Condition]) -> List<Test> {
  claim result.size == conditions.size and (old @list).is_prefix_of(@list)
  claim every at, test in result { stands_for(test, @list, conditions[at]) }

  var tests = List<Test>()
  for at, condition in conditions {
    spec before = @list
    tests.push(@test_of(condition))
    prove every i in 0..at { stands_for(tests[i], @list, conditions[i]) } by {
      test_outlasts_additions(tests[i], before, @list, conditions[i])
    }
  }

  tests
}

// Returns the position of each comparison that the test makes, as often as it makes it.
pub fn Test.comparisons(self) -> List<Size> {
  claim every position: Size { result.has(position) == makes_comparison(self, position) }

  match self {
    :compare(position) => [position]
    :negated(inner) => inner.comparisons()
    :all(parts) | :any(parts) => parts.flat_map(part => part.comparisons())
  }
}

// `accepted` has the rows that each comparison accepts.
pub fn Test.matching(self, accepted: [BitSet], row_count: Size) -> BitSet {
  // A query gets exactly the rows that pass its test, whichever other queries have the sheet.
  claim every row: Int { result.has(row) == passes(self, accepted, row_count, row) }

  match self {
    :compare(position) => {
      var rows = BitSet.new().complement(row_count)
      rows.retain_all(accepted[position])
      rows
    }
    :negated(inner) => inner.matching(accepted, row_count).complement(row_count)
    :all(parts) => {
      var rows = BitSet.new().complement(row_count)
      for at, part in parts {
        invariant every row: Int {
          rows.has(row)
            == (0 <= row < row_count
              and every i in 0..at { passes(parts[i], accepted, row_count, row) })
        }

        if part is :compare(position) {
          rows.retain_all(accepted[position])
        } else {
          rows.retain_all(part.matching(accepted, row_count))
        }
      }

      rows
    }
    :any(parts) => {
      var rows = BitSet.new()
      for at, part in parts {
        invariant every row: Int {
          rows.has(row) == any i in 0..at { passes(parts[i], accepted, row_count, row) }
        }

        rows.add_all(part.matching(accepted, row_count))
      }

      rows
    }
  }
}

// Returns the rows that each comparison accepts. Those that aren't in `needed` are left empty.
pub fn evaluate(edit sheet: Sheet, comparisons: [Comparison], needed: [Size]) -> List<BitSet> {
  claim result.size == comparisons.size and sheet.extends(old sheet)
  claim every at in needed {
    at < comparisons.size and is_evaluated(result[at], sheet, comparisons[at])
  }

  // It makes one set of rows for each of those, and no more.
  claim sets_made() == needed.size

  var accepted = List.filled(comparisons.size, BitSet.new())
  alike = needed.group_by(at => pass_of(comparisons[at]))
  prove every at in needed { at < comparisons.size }
  prove alike.entry_list().sum(group => group.value.size) == needed.size by {
    sum_by_groups(
      needed,
      at => if at < comparisons.size { pass_of(comparisons[at]) } else { (0, false) },
      alike,
      _ => 1,
    )
    prove needed.sum(_ => 1) == needed.size
    prove every group in alike.entry_list() { group.value.sum(_ => 1) == group.value.size }
  }

  for (column, is_search), positions in alike {
    invariant sheet.extends(old sheet)
    invariant sets_made() + _rest.entry_list().sum(group => group.value.size) == needed.size
    invariant every kind, done in alike {
      _rest.has(kind) or every at in done {
        at < comparisons.size and is_evaluated(accepted[at], sheet, comparisons[at])
      }
    }

    sheet.unpack(column)
    chosen = positions.map(at => comparisons[at])
    rows = if is_search {
      search(sheet.columns[column], chosen)
    } else {
      compare(edit sheet, column, chosen)
    }

    prove every i, at in positions { is_evaluated(rows[i], sheet, comparisons[at]) }
    spec earlier = accepted
    for at, found in take rows {
      invariant every i in 0..at {
        is_evaluated(accepted[positions[i]], sheet, comparisons[positions[i]])
      }

      invariant every i in 0..accepted.size {
        if is_evaluated(earlier[i], sheet, comparisons[i]) {
          is_evaluated(accepted[i], sheet, comparisons[i])
        }
      }

      accepted[positions[at]] = found
    }
  }

  accepted
}

// A column's searches are made together, and so are its other comparisons.
fn pass_of(comparison: Comparison) -> (Size, Bool) {
  (comparison.column, comparison.operator is :contains)
}

fn search(cells: Cells, comparisons: [Comparison]) -> List<BitSet> {
  proved require every comparison in comparisons { comparison.operator is :contains }
  claim result.size == comparisons.size
  claim every at, rows in result { are_accepted_rows(rows, cells, comparisons[at]) }

  parts = comparisons.map(comparison => {
    :text(part) = comparison.value else panic("only text is searched for")
    part
  })

  match cells.spelling {
    :short(prefix) => search_short(prefix, cells.keys, parts)
    :listed(texts) => searching.containing(texts, parts).map(found => rows_with(cells.keys, found))
    :numbers if cells.keys.is_empty() => parts.map(_ => BitSet.new())
    :numbers => panic("only a text column is searched")
  }
}

fn search_short(prefix: [u8], keys: [Int], parts: [Text]) -> List<BitSet> {
  claim result.size == parts.size
  claim every at, part in parts {
    every row, key in keys {
      result[at].has(row) == (prefix + short_text(key)).contains(part.bytes)
    }
  }

  // Unless a part is within the prefix, it can only overlap the end of it.
  longest = parts.map(part => part.size).max() else 0
  needed = if parts.any(part => prefix.contains(part)) { prefix.size } else { longest - 1 }
  kept = prefix.last_items(needed)
  prove every part in parts {
    every key in keys {
      (prefix + short_text(key)).contains(part.bytes)
        == (kept + short_text(key)).contains(part.bytes)
    }
  } by {
    start_of_prefix_is_idle(prefix, prefix.size - kept.size, short_text(key), part.bytes)
  }

  searching.containing(spell_out(kept, keys), parts)
}

fn rows_with(keys: [Int], wanted: BitSet) -> BitSet {
  if wanted.is_empty() { BitSet.new() } else { rows_where(keys, key => wanted.has(key)) }
}

// It takes this many comparisons of numbers to repay ranking their column.
const worth_ranking = 4

fn compare(edit sheet: Sheet, column: Size, comparisons: [Comparison]) -> List<BitSet> {
  proved require sheet.is_unpacked(column)
  claim sheet.extends(old sheet) and result.size == comparisons.size
  claim every at, rows in result {
    are_accepted_rows(rows, sheet.columns[column], comparisons[at])
  }

  claim compare_ranks.calls.size + compare_keys.calls.size == comparisons.size

  is_listed = sheet.columns[column].spelling is :listed(_)
  if (is_listed or comparisons.size >= worth_ranking) and sheet.columns[column].has_few_values() {
    sheet.rank(column, has_repeats: true)
    ranked = sheet.ranked(column)
    return comparisons.map(comparison => compare_ranks(ranked, comparison))
  }

  comparisons.map(comparison => compare_keys(sheet.columns[column], comparison))
}

fn compare_ranks(ranked: Ranked, comparison: Comparison) -> BitSet {
  claim every cells: Cells {
    if ranked.is_of(cells) { are_accepted_rows(result, cells, comparison) }
  }

  (first, after) = ranked.distinct.place_of(comparison.value)
  stretch = stretch_of(comparison.operator, first, after, 0, ranked.distinct.keys.size - 1)
  stretch.rows(ranked.ranks.size, (low, high) => ranks_between(ranked.ranks, u32(low), u32(high)))
}

fn compare_keys(cells: Cells, comparison: Comparison) -> BitSet {
  claim are_accepted_rows(result, cells, comparison)

  if cells.keys.is_empty() { return BitSet.new() }  // An empty column has no kind.

  if cells.spelling is :listed(texts) {
    orders = List.filled_by(texts.count(), key => compare_text(texts.get(key), comparison.value))
    stretch = stretch_of(comparison.operator, 0, 1, -1, 1)
    stretch.rows(
      cells.keys.size,
      (low, high) => rows_where(cells.keys, key => low <= orders[key] <= high),
    )
  } else {
    (first, after) = cells.spelling.keys_of(comparison.value)
    stretch = stretch_of(comparison.operator, first, after, Int.min_value(), Int.max_value())
    stretch.rows(cells.keys.size, (low, high) => keys_between(cells.keys, low, high))
  }
}

// The keys that a comparison accepts: those from `low` to `high`, or else all of the others.
data Stretch { low: i128, high: i128, is_outside: Bool = false }

// The keys from `first` up to `after` equal the comparison's value.
fn stretch_of(operator: Operator, first: i128, after: i128, least: Int, greatest: Int) -> Stretch {
  match operator {
    :equal => Stretch { low: first, high: after - 1 }
    :unequal => Stretch { low: first, high: after - 1, is_outside: true }
    :at_most => Stretch { low: least, high: after - 1 }
    :below => Stretch { low: least, high: first - 1 }
    :at_least => Stretch { low: first, high: greatest }
    :above => Stretch { low: after, high: greatest }
    :contains => panic("that doesn't depend on order")
  }
}

fn Stretch.rows(self, row_count: Size, between: fn(Int, Int) -> BitSet) -> BitSet {
  inside = if @low <= @high { between(Int(@low), Int(@high)) } else { BitSet.new() }
  if @is_outside { inside.complement(row_count) } else { inside }
}

// A number below `low` wraps around to more than any span, so one comparison tests both ends.
simd fn ranks_between(ranks: [u32], low: u32, high: u32) -> BitSet {
  claim every row: Int {
    result.has(row) == (ranks.get(row) is some(rank) and low <= rank <= high)
  }

  span = high - low
  rows_where(ranks, rank => rank -% low <= span)
}

simd fn keys_between(keys: [Int], low: Int, high: Int) -> BitSet {
  claim if low <= high {
    every row: Int {
      result.has(row) == (keys.get(row) is some(key) and low <= key <= high)
    }
  }

  span = u64.wrap(high -% low)
  rows_where(keys, key => u64.wrap(key -% low) <= span)
}

inline fn rows_where<T: Plain>(keys: [T], is_wanted: fn(T) -> Bool) -> BitSet {
  claim every row: Int {
    result.has(row) == (0 <= row < keys.size and is_wanted(keys[row]))
  }

  var words = List.filled(keys.size.ceil_div(64), u64(0))
  whole = keys.size / 64
  for at in 0..whole {
    part = keys[64 * at..64 * at + 64]
    words[at] = masks.bitmask_x64(k => is_wanted(part[k]))
  }

  for row in 64 * whole..keys.size { words[whole] |= u64(Int(is_wanted(keys[row]))) << (row % 64) }

  BitSet.of_words(words)
}

// Returns the set's rows, in order.
pub simd fn rows_in(matches: BitSet) -> List<Int> {
  (words, count) = (matches.key(), matches.count())
  var rows = List.filled(count + 12, 0)
  if count < words.size / 4 {
    put_rows<1>(words, edit rows)
  } else if count < 2 * words.size {
    put_rows<3>(words, edit rows)
  } else {
    put_rows<12>(words, edit rows)
  }

  rows.truncate(count)
  rows
}

// How many rows a word has is hard to predict, so they're written `n` at a time, and those that
// weren't there are overwritten.
inline fn put_rows<n>(words: [u64], edit rows: [Int]) {
  var count = 0
  for at, word in words {
    var rest = word, next = count
    count += word.count_ones()
    loop {
      edit some_rows = rows[next..next + n]
      for k in 0..n {
        some_rows[k] = 64 * at + rest.trailing_zeros()
        rest &= rest -% 1
      }

      next += n
      if next >= count { break }
    }
  }
}
