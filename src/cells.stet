// Some rows of one column. Every cell is held as a number, its key, so that comparing, sorting and
// packing are the same work for any kind of column.
part cells_rules

import ./packing
import ./ranking { Ranking }
import ./schema { Value }

pub data Cells { keys: List<Int> = [], spelling: Spelling = :numbers }

// What the keys stand for.
pub type Spelling =
  | numbers
  // Each text is the prefix and then up to 8 bytes, which its key holds. Keys sort as the texts do.
  // They're padded with zeros, so no text that ends in a zero is held this way.
  | short(prefix: List<u8>)
  // Each key is a position in the list, which is in no order and may have repeats.
  | listed(Texts)

// Texts that are laid end to end.
pub data Texts { bytes: List<u8> = [], bounds: List<Int> = [0] }

pub fn Texts.count(self) -> Int { @bounds.size - 1 }

pub fn Texts.get(self, at: Int) -> [u8] { @bytes[@bounds[at]..@bounds[at + 1]] }

pub fn Texts.push(edit self, text: [u8]) {
  claim @bounds.size == old @bounds.size + 1 and @bounds.last() == @bytes.size
  claim if (old @bounds).last() == old @bytes.size { @holds(@count() - 1, text) }
  claim every at in 0..@count() - 1 {
    if (old self).holds(at, text_at(old self, at)) { @holds(at, text_at(old self, at)) }
  }

  @bytes.extend(text)
  @bounds.push(@bytes.size)
}

// Where a text is in some bytes.
pub data Span { start: Size, end: Size }

// A short text's key is its bytes from the highest down, moved into the range of an Int.
pub fn key_of(word: u64) -> Int { Int.wrap(word) ^ Int.min_value() }

pub fn word_of(key: Int) -> u64 { u64.wrap(key ^ Int.min_value()) }

pub fn size_of(word: u64) -> Int { 8 - word.trailing_zeros() / 8 }

// For each count, a mask of a word's first bytes.
const first_bytes: List<u64> = List.filled_by(9, count => {
  if count == 0 { 0 } else { u64.max_value() <<% (64 - 8 * count) }
})

// Returns the 8 bytes from `at` on, with zeros for any that are past the end.
pub inline fn word_at(source: [u8], at: Size) -> u64 {
  claim at <= source.size and is_word_of(result, source[at..])

  if at + 8 <= source.size { source.load_be64(at) } else { last_word(source[at..]) }
}

fn last_word(rest: [u8]) -> u64 { rest.load_le64_padded().swap_bytes() }

pub fn Cells.of(values: [Value]) -> Cells {
  var keys = List<Int>(), source = List<u8>(), spans = List<Span>()
  for value in values {
    match value {
      :number(number) => keys.push(number)
      :text(text) => {
        spans.push(Span { start: source.size, end: source.size + text.size })
        source.extend(text)
      }
    }
  }

  if spans.is_empty() { Cells { keys } } else { Cells.of_texts(source, spans) }
}

pub fn Cells.of_texts(source: [u8], spans: [Span]) -> Cells {
  require not spans.is_empty()

  as_short(source, spans) else as_listed(source, spans)
}

simd fn as_short(source: [u8], spans: [Span]) -> Cells? {
  var shortest = Int.max_value(), longest = 0
  for span in spans {
    shortest = min(shortest, span.end - span.start)
    longest = max(longest, span.end - span.start)
  }

  if longest - shortest > 8 { return none }
  skipped = if longest > 8 { common_prefix_size(source, spans, shortest) } else { 0 }
  prefix = source[spans[0].start..spans[0].start + skipped]
  if longest - skipped > 8 or prefix.has(0) { return none }

  var keys = List.filled(spans.size, 0), lost_zeros = 0
  for at, span in spans {
    size = span.end - span.start - skipped
    word = word_at(source, span.start + skipped) & first_bytes[size]
    lost_zeros |= size ^ size_of(word)
    keys[at] = key_of(word)
  }

  if lost_zeros != 0 { return none }
  Cells { keys, spelling: :short(copy prefix) }
}

inline fn common_prefix_size(source: [u8], spans: [Span], shortest: Int) -> Int {
  for offset in 0..shortest by 8 {
    first = word_at(source, spans[0].start + offset)
    var differing: u64 = 0
    for span in spans { differing |= word_at(source, span.start + offset) ^ first }
    if differing != 0 { return min(shortest, offset + differing.leading_zeros() / 8) }
  }

  shortest
}

fn as_listed(source: [u8], spans: [Span]) -> Cells {
  var known = Map<[u8], Int>(), texts = Texts {}, keys = List.filled(spans.size, 0)
  for at, span in spans {
    text = source[span.start..span.end]
    keys[at] = known.get_or_insert(text, texts.count())
    if keys[at] == texts.count() { texts.push(text) }
  }

  Cells { keys, spelling: :listed(texts) }
}

pub fn Cells.value(self, row: Int) -> Value {
  claim @holds(row, result)

  key = @keys[row]
  text = match @spelling {
    :numbers => return :number(key)
    :short(prefix) => concat([prefix, word_of(key).be_bytes()[..size_of(word_of(key))]])
    :listed(texts) => copy texts.get(key)
  }

  :text(text.into_text() else panic("only text is loaded"))
}

// For cells that are in order from `start` on, returns the first row that isn't before the value,
// and the first that's after it.
pub fn Cells.place_of(self, value: Value, start: Int = 0) -> (Int, Int) {
  require @spelling is not :listed(_) or value is :text(_)
  claim if start == 0 and are_in_order(self) {
    every row in 0..@keys.size {
      every cell: Value {
        if @holds(row, cell) {
          cell.is_before(value) == (row < result.0) and value.is_before(cell) == (row >= result.1)
        }
      }
    }
  }

  keys = @keys[start..]
  if @spelling is :listed(texts) {
    first = keys.partition_point(key => compare_text(texts.get(key), value) < 0)
    after = keys.partition_point(key => compare_text(texts.get(key), value) <= 0)
    return (start + first, start + after)
  }

  (first, after) = @spelling.keys_of(value)
  (
    start + keys.partition_point(key => key < first),
    start + keys.partition_point(key => key < after),
  )
}

// Whether a text is before a value (-1), is that value (0), or is after it (1).
pub fn compare_text(text: [u8], value: Value) -> Int {
  claim value is :text(other)
    and result == if text.less(other.bytes) { -1 } else if other.bytes.less(text) { 1 } else { 0 }

  :text(other) = value else panic("text is only compared with text")
  if text.less(other) { -1 } else { Int(text != other.bytes) }
}

// Returns the first key that isn't before the value, and the first that's after it. Either may be
// too large for an Int. A list of texts has no such order.
pub fn Spelling.keys_of(self, value: Value) -> (i128, i128) {
  claim every key: Int {
    every cell: Value {
      if @spells(key, cell) {
        cell.is_before(value) == (key < result.0) and value.is_before(cell) == (key >= result.1)
      }
    }
  }

  match (self, value) {
    (:numbers, :number(number)) => (i128(number), i128(number) + 1)
    (:short(prefix), :text(text)) => {
      rest = text.bytes.strip_prefix(prefix) else {
        end = if text.bytes.less(prefix) {
          i128(Int.min_value())
        } else {
          i128(Int.max_value()) + 1
        }

        prove every key: Int {
          text.bytes.less(prefix + short_text(key)) == text.bytes.less(prefix)
            and text.bytes != prefix + short_text(key)
        } by {
          prefix_decides_order(prefix, short_text(key), text.bytes)
        }

        return (end, end)
      }

      word = word_at(rest, 0)
      prove every key: Int {
        (prefix + short_text(key)).less(text.bytes)
            == (key < key_of(word) or key == key_of(word) and size_of(word) != rest.size)
          and text.bytes.less(prefix + short_text(key)) == (key_of(word) < key)
      } by {
        words_sort_as_texts(word_of(key), word, rest)
        prove (word_of(key) < word) == (key < key_of(word))
          and (word < word_of(key)) == (key_of(word) < key)
        less_past(prefix + short_text(key), text.bytes, prefix.size)
      }

      after = i128(key_of(word)) + 1
      (after - Int(size_of(word) == rest.size), after)
    }
    else => panic("a value is of its column's kind")
  }
}

// Spells out short texts, one for each key.
pub fn spell_out(prefix: [u8], keys: [Int]) -> Texts {
  claim result.bounds.size == keys.size + 1
  claim every at, key in keys { result.holds(at, prefix + short_text(key)) }

  var bytes = List.filled(keys.size * (prefix.size + 8), u8(0))
  var bounds = List.filled(keys.size + 1, 0), end = 0
  first = word_at(prefix, 0)
  for at, key in keys {
    invariant bounds[at] == end and 0 <= end <= bytes.size
    invariant every i in 0..at {
      0 <= bounds[i] <= bounds[i + 1] <= end
        and bytes[bounds[i]..bounds[i + 1]] == prefix + short_text(keys[i])
    }

    end = put_text(edit bytes, end, prefix, first, key)
    bounds[at + 1] = end
  }

  bytes.truncate(end)
  Texts { bytes, bounds }
}

// Writes a short text at `start`, and returns where it ends. It may overwrite a few bytes past
// that.
inline fn put_text(edit bytes: [u8], start: Int, prefix: [u8], first: u64, key: Int) -> Int {
  proved require is_word_of(first, prefix)
  claim 0 <= start <= result <= bytes.size and bytes[..start] == (old bytes)[..start]
  claim bytes[start..result] == prefix + short_text(key)

  if prefix.size <= 8 {
    put_word(edit bytes, start, first)
  } else {
    bytes[start..start + prefix.size].copy_from(prefix)
  }

  put_word(edit bytes, start + prefix.size, word_of(key))
  start + prefix.size + size_of(word_of(key))
}

inline fn put_word(edit bytes: [u8], start: Int, word: u64) {
  claim 0 <= start and start + 8 <= bytes.size and bytes[..start] == (old bytes)[..start]
  claim every at in start..start + 8 { bytes[at] == byte_of(word, at - start) }

  bytes.store_be64(start, word)
}

// Returns these rows, in this order.
pub fn Cells.select(self, rows: [Int]) -> Cells {
  Cells.spelled(rows.map(row => @keys[row]), @spelling)
}

// Returns the rows from `start` up to `end`.
pub fn Cells.between(self, start: Int, end: Int) -> Cells {
  Cells.spelled(copy @keys[start..end], @spelling)
}

// Returns the cells that the keys stand for, with no more of a list of texts than they need.
pub fn Cells.spelled(take keys: List<Int>, spelling: Spelling) -> Cells {
  if keys.is_empty() { return Cells {} }
  :listed(texts) = spelling else return Cells { keys, spelling }
  spans = keys.map(key => Span { start: texts.bounds[key], end: texts.bounds[key + 1] })
  Cells.of_texts(texts.bytes, spans)
}

pub fn Cells.append(edit self, other: Cells) {
  start = @keys.size
  @keys.extend(other.keys)
  @respell(start, other.spelling)
}

// The keys from `start` on have their own spelling. Finds one that serves for all of the keys.
fn Cells.respell(edit self, start: Size, added: Spelling) {
  if start == @keys.size or added is :numbers { return }
  if start == 0 {
    @spelling = added
    return
  }

  if @spelling is :short(mine) and added is :short(theirs) {
    if mine == theirs { return }
    common = mine.common_prefix(theirs).size
    if has_room(@keys[..start], mine.size - common)
        and has_room(@keys[start..], theirs.size - common) {
      prepend(edit @keys[..start], mine[common..])
      prepend(edit @keys[start..], theirs[common..])
      @spelling = :short(copy theirs[..common])
      return
    }
  }

  var texts = list_texts(edit @keys[..start], replace(edit @spelling, :numbers))
  more = list_texts(edit @keys[start..], added)
  (count, size) = (texts.count(), texts.bytes.size)
  for edit key in @keys[start..] { key += count }
  for bound in more.bounds[1..] { texts.bounds.push(size + bound) }
  texts.bytes.extend(more.bytes)
  @spelling = :listed(texts)
}

// Whether every short text's key has this many bytes to spare.
fn has_room(keys: [Int], count: Int) -> Bool {
  if count == 0 { return true }

  var used: u64 = 0
  for key in keys { used |= word_of(key) }
  size_of(used) + count <= 8
}

fn prepend(edit keys: [Int], start: [u8]) {
  require start.size <= 8

  if start.is_empty() { return }
  (first, bits) = (word_at(start, 0), 8 * start.size)
  for edit key in keys { key = key_of(first | ((word_of(key) >> 1) >> (bits - 1))) }
}

// Makes the keys into positions in the list that it returns.
fn list_texts(edit keys: [Int], take spelling: Spelling) -> Texts {
  match take spelling {
    :listed(texts) => texts
    :short(prefix) => {
      texts = spell_out(prefix, keys)
      for at in 0..keys.size { keys[at] = at }
      texts
    }
    :numbers => panic("a column never mixes numbers and text")
  }
}

// `ranks` has each cell's position in `distinct`, which is in order.
pub data Ranked { distinct: Cells, ranks: List<u32> }

// Guesses whether the cells repeat a few values, which makes them quick to rank.
pub fn Cells.has_few_values(self) -> Bool {
  if @keys.is_empty() { return false }
  if @spelling is :listed(texts) { return texts.count() <= @keys.size / 4 }

  sample = @keys.first_items(512)
  packing.range_of(sample).span() < u64(@keys.size / 16) or packing.has_repeats(sample)
}

pub fn Cells.ranked(self, has_repeats: Bool) -> Ranked {
  claim result.is_of(self)

  :listed(texts) = @spelling else {
    Ranking { distinct, ranks } = Ranking.of(@keys, has_repeats)
    return Ranked { distinct: Cells { keys: distinct, spelling: @spelling }, ranks }
  }

  var is_used = List.filled(texts.count(), false)
  for key in @keys { is_used[key] = true }
  prove every key in @keys { 0 <= key < is_used.size and is_used[key] }
  var order = List.filled_by(texts.count(), key => key)
  prove every key in @keys { order[key] == key }
  order.retain(key => is_used[key])
  prove every key in @keys { order.has(key) }
  order.sort_by(key => texts.get(key))
  prove every key in @keys { order.has(key) }

  var distinct = Texts {}, rank_of = List.filled(texts.count(), u32(0))
  for at, key in order {
    invariant distinct.bounds.last() == distinct.bytes.size and rank_of.size == texts.count()
    invariant at > 0 or distinct.count() == 0
    invariant at == 0
      or text_at(distinct, distinct.count() - 1) == text_at(texts, order[at - 1])
        and distinct.count() > 0
    invariant every i in 0..distinct.count() {
      0 <= distinct.bounds[i] <= distinct.bounds[i + 1] <= distinct.bytes.size
    }

    invariant every done in order[..at] {
      0 <= done < rank_of.size and distinct.holds(rank_of[done], text_at(texts, done))
    }

    invariant every j in 0..distinct.count() {
      every i in 0..j { not text_at(distinct, j).less(text_at(distinct, i)) }
    }

    if at == 0 or texts.get(key) != texts.get(order[at - 1]) { distinct.push(texts.get(key)) }
    rank_of[key] = u32(distinct.count() - 1)
  }

  prove every key in @keys { distinct.holds(rank_of[key], text_at(texts, key)) }
  Ranked {
    distinct: Cells {
      keys: List.filled_by(distinct.count(), key => key),
      spelling: :listed(distinct),
    },
    ranks: @keys.map(key => rank_of[key]),
  }
}

// The first byte of packed cells.
const numbers_mark = 0
const short_mark = 1
const listed_mark = 2

pub fn Cells.pack(self, edit out: List<u8>) {
  match @spelling {
    :numbers => out.push(numbers_mark)
    :short(prefix) => {
      out.push(short_mark)
      packing.put_size(edit out, prefix.size)
      out.extend(prefix)
    }
    :listed(texts) => {
      out.push(listed_mark)
      packing.put_size(edit out, texts.bounds.size)
      packing.put(edit out, texts.bounds)
      out.extend(texts.bytes)
    }
  }

  packing.put(edit out, @keys)
}

// Appends the `count` cells that were packed at `at`, and moves `at` past them.
pub fn Cells.add_packed(edit self, packed: [u8], edit at: Int, count: Size) {
  at += 1
  spelling: Spelling = match packed[at - 1] {
    cells.numbers_mark => :numbers
    cells.short_mark => {
      size = packing.get_size(packed, edit at)
      at += size
      :short(copy packed[at - size..at])
    }
    else => {
      var bounds = List.filled(packing.get_size(packed, edit at), 0)
      packing.get(packed, edit at, edit bounds)
      size = bounds[bounds.size - 1]
      at += size
      :listed(Texts { bytes: copy packed[at - size..at], bounds })
    }
  }

  start = @keys.size
  @keys.grow_by(count, 0)
  packing.get(packed, edit at, edit @keys[start..])
  @respell(start, spelling)
}
