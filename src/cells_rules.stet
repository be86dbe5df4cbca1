// What keys stand for, and why short texts' keys sort as the texts do.
part of cells

// Whether the cell in this row has this value.
pub spec fn Cells.holds(self, row: Int, value: Value) -> Bool {
  0 <= row < @keys.size and @spelling.spells(@keys[row], value)
}

pub spec fn Spelling.spells(self, key: Int, value: Value) -> Bool {
  match self {
    :numbers => value is :number(number) and number == key
    :short(prefix) => value is :text(text) and text.bytes == prefix + short_text(key)
    :listed(texts) => value is :text(text) and texts.holds(key, text.bytes)
  }
}

pub spec fn Texts.holds(self, at: Int, text: [u8]) -> Bool {
  0 <= at < @bounds.size - 1
    and 0 <= @bounds[at] <= @bounds[at + 1] <= @bytes.size
    and text == @bytes[@bounds[at]..@bounds[at + 1]]
}

// Whether the texts cover all of the bytes, in order.
pub spec fn Texts.lie_end_to_end(self) -> Bool {
  @bounds.size > 0
    and @bounds[0] == 0
    and @bounds[@bounds.size - 1] == @bytes.size
    and (every bound in @bounds { 0 <= bound <= @bytes.size })
    and every j in 0..@bounds.size {
      every i in 0..j { @bounds[i] <= @bounds[j] }
    }
}

// Whether each rank stands for its cell's value, and no rank's value is before a lower one's.
pub spec fn Ranked.is_of(self, cells: Cells) -> Bool {
  @ranks.size == cells.keys.size and are_in_order(@distinct) and every row in 0..cells.keys.size {
    every value: Value {
      if cells.holds(row, value) { @distinct.holds(@ranks[row], value) }
    }
  }
}

pub spec fn are_in_order(cells: Cells) -> Bool {
  every j in 0..cells.keys.size {
    every i in 0..j {
      not is_key_before(cells.spelling, cells.keys[j], cells.keys[i])
    }
  }
}

spec fn is_key_before(spelling: Spelling, key: Int, other: Int) -> Bool {
  if spelling is :listed(texts) {
    text_at(texts, key).less(text_at(texts, other))
  } else {
    key < other
  }
}

pub spec fn text_at(texts: Texts, at: Int) -> [u8] {
  if 0 <= at < texts.bounds.size - 1
      and 0 <= texts.bounds[at] <= texts.bounds[at + 1] <= texts.bytes.size {
    texts.bytes[texts.bounds[at]..texts.bounds[at + 1]]
  } else {
    []
  }
}

spec fn byte_of(word: u64, at: Int) -> u8 {
  if 0 <= at < 8 { u8.wrap(word >> (56 - 8 * at)) } else { 0 }
}

// Whether the word has the text's first 8 bytes, padded with zeros.
spec fn is_word_of(word: u64, text: [u8]) -> Bool {
  every at in 0..8 { byte_of(word, at) == (text.get(at) else 0) }
}

pub spec fn short_text(key: Int) -> [u8] {
  if Int.min_value() <= key <= Int.max_value() { unpadded(word_of(key)) } else { [] }
}

spec fn unpadded(word: u64) -> [u8] { range_list(0, size_of(word)).map(at => byte_of(word, at)) }

proof fn only_padding_is_dropped(word: u64) {
  claim 0 <= size_of(word) <= 8 and unpadded(word).size == size_of(word)
  claim size_of(word) == 0 or byte_of(word, size_of(word) - 1) != 0
  claim is_word_of(word, unpadded(word))

  prove every at in 0..8 { at < size_of(word) or byte_of(word, at) == 0 }
}

proof fn lower_word_is_earlier_text(low: u64, high: u64, first: [u8], second: [u8]) {
  require low < high, is_word_of(low, first), is_word_of(high, second)
  claim first.less(second)

  common = (low ^ high).leading_zeros() / 8
  prove 0 <= common < 8 and byte_of(low, common) < byte_of(high, common)
}

// How the short text in `word` compares with any text, whose first bytes are in `other`.
proof fn words_sort_as_texts(word: u64, other: u64, text: [u8]) {
  require is_word_of(other, text)
  claim unpadded(word).less(text) == (word < other or word == other and size_of(other) != text.size)
  claim text.less(unpadded(word)) == (other < word)

  only_padding_is_dropped(word)
  if word < other {
    // If the words differ, they decide. Otherwise the other text begins with the short one.
    lower_word_is_earlier_text(word, other, unpadded(word), text)
  } else if other < word {
    lower_word_is_earlier_text(other, word, text, unpadded(word))
  } else {
    less_past(unpadded(word), text, size_of(word))
  }
}

proof fn prefix_decides_order(prefix: [u8], rest: [u8], text: [u8]) {
  require not text.starts_with(prefix)
  claim text.less(prefix + rest) == text.less(prefix) and text != prefix + rest
}
