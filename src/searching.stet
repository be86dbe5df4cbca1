// Looks for many parts of texts in one pass.
import bitset { BitSet }
import ./cells { Texts }

// A part is first recognized by up to this many of its last bytes.
const max_tail = 4

const slot_bits = 15

// Returns the positions of the texts that contain each of the parts.
pub fn containing(texts: Texts, parts: [Text]) -> List<BitSet> {
  var found =
    parts.map(part => BitSet.new().complement(if part.is_empty() { texts.count() } else { 0 }))
  for tail in 1..=max_tail {
    chosen =
      List.filled_by(parts.size, at => at).filter(at => min(parts[at].size, max_tail) == tail)
    if chosen is [only] {
      find_one(texts, parts[only].bytes, edit found[only])
    } else if not chosen.is_empty() {
      find_many(texts, parts, chosen, tail, edit found)
    }
  }

  found
}

// The texts are searched as one, so a match only counts if it's within one of them.
fn find_one(texts: Texts, part: [u8], edit found: BitSet) {
  var from = 0, text = 0
  while texts.bytes[from..].find_bytes(part) is some(offset) {
    while texts.bounds[text + 1] <= from + offset { text += 1 }
    if from + offset + part.size <= texts.bounds[text + 1] { found.add(text) }
    from = texts.bounds[text + 1]
  }
}

fn find_many(texts: Texts, parts: [Text], chosen: [Int], tail: Int, edit found: [BitSet]) {
  require 1 <= tail <= max_tail

  mask = u32.max_value() <<% (32 - 8 * tail)
  var by_tail = Map<u32, List<Int>>(), is_used = [false; 1 << slot_bits]
  for at in chosen {
    word = word_before(parts[at].bytes, parts[at].size) & mask
    by_tail.get_or_insert(word, []).push(at)
    is_used[slot_of(word)] = true
  }

  var end = 0, text = 0
  while next_candidate(texts.bytes, end + 1, mask, is_used) is some(candidate) {
    end = candidate
    alike = by_tail.get(word_before(texts.bytes, end) & mask) else continue
    while texts.bounds[text + 1] < end { text += 1 }
    for at in alike {
      if texts.bytes[texts.bounds[text]..end].ends_with(parts[at]) { found[at].add(text) }
    }
  }
}

// Finds the first place from `start` on at which one of the parts may end.
fn next_candidate(bytes: [u8], start: Int, mask: u32, is_used: [Bool; 1 << slot_bits]) -> Int? {
  var end = start
  while end <= bytes.size {
    // Most places have nothing, so they're passed over eight at a time.
    while end >= 4 and end + 7 <= bytes.size {
      window = bytes[end - 4..end + 7]
      var is_any_used = false
      for k in 0..8 {
        is_any_used = is_any_used | is_used[slot_of(window.load_le32(k) & mask)]
      }

      if is_any_used { break }
      end += 8
    }

    for place in end..min(end + 8, bytes.size + 1) {
      if is_used[slot_of(word_before(bytes, place) & mask)] { return place }
    }

    end += 8
  }

  none
}

// Returns the four bytes before `end`, the last being the highest.
inline fn word_before(bytes: [u8], end: Int) -> u32 {
  if end >= 4 { return bytes.load_le32(end - 4) }

  var word: u32 = 0
  for byte in bytes[..end] { word = (word >> 8) | (u32(byte) << 24) }
  word
}

inline fn slot_of(word: u32) -> Int {
  Int((u64(word) *% 0x9e37_79b9_7f4a_7c15) >> (64 - slot_bits))
}

type Letters = List<Bool>

fn spell(letters: [Bool]) -> Text {
  letters.map(is_a => if is_a { "a" } else { "b" }).join("")
}

test "each part is found in the texts that contain it" (
  wholes: List<Letters>,
  wanted: List<Letters>,
) {
  parts = wanted.map(letters => spell(letters.first_items(1 + letters.size % 6)))
  var texts = Texts {}
  for letters in wholes { texts.push(spell(letters).bytes) }
  for at, found in containing(texts, parts) {
    expect found.list() == List
      .filled_by(wholes.size, text => Size(text))
      .filter(text => texts.get(text).contains(parts[at]))
  }
}
