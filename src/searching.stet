// Looks for many parts of texts in one pass.
part searching_rules

import bitset { BitSet }
import ./cells { Texts, text_at }

// A part is first recognized by up to this many of its last bytes.
const max_tail = 4

const slot_bits = 15

// Returns the positions of the texts that contain each of the parts.
pub fn containing(texts: Texts, parts: [Text]) -> List<BitSet> {
  require texts.bounds.first() == 0,
    texts.bounds.is_sorted(),
    texts.bounds.last() == texts.bytes.size
  claim result.size == parts.size
  claim every at, part in parts { are_texts_with(result[at], texts, part.bytes) }

  var found =
    parts.map(part => BitSet.new().complement(if part.is_empty() { texts.count() } else { 0 }))
  for tail in 1..max_tail + 1 {
    invariant every at, part in parts {
      if min(part.size, max_tail) < tail {
        are_texts_with(found[at], texts, part.bytes)
      } else {
        has_only_matches(found[at], texts, part.bytes)
      }
    }

    chosen =
      List.filled_by(parts.size, at => at).filter(at => min(parts[at].size, max_tail) == tail)
    if chosen is [only] {
      find_one(texts, parts[only].bytes, edit found[only])
    } else if not chosen.is_empty() {
      find_many(texts, parts, chosen, tail, edit found)
    }
  }

  found
}

// The texts are searched as one, so a match only counts if it's within one of them.
fn find_one(texts: Texts, part: [u8], edit found: BitSet) {
  proved require texts.lie_end_to_end() and part.size > 0 and has_only_matches(found, texts, part)
  claim are_texts_with(found, texts, part)

  var from = 0, text = 0
  while texts.bytes[from..].find_bytes(part) is some(offset) {
    invariant has_only_matches(found, texts, part) and has_matches_to(found, texts, part, from)
    invariant 0 <= text < texts.bounds.size
      and texts.bounds[text] <= from
      and texts.bounds.has(from)

    while texts.bounds[text + 1] <= from + offset { text += 1 }
    prove is_match(texts, text, part, from + offset)
      == (from + offset + part.size <= texts.bounds[text + 1])
    if from + offset + part.size <= texts.bounds[text + 1] { found.add(text) }
    from = texts.bounds[text + 1]
  }
}

fn find_many(texts: Texts, parts: [Text], chosen: [Int], tail: Int, edit found: [BitSet]) {
  require 1 <= tail <= max_tail
  proved require texts.lie_end_to_end() and found.size == parts.size
  proved require every at in chosen {
    0 <= at < parts.size
      and parts[at].size >= tail
      and has_only_matches(found[at], texts, parts[at].bytes)
  }

  claim every at in chosen { are_texts_with(found[at], texts, parts[at].bytes) }
  claim every at in 0..found.size { chosen.has(at) or identical(found[at], (old found)[at]) }

  mask = u32.max_value() <<% (32 - 8 * tail)
  var by_tail = Map<u32, List<Int>>(), is_used = [false; 1 << slot_bits]
  for done, at in chosen {
    invariant every _, alike in by_tail {
      every other in alike { chosen.has(other) }
    }

    invariant every other in chosen[..done] {
      own = last_four(parts[other].bytes, parts[other].size) & mask
      is_used[slot_of(own)] and by_tail.get(own) is some(alike) and alike.has(other)
    }

    word = word_before(parts[at].bytes, parts[at].size) & mask
    by_tail.get_or_insert(word, []).push(at)
    is_used[slot_of(word)] = true
  }

  prove every at in chosen { ends_each_match(texts.bytes, parts[at].bytes, mask) } by {
    tail_ends_each_match(texts.bytes, parts[at].bytes, tail, mask)
  }

  var end = 0, text = 0
  while next_candidate(texts.bytes, end + 1, mask, is_used) is some(candidate) {
    invariant 0 <= text < texts.bounds.size and texts.bounds[text] <= end
    invariant every at in chosen { has_only_matches(found[at], texts, parts[at].bytes) }
    invariant every at in chosen { has_matches_to(found[at], texts, parts[at].bytes, end) }

    end = candidate
    prove every at in chosen { has_matches_to(found[at], texts, parts[at].bytes, end - 1) }
    alike = by_tail.get(word_before(texts.bytes, end) & mask) else continue
    while texts.bounds[text + 1] < end { text += 1 }
    for done, at in alike {
      invariant every other in chosen {
        has_only_matches(found[other], texts, parts[other].bytes)
          and has_matches_to(found[other], texts, parts[other].bytes, end - 1)
      }

      invariant every other in alike[..done] {
        has_matches_to(found[other], texts, parts[other].bytes, end)
      }

      invariant every other in 0..found.size {
        chosen.has(other) or identical(found[other], (old found)[other])
      }

      add_if_match_ends(texts, text, end, parts[at].bytes, edit found[at])
    }
  }

  prove every at in chosen { are_texts_with(found[at], texts, parts[at].bytes) } by {
    matches_are_contained(found[at], texts, parts[at].bytes)
  }
}

inline fn add_if_match_ends(texts: Texts, text: Int, end: Int, part: [u8], edit found: BitSet) {
  proved require texts.lie_end_to_end() and part.size > 0
  proved require 0 <= text < texts.bounds.size - 1
    and texts.bounds[text] < end <= texts.bounds[text + 1]
  proved require has_only_matches(found, texts, part)
    and has_matches_to(found, texts, part, end - 1)
  claim has_only_matches(found, texts, part) and has_matches_to(found, texts, part, end)

  is_found = texts.bytes[texts.bounds[text]..end].ends_with(part)
  prove is_found == is_match(texts, text, part, end - part.size)
  if is_found { found.add(text) }
}

// Finds the first place from `start` on at which one of the parts may end.
fn next_candidate(bytes: [u8], start: Int, mask: u32, is_used: [Bool; 1 << slot_bits]) -> Int? {
  claim if result is some(found) { start <= found <= bytes.size }
  claim are_unused(bytes, start, result else (bytes.size + 1), mask, is_used)

  var end = start
  while end <= bytes.size {
    invariant are_unused(bytes, start, min(end, bytes.size + 1), mask, is_used)

    // Most places have nothing, so they're passed over eight at a time.
    while end >= 4 and end + 7 <= bytes.size {
      invariant are_unused(bytes, start, end, mask, is_used)

      window = bytes[end - 4..end + 7]
      var is_any_used = false
      for k in 0..8 {
        invariant is_any_used or are_unused(bytes, start, end + k, mask, is_used)

        is_any_used = is_any_used | is_used[slot_of(window.load_le32(k) & mask)]
      }

      if is_any_used { break }
      end += 8
    }

    for place in end..min(end + 8, bytes.size + 1) {
      invariant are_unused(bytes, start, place, mask, is_used)

      if is_used[slot_of(word_before(bytes, place) & mask)] { return place }
    }

    end += 8
  }

  none
}

// Returns the four bytes before `end`, the last being the highest.
inline fn word_before(bytes: [u8], end: Int) -> u32 {
  claim result == last_four(bytes, end)

  if end >= 4 { return bytes.load_le32(end - 4) }

  var word: u32 = 0
  for byte in bytes[..end] { word = (word >> 8) | (u32(byte) << 24) }

  word
}

inline fn slot_of(word: u32) -> Int {
  Int((u64(word) *% 0x9e37_79b9_7f4a_7c15) >> (64 - slot_bits))
}

type Letters = List<Bool>

fn spell(letters: [Bool]) -> Text {
  letters.map(is_a => if is_a { "a" } else { "b" }).join("")
}

test "each part is found in the texts that contain it" (
  wholes: List<Letters>,
  wanted: List<Letters>,
) {
  parts = wanted.map(letters => spell(letters.first_items(1 + letters.size % 6)))
  var texts = Texts {}
  for letters in wholes { texts.push(spell(letters).bytes) }
  for at, found in containing(texts, parts) {
    expect found.list() == List
      .filled_by(wholes.size, text => Size(text))
      .filter(text => texts.get(text).contains(parts[at]))
  }
}
