// The terms in which a search is claimed to be exact, and why its shortcuts lose nothing.
part of searching

// Whether `found` has just those of the texts that contain the part.
pub spec fn are_texts_with(found: BitSet, texts: Texts, part: [u8]) -> Bool {
  every text in 0..texts.bounds.size - 1 { found.has(text) == text_at(texts, text).contains(part) }
}

// Whether the part begins at `start` in the texts' bytes, and is wholly within this one.
spec fn is_match(texts: Texts, text: Int, part: [u8], start: Int) -> Bool {
  0 <= text < texts.bounds.size - 1
    and texts.bounds[text] <= start
    and start + part.size <= texts.bounds[text + 1]
    and appears_at(texts.bytes, part, start)
}

spec fn has_only_matches(found: BitSet, texts: Texts, part: [u8]) -> Bool {
  every text in 0..texts.bounds.size - 1 {
    if found.has(text) {
      any start in 0..texts.bytes.size + 1 { is_match(texts, text, part, start) }
    }
  }
}

// Whether it has every text with a match that ends at or before `end`.
spec fn has_matches_to(found: BitSet, texts: Texts, part: [u8], end: Int) -> Bool {
  every text in 0..texts.bounds.size - 1 {
    every start in 0..end - part.size + 1 {
      if is_match(texts, text, part, start) { found.has(text) }
    }
  }
}

proof fn matches_are_contained(found: BitSet, texts: Texts, part: [u8]) {
  require texts.lie_end_to_end(),
    has_only_matches(found, texts, part),
    has_matches_to(found, texts, part, texts.bytes.size)
  claim are_texts_with(found, texts, part)
}

// The four bytes before `end`, the last being the highest, with zeros for any that are missing.
spec fn last_four(bytes: [u8], end: Int) -> u32 {
  u32(bytes.get(end - 4) else 0)
    | (u32(bytes.get(end - 3) else 0) <<% 8)
    | (u32(bytes.get(end - 2) else 0) <<% 16)
    | (u32(bytes.get(end - 1) else 0) <<% 24)
}

// Whether the masked bytes of the part's tail are at the end of each place where the part appears.
spec fn ends_each_match(bytes: [u8], part: [u8], mask: u32) -> Bool {
  every start in 0..bytes.size {
    if appears_at(bytes, part, start) {
      last_four(bytes, start + part.size) & mask == last_four(part, part.size) & mask
    }
  }
}

proof fn tail_ends_each_match(bytes: [u8], part: [u8], tail: Int, mask: u32) {
  require 1 <= tail <= min(part.size, max_tail), mask == u32.max_value() <<% (32 - 8 * tail)
  claim ends_each_match(bytes, part, mask)

  prove every start in 0..bytes.size {
    if appears_at(bytes, part, start) {
      last_four(bytes, start + part.size) & mask == last_four(part, part.size) & mask
    }
  } by {
    same_tail(bytes, start + part.size, part, part.size, tail, mask)
  }
}

proof fn same_tail(a: [u8], a_end: Int, b: [u8], b_end: Int, tail: Int, mask: u32) {
  require 1 <= tail <= max_tail, mask == u32.max_value() <<% (32 - 8 * tail)
  require every back in 1..5 { back > tail or a.get(a_end - back) == b.get(b_end - back) }
  claim last_four(a, a_end) & mask == last_four(b, b_end) & mask

  prove a.get(a_end - 1) == b.get(b_end - 1)
  prove tail < 2 or a.get(a_end - 2) == b.get(b_end - 2)
  prove tail < 3 or a.get(a_end - 3) == b.get(b_end - 3)
  prove tail < 4 or a.get(a_end - 4) == b.get(b_end - 4)
  prove last_four(a, a_end) & mask == last_four(b, b_end) & mask by { cases tail }
}

// Whether no part can end at any place from `start` up to `end`.
spec fn are_unused(
  bytes: [u8],
  start: Int,
  end: Int,
  mask: u32,
  is_used: [Bool; 1 << slot_bits],
) -> Bool {
  every place in start..end { not is_used[slot_of(last_four(bytes, place) & mask)] }
}
