// Puts numbers in order, for indexes and for groups.
import sorted/numbers
import ./packing

// Returns the keys' positions, from the least key to the greatest. Equal keys keep their order.
pub simd fn sorted_positions(keys: [Int]) -> List<u64> {
  // No position is left out. Their order is only tested.
  claim every at in 0..keys.size {
    any position in result { position == at }
  }

  if keys.is_sorted() { return List.filled_by(keys.size, at => u64(at)) }

  // Plain numbers sort fastest, so where there's room each key carries its position in its low
  // bits.
  position_bits = u64(keys.size).bit_width()
  varying = packing.varying_bits(keys)
  has_both_signs = varying >> 63 == 1
  range = packing.range_of(keys)
  if (if has_both_signs { range.width() } else { varying.count_ones() }) + position_bits > 63 {
    var positions = List.filled_by(keys.size, at => u64(at))
    positions.sort_by_int(at => keys[Int(at)])
    return positions
  }

  var packed = List.filled(keys.size, u64(0))
  for start in 0..keys.size by 1024 {
    part = keys[start..min(start + 1024, keys.size)]
    small = if has_both_signs {
      part.map(key => key - range.low)
    } else {
      packing.squeeze(part, varying)
    }

    for at, key in small {
      invariant every i in 0..start + at { position_in(packed[i], position_bits) == i }

      proof position_reads_back(u64.wrap(key), u64(start + at), position_bits)
      packed[start + at] = (u64.wrap(key) <<% position_bits) | u64(start + at)
    }
  }

  spec unsorted = packed
  prove every at in 0..keys.size { position_in(unsorted[at], position_bits) == at }
  numbers.sort_u64s(edit packed)

  for edit item in packed { item = position_in(item, position_bits) }
  packed
}

inline fn position_in(packed: u64, position_bits: Int) -> u64 {
  require 0 <= position_bits < 64

  packed & ((u64(1) << position_bits) - 1)
}

proof fn position_reads_back(key: u64, position: u64, position_bits: Int) {
  require 0 <= position_bits < 64, position < u64(1) << position_bits
  claim position_in((key <<% position_bits) | position, position_bits) == position
}

// `ranks` has each key's position in `distinct`, which is in order.
pub data Ranking { distinct: List<Int>, ranks: List<u32> }

spec fn is_ranking_of(ranking: Ranking, keys: [Int]) -> Bool {
  ranking.ranks.size == keys.size
    and (every at, key in keys { ranking.distinct.get(ranking.ranks[at]) == key })
    and every at in 1..ranking.distinct.size { ranking.distinct[at - 1] <= ranking.distinct[at] }
}

// It's quicker to say whether most of the keys are likely to be repeats.
pub fn Ranking.of(keys: [Int], has_repeats: Bool) -> Ranking {
  claim is_ranking_of(result, keys)

  if keys.is_empty() { return Ranking { distinct: [], ranks: [] } }

  range = packing.range_of(keys)
  if range.span() < u64(keys.size) { return by_table(keys, range) }
  if has_repeats { by_hashing(keys) } else { by_sorting(keys) }
}

fn by_table(keys: [Int], range: packing.Range) -> Ranking {
  claim is_ranking_of(result, keys)

  var table = List.filled(Int(range.span()) + 1, u32(0)), distinct = List<Int>()
  for key in keys { table[key - range.low] = 1 }
  for offset in 0..table.size {
    invariant every key in keys {
      0 <= key - range.low < table.size
        and if key - range.low < offset {
          distinct.get(table[key - range.low]) == key
        } else {
          table[key - range.low] == 1
        }
    }

    if table[offset] == 1 {
      table[offset] = u32(distinct.size)
      distinct.push(range.low + offset)
    }
  }

  Ranking { distinct, ranks: keys.map(key => table[key - range.low]) }
}

// Only the distinct keys are sorted.
fn by_hashing(keys: [Int]) -> Ranking {
  claim is_ranking_of(result, keys)

  var met = List<Int>(), positions = List.filled(keys.size, u32(0)), next = 0, slot_count = 2048
  while next < keys.size {
    next = find_positions(keys, next, slot_count, edit met, edit positions)
    slot_count *= 8
  }

  Ranking { distinct, ranks } = by_sorting(met)
  for edit position in positions { position = ranks[position] }
  Ranking { distinct, ranks: positions }
}

// Finds each key's position in `met` from `start` on, adding the new ones, until a table of this
// size gets crowded. Returns how far it got.
fn find_positions(
  keys: [Int],
  start: Int,
  slot_count: Int,
  edit met: List<Int>,
  edit positions: [u32],
) -> Int {
  proved require 0 <= start <= keys.size and positions.size == keys.size
  proved require every at in 0..start { met.get(positions[at]) == keys[at] }
  claim 0 <= result <= keys.size and every at in 0..result { met.get(positions[at]) == keys[at] }

  var slots = List.filled(slot_count, u32(0))  // a position plus 1, or 0 if the slot is free
  for at, key in met { slots[slot_of(key, slots, met)] = u32(at + 1) }
  for at in start..keys.size {
    slot = slot_of(keys[at], slots, met)
    if slots[slot] == 0 {
      if met.size >= slot_count / 4 { return at }
      met.push(keys[at])
      slots[slot] = u32(met.size)
    }

    positions[at] = slots[slot] - 1
  }

  keys.size
}

inline fn slot_of(key: Int, slots: [u32], met: [Int]) -> Int {
  var slot = packing.hash(key) & (slots.size - 1)
  while slots[slot] != 0 and met[slots[slot] - 1] != key { slot = (slot + 1) & (slots.size - 1) }
  slot
}

fn by_sorting(keys: [Int]) -> Ranking {
  require not keys.is_empty()
  claim is_ranking_of(result, keys)

  positions = sorted_positions(keys)
  var distinct = List.filled(keys.size, 0), ranks = List.filled(keys.size, u32(0))
  var rank = 0, previous = keys[Int(positions[0])]
  for done, position in positions {
    invariant 0 <= rank < keys.size and (done == 0 or distinct[rank] == previous)
    invariant every at in positions[..done] {
      at < keys.size and ranks[Int(at)] <= rank and distinct[ranks[Int(at)]] == keys[Int(at)]
    }

    key = keys[Int(position)]
    rank += Int(key != previous)
    distinct[rank] = key
    ranks[Int(position)] = u32(rank)
    previous = key
  }

  distinct.truncate(rank + 1)
  if not distinct.is_sorted() { panic("the positions are in the order of their keys") }
  Ranking { distinct, ranks }
}
