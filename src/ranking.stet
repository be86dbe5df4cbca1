// Puts numbers in order, for indexes and for groups.
import sorted/numbers
import ./packing

// Returns the keys' positions, from the least key to the greatest. Equal keys keep their order.
pub simd fn sorted_positions(keys: [Int]) -> List<u64> {
  if keys.is_sorted() { return List.filled_by(keys.size, at => u64(at)) }

  // Plain numbers sort fastest, so where there's room each key carries its position in its low
  // bits.
  position_bits = u64(keys.size).bit_width()
  varying = packing.varying_bits(keys)
  has_both_signs = varying >> 63 == 1
  range = packing.range_of(keys)
  if (if has_both_signs { range.width() } else { varying.count_ones() }) + position_bits > 63 {
    var positions = List.filled_by(keys.size, at => u64(at))
    positions.sort_by_int(at => keys[Int(at)])
    return positions
  }

  var packed = List.filled(keys.size, u64(0))
  for start in 0..keys.size by 1024 {
    part = keys[start..min(start + 1024, keys.size)]
    small = if has_both_signs {
      part.map(key => key - range.low)
    } else {
      packing.squeeze(part, varying)
    }

    for at, key in small {
      packed[start + at] = (u64.wrap(key) <<% position_bits) | u64(start + at)
    }
  }

  numbers.sort_u64s(edit packed)
  for edit item in packed { item &= (u64(1) << position_bits) - 1 }
  packed
}

// `ranks` has each key's position in `distinct`, which is in order.
pub data Ranking { distinct: List<Int>, ranks: List<Int> }

pub fn Ranking.of(keys: [Int]) -> Ranking {
  if keys.is_empty() { return Ranking { distinct: [], ranks: [] } }

  range = packing.range_of(keys)
  if range.span() < u64(keys.size) { return by_table(keys, range) }
  if packing.dictionary_of(keys) is some((met, positions)) { return by_dictionary(met, positions) }
  by_sorting(keys)
}

fn by_table(keys: [Int], range: packing.Range) -> Ranking {
  var table = List.filled(Int(range.span()) + 1, 0), distinct = List<Int>()
  for key in keys { table[key - range.low] = 1 }
  for offset in 0..table.size {
    if table[offset] == 1 {
      table[offset] = distinct.size
      distinct.push(range.low + offset)
    }
  }

  Ranking { distinct, ranks: keys.map(key => table[key - range.low]) }
}

fn by_dictionary(met: [Int], take positions: List<Int>) -> Ranking {
  Ranking { distinct, ranks } = by_sorting(met)
  for edit position in positions { position = ranks[position] }
  Ranking { distinct, ranks: positions }
}

fn by_sorting(keys: [Int]) -> Ranking {
  require not keys.is_empty()

  positions = sorted_positions(keys)
  var distinct = List.filled(keys.size, 0), ranks = List.filled(keys.size, 0)
  var rank = 0, previous = keys[Int(positions[0])]
  for position in positions {
    key = keys[Int(position)]
    rank += Int(key != previous)
    distinct[rank] = key
    ranks[Int(position)] = rank
    previous = key
  }

  distinct.truncate(rank + 1)
  Ranking { distinct, ranks }
}
