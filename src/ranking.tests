import random

fn expect_ranked(keys: [Int]) {
  expect sorted_positions(keys) == keys.sorted_indexes((a, b) => a < b).map(at => u64(at))

  for has_repeats in [false, true] {
    ranking = Ranking.of(keys, has_repeats)
    expect ranking.distinct == Set.of(keys).keys().sorted()
    expect ranking.ranks.map(rank => ranking.distinct[rank]) == keys
  }
}

test "any keys are put in order" (keys: List<Int>) { expect_ranked(keys) }

test "keys that are dense, repeated or sparse are put in order" (seed: u8, start: Int, step: Int) {
  var rng = random.new(seed)
  expect_ranked(List.filled_by(seed, _ => start +% rng.below(20)))
  expect_ranked(List.filled_by(seed, _ => start +% (step *% rng.below(10))))
  expect_ranked(List.filled_by(seed, _ => start ^ (rng.below(1000) << 40)))
}

test "a long list is put in order" {
  var rng = random.new(1)
  shift = each(0, 1000)
  expect_ranked(List.filled_by(3000, _ => rng.below(1 << 20) - shift))
}
