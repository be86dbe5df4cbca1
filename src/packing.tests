import random

// Checks that the numbers read back from among other bytes, and returns how many bytes they took.
fn packed_bytes(numbers: [Int]) -> Int {
  var out: List<u8> = [7]
  put(edit out, numbers)
  end = out.size
  out.push(9)

  var read = List.filled(numbers.size, -1), at = 1
  get(out, edit at, edit read)
  expect read == numbers and at == end
  end - 1
}

test "any numbers read back" (numbers: List<Int>) { _ = packed_bytes(numbers) }

test "numbers read back at every width and length" {
  var rng = random.new(1)
  for width in 0..=64 {
    for count in [1, 2, 7, 8, 9, 65, 130] {
      mask = if width == 0 { u64(0) } else { u64.max_value() >> (64 - width) }
      _ = packed_bytes(List.filled_by(count, _ => Int.wrap(any_bits(edit rng) & mask) -% 5))
    }
  }
}

fn any_bits(edit rng: random.Rng) -> u64 {
  (u64(rng.below(1 << 32)) << 32) | u64(rng.below(1 << 32))
}

test "patterned numbers read back" (seed: u8, start: Int, step: Int, mask: u64, few: List<Int>) {
  var rng = random.new(seed)
  count = 3 * Int(seed)
  _ = packed_bytes(List.filled_by(count, at => start +% (step *% at) +% rng.below(3)))
  _ = packed_bytes(List.filled_by(count, _ => start ^ Int.wrap(any_bits(edit rng) & mask)))
  _ = packed_bytes(List.filled_by(count, _ => rng.choice(few) else start))
}

test "each scheme is chosen where it saves space" {
  var rng = random.new(1)
  expect packed_bytes(List.filled(512, 1 << 60)) <= 12
  expect packed_bytes(List.filled_by(512, at => 5000 + 3 * at)) <= 6
  expect packed_bytes(List.filled_by(512, _ => 20_000 + rng.below(256))) <= 512 + 6
  expect packed_bytes(List.filled_by(512, _ => rng.below(4) * 0x123_4567_89ab)) <= 128 + 64 + 8
  expect packed_bytes(List.filled_by(512, _ => (rng.below(256) << 40) | rng.below(256)))
    <= 1024 + 24
}
