import random
import ./plain

expect count_errors([0b0111], [0b1100], 64) == Errors { zero_to_one: 2, one_to_zero: 1 }
expect count_errors([0b0111], [0b1100], 63) == Errors { zero_to_one: 1, one_to_zero: 1 }

test "the counts equal a bit-by-bit comparison, wherever it stops" (seed: u32) {
  var rng = random.new(seed)
  received = List.filled_by(40, _ => rng.next())
  sent = List.filled_by(40, _ => rng.next())
  size = rng.between(0, 64 * 40)
  expect count_errors(received, sent, size)
    == plain.errors(plain.bits_of(received)[..size], plain.bits_of(sent))
}

test "every bit can be wrong" {
  size = each(0, 1, 63, 64, 65, 1024, 64 * 300)
  (zeros, ones) = (List.filled(300, u64(0)), List.filled(300, u64.max_value()))
  expect count_errors(ones, zeros, size) == Errors { zero_to_one: size }
  expect count_errors(zeros, ones, size) == Errors { one_to_zero: size }
}

test "calm blocks end at the first that reaches the limit" {
  var received = List.filled(70, u64(0))
  (received[0], received[32], received[47]) = (0b111, 0b11, 0b11)
  sent = List.filled(70, u64(0))
  expect [3, 4, 5].map(limit => count_calm_blocks(received, sent, limit)) == [0, 2, 4]
}

test "calm blocks end at a seam that reaches the limit" {
  (before, after, calm) = each((27, 36, 2), (26, 36, 4), (27, 37, 4))
  var received = List.filled(70, u64(0))
  (received[before], received[after]) = (0b11, 0b11)
  expect count_calm_blocks(received, List.filled(70, u64(0)), 4) == calm
}

test "bits stop fitting where a bit-by-bit score says" (seed: u32) {
  var rng = random.new(seed)
  wrong = List.filled_by(rng.below(12), _ => {
    var word = u64.max_value()
    for _ in 0..[0, 1, 2, 2, 2, 3, 9][rng.below(7)] { word &= rng.next() }
    word
  })

  expect fitting_length(wrong.size, i => wrong[i])
    == plain.fitting_length(plain.bits_of(wrong), List.filled(64 * wrong.size, false))
}
