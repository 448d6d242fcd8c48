import random
import ./samples { flip }

test "each wrong bit goes in its own second's bin, however the bits are cut" (seed: u32) {
  var rng = random.new(seed), wrong_at = List<Int>()
  rate = rng.between(1, [3, 130, 5000, 10_000_000_000_000][rng.below(4)])
  var bins = Bins.new(LineRate { bits: rate }), start = max(3 * rate - rng.below(3000), 0)
  for _ in 0..rng.below(8) {
    (size, chance) = (rng.below(1500), [0.0, 0.002, 0.05, 1.0][rng.below(4)])

    // The last word has wrong bits beyond the piece too, which mustn't count.
    var words = List.filled(size.ceil_div(64), u64(0)), errors = 0
    for at in 0..64 * words.size {
      if not rng.chance(chance) { continue }
      flip(edit words, at)
      if at < size {
        wrong_at.push(start + at)
        errors += 1
      }
    }

    bins.add(start, size, errors, word => words[word])
    start += size
  }

  expect bins.filled == wrong_at
    .chunks_by(at => at / rate)
    .map(group => Bin { second: group[0] / rate, errors: group.size })
}
