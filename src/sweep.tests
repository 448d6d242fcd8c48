import random
import ./bursts
import ./links
import ./plain
import ./prbs { Prbs }
import ./samples { bytes_from }

fn sweep_from_origin(bytes: [u8], pattern: Pattern, order: BitOrder, edit found: Bursts) -> Swept {
  var sweeper = Sweeper.new(pattern, order), bins = Bins.new(none)
  sweeper.sweep(bytes, pattern.origin(), 0, edit found, edit bins)
}

test "a sweep counts as a bit-by-bit comparison does, and finds every burst" (
  pattern: Pattern,
  seed: u32,
) {
  var rng = random.new(seed), wrong_at = List<Int>()
  setup = links.drawn_setup(pattern, edit rng)
  size = rng.between(1024, 40_000)

  // The errors stop short of the end, and no block has over 28 of them.
  spacing = [0, 100, 5000, 200_000][rng.below(4)]
  var at = rng.below(spacing + 1)
  while at < 8 * (size - 2 * group_bytes) {
    if wrong_at.size < 28 or at - wrong_at[wrong_at.size - 28] > 1200 { wrong_at.push(at) }
    at += rng.between(1, [2, setup.burst_rule.gap + 1, spacing + 1][rng.below(3)])
  }

  bytes = bytes_from(pattern.origin(), size, setup.order, wrong_at)
  var found = Bursts.new(setup.burst_rule, 100_000)
  swept = sweep_from_origin(bytes, pattern, setup.order, edit found)
  found.close()

  expect swept.size == (size / group_bytes - 1) * group_bytes
  expect swept.next == pattern.origin().moved_by(8 * swept.size)
  expect swept.errors
    == plain.errors(plain.unpack(bytes, setup.order), plain.pattern_bits(pattern, 0, 8 * size))
  rule = setup.burst_rule
  expect found.listed
    == plain.clusters(wrong_at, rule.gap).filter(group => group.errors >= rule.min_errors)
  expect found.scattered_errors + found.errors_in_bursts == wrong_at.size
}

test "a sweep stops a group short of any 1,024 bits with 32 errors" (order: BitOrder, seed: u32) {
  var rng = random.new(seed)
  pattern = Pattern { prbs: each(Prbs.all) }

  // They're at a seam between groups or windows, in a link that's otherwise clean or nearly so.
  seam = 8 * group_bytes * [1, window_groups, window_groups + 1, rng.between(1, 40)][rng.below(4)]
  last = seam + rng.between(-70, 1100)
  earlier: List<Int> = if rng.chance(0.5) { [0] } else { [] }
  (errors, size) = (each(31, 32), 42 * group_bytes)
  wrong_at = earlier + List.filled_by(errors, i => last - 33 * i)

  var found = Bursts.new(bursts.Rule {}, 0)
  bytes = bytes_from(pattern.origin(), size, order, wrong_at)
  swept = sweep_from_origin(bytes, pattern, order, edit found)
  end = if errors == 32 { last / 8 } else { size }
  expect swept.size == max(end / group_bytes - 1, 0) * group_bytes
}
