import random

fn needed(errors: Size, confidence: Confidence, target: Rate) -> Int? {
  Goal { target, confidence }.bits_needed(errors)
}

// These were worked out separately, in 60-digit decimal arithmetic.
test needed {
  0, 0.5, 1e-3        => 694
  0, 0.95, 1e-6       => 2_995_733
  0, 0.99, 1e-9       => 4_605_170_186
  1, 0.95, 1e-12      => 4_743_864_518_391
  2, 0.95, 1e-6       => 6_295_794
  10, 0.99, 1e-9      => 20_144_680_219
  1000, 0.999, 1e-6   => 1_101_626_944
  100_000, 0.95, 1e-3 => 100_521_719
  0, 0.95, 1e-30      => none
  0, 0.95, 5e-324     => none
}

// The exact figure is 2,995,732,273,553.99, which is within the margin of the next whole number.
expect needed(0, 0.95, 1e-12) == 2_995_732_273_555

test "a target is refuted up to the length where the errors stop being surprising" {
  goal = Goal { target: 1e-6, confidence: 0.95 }
  (errors, longest) = each((1, 51_293), (2, 355_361), (10, 5_425_405), (1000, 948_559_849))
  expect goal.is_refuted_by(errors, longest) and not goal.is_refuted_by(errors, longest + 1)
  expect not goal.is_refuted_by(0, 0)
}

test "the limits hold at the highest confidence and for huge counts" {
  surest = Goal { target: 0.5, confidence: 0.9999999999999999 }
  expect surest.upper_limit(0).is_near(16.0 * 10.0.ln(), 1e-11)
  expect not surest.is_refuted_by(1, 1) and surest.is_refuted_by(1000, 1000)

  // So many errors are normally distributed, and 95% is 1.645 standard deviations.
  limit = Goal { target: 0.5, confidence: 0.95 }.upper_limit(100_000_000)
  expect limit.is_near(1e8 + 1.644_854 * 1e4, 2.0)
}

// The exact chance that a link makes at most `errors` in `size` bits.
fn binomial_chance(errors: Size, size: Int, rate: F64) -> F64 {
  var term = (F64(size) * (-rate).log1p()).exp(), total = 0.0
  for k in 0..=errors {
    total += term
    term *= F64(size - k) / F64(k + 1) * rate / (1.0 - rate)
  }

  total
}

test "a link at the target rate gets through no more often than the confidence allows" (seed: u32) {
  var rng = random.new(seed)
  goal = Goal {
    target: 0.5 * 10.0.pow(-9.0 * rng.float()),
    confidence: 1.0 - 0.5 * 10.0.pow(-5.0 * rng.float()),
  }

  errors = rng.below([2, 200][rng.below(2)])
  size = goal.bits_needed(errors) else panic("these goals are within reach")
  expect binomial_chance(errors, size, goal.target) <= 1.0 - goal.confidence
  expect not goal.is_refuted_by(errors, size)
}

fn mean_by_bisection(count: Size, odds: F64) -> F64 {
  spread = 10.0 * F64(count).sqrt() + 50.0
  var low = max(F64(count) - spread, 0.0), high = F64(count) + spread
  loop {
    middle = (low + high) / 2.0
    if not (low < middle < high) { return high }
    (at_most, more) = tails(count, middle)
    if more / at_most < odds { low = middle } else { high = middle }
  }
}

test "the mean is the very one that bisection gives" (seed: u32) {
  var rng = random.new(seed)
  count = rng.below([2, 200, 20_000, 2_000_000][rng.below(4)])
  odds = [1.0, 19.0, 1e16, 10.0.pow(16.0 * rng.float())][rng.below(4)]
  for wanted in [odds, 1.0 / odds] {
    expect mean_with_odds(count, wanted) == mean_by_bisection(count, wanted)
  }
}
