// What a count of errors says about a link's true error rate.
//
// Errors are taken to be independent, so that their count has a Poisson distribution. That's the
// usual model for error rate tests, and it asks for slightly more bits than the binomial one would.

pub type Rate = F64 where 0.0 < it <= 0.5, "has to be above 0 and at most 0.5, such as 1e-12"
pub type Confidence = F64 where 0.5 <= it < 1.0, "has to be from 0.5 to below 1, such as 0.95"

// The user wants to be this confident that the error rate is below the target.
pub data Goal { target: Rate, confidence: Confidence }

// Raises an upper limit past any rounding error, so that rounding never favors the link.
const rounding_margin = 1.0 + 1e-14

// Terms this much smaller than their sum no longer change it.
const negligible = 1e-18

// The confidence as odds, such as 19 for 0.95. The subtraction is done on the decimal digits,
// because `1.0 - confidence` would lose most of its precision near 1.
fn Goal.odds(self) -> F64 {
  (digits, exponent) = @confidence.decimal_digits() else panic("a confidence is finite")
  F64(digits) / F64(10.pow(-exponent) - digits)
}

// The chances that a Poisson count with this mean is at most `count`, and that it's more. The terms
// are summed outward from `count` and relative to its own, so no factorial or power of e is needed,
// however large it is.
fn tails(count: Size, mean: F64) -> (F64, F64) {
  var at_most = 1.0, term = 1.0, k = count
  while k > 0 and term > at_most * negligible {
    term *= F64(k) / mean
    at_most += term
    k -= 1
  }

  var more = 0.0
  (term, k) = (1.0, count)
  while term > more * negligible {
    k += 1
    term *= mean / F64(k)
    more += term
  }

  (at_most, more)
}

// The least mean at which a count above `count` has these odds. The search starts wide enough for
// any confidence that an F64 can hold. Even after rounding, the odds never fall as the mean rises,
// so the answer doesn't depend on which means are tried.
fn mean_with_odds(count: Size, odds: F64) -> F64 {
  spread = 10.0 * F64(count).sqrt() + 50.0
  var low = max(F64(count) - spread, 0.0), high = F64(count) + spread, mean = F64(count) + 1.0
  loop {
    (at_most, more) = tails(count, mean)
    if more / at_most < odds { low = mean } else { high = mean }
    middle = (low + high) / 2.0
    if not (low < middle < high) { return high }

    // This is Newton's method on the logarithm of the odds. A sum can have a million terms.
    var guess = mean - (more / at_most / odds).ln() / (1.0 / at_most + 1.0 / more)
    if guess == mean { guess = mean.nextafter(middle) }
    mean = if low < guess < high { guess } else { middle }
  }
}

// The most errors that the link can be expected to make in a capture in which it made `errors`.
pub fn Goal.upper_limit(self, errors: Size) -> F64 {
  mean_with_odds(errors, @odds()) * rounding_margin
}

// How many bits must be compared, with only this many errors, to meet the goal. It's none if that's
// more than can be counted.
pub fn Goal.bits_needed(self, errors: Size) -> Int? { @bits_for_limit(@upper_limit(errors)) }

// The same, for a caller that has the errors' upper limit already.
pub fn Goal.bits_for_limit(self, limit: F64) -> Int? { (limit / @target).ceil().to_int(low: 1) }

// Whether these errors show, with the same confidence, that the rate is above the target.
pub fn Goal.is_refuted_by(self, errors: Size, compared: Size) -> Bool {
  errors > 0 and F64(compared) * @target < mean_with_odds(errors - 1, 1.0 / @odds())
}
