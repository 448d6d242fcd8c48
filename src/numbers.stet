// Writes rates and percentages for people to read.

// To three figures, as in 1.25e-7. It rounds up, so a link never looks better than it is.
pub fn rounded_rate(rate: F64) -> Text {
  (digits, exponent) = decimal(rate)
  extra = max("{digits}".size - 3, 0)
  exact_rate(F64.from_decimal(digits.ceil_div(10.pow(extra)), exponent + extra))
}

pub fn exact_rate(rate: F64) -> Text {
  (digits, exponent) = decimal(rate)
  figures = "{digits}"
  power = exponent + figures.size - 1
  mantissa = if figures.size == 1 { figures } else { "{figures[..1]}.{figures[1..]}" }
  if power == 0 { mantissa } else { "{mantissa}e{power}" }
}

pub fn percent(share: F64) -> Text {
  (digits, exponent) = decimal(share)
  "{F64.from_decimal(digits, exponent + 2)}%"
}

fn decimal(number: F64) -> (Int, Int) {
  number.decimal_digits() else panic("rates and shares are finite")
}

test rounded_rate {
  0.0       => "0"
  1.0       => "1"
  1.25e-7   => "1.25e-7"
  1.2501e-7 => "1.26e-7"
  9.999e-4  => "1e-3"
}

expect exact_rate(1.2345e-12) == "1.2345e-12"
expect percent(0.57) == "57%" and percent(0.999) == "99.9%"
