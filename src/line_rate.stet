// The speed of the link, which puts each bit of a capture in a second.

type BitsPerSecond = Int where 1 <= it <= 10_000_000_000_000

pub data LineRate { bits: BitsPerSecond }

pub inline fn LineRate.second_of(self, at: Size) -> Size { at / @bits }

// The first bit of this second.
pub inline fn LineRate.start_of(self, second: Size) -> Int { second * @bits }

pub LineRate is Shown {
  fn text(self) -> Text { "{@bits}" }
}

pub LineRate is FromText {
  misfit = "has to be a whole number from 1 to 1e13, such as 2048000 or 2.048e6"

  fn read(text: Str) -> LineRate? {
    number = try text.to_float()
    bits = try BitsPerSecond.of(try number.to_int())

    // A fraction shows in the figures, even if it's too small for an F64 to keep.
    if significant_figures(text) != significant_figures("{bits}") { return none }
    LineRate { bits }
  }
}

fn significant_figures(number: Str) -> Text {
  number.lower_ascii().cut('e').0.replace(".", "").trim_chars(ascii_set("+0"))
}
