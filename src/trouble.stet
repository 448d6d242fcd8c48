// Measures how long trouble lasts, without taking chance agreement for the pattern's return.
//
// The errors of a dead line or of a jump are themselves a stretch of the pattern, so there are few
// of them wherever that's sparse. PRBS31 is the worst, and the figures for chance here are the most
// that it gives anywhere in its period.
import ./compare

// Trouble that lasts longer than this is a loss of alignment, and no longer a burst.
const max_burst_words = 64

// So is trouble that isn't known to be over after this many words. Chance can hide the last 26
// words of a dropout, and more if a few dozen bits beside them are right.
const max_unsure_words = 86

// Agreement that chance doesn't reach. It gives a strict score of 82, and a loose one of 224.
const strict_bar = 96
const loose_bar = 256

inline fn word_fit(errors: Int) -> Int { compare.fit_score(64, errors) }

// How well the latest words agree with an alignment. A right bit adds 1 to each score, and neither
// goes below 0.
pub type Agreement {
  strict: Int = 0,  // It grows while under an eighth of the bits are wrong.
  loose: Int = 0,   // It grows while under a quarter are.
}

pub fn Agreement.new() -> Agreement { Agreement {} }

pub inline fn Agreement.add_word(edit self, errors: Int) {
  @strict = max(@strict + 64 - 8 * errors, 0)
  @loose = max(@loose + word_fit(errors), 0)
}

pub inline fn Agreement.is_beyond_chance(self) -> Bool {
  @strict >= strict_bar or @loose >= loose_bar
}

// Twice the bar leaves room for a few dozen right bits on top of chance. Three clean words reach
// it, and any 256 clean bits have those.
inline fn Agreement.ends_trouble(self) -> Bool {
  @strict >= 2 * strict_bar or @loose >= 2 * loose_bar
}

// Whether the link is known to carry the pattern up to the latest word, or known to have lost it.
pub type Standing = clear | unsure | lost

// The words since the link was last clear. Trouble runs from the peak of their fit score to its
// lowest point, so words in its midst that happen to fit neither end it nor shorten it.
pub type Trouble {
  agreement: Agreement = Agreement {},
  words_since_peak: Size = 0,
  below_peak: Int = 0,
  most_below_peak: Int = 0,
}

pub fn Trouble.new() -> Trouble { Trouble {} }

pub inline fn Trouble.add_word(edit self, errors: Int) -> Standing {
  @agreement.add_word(errors)
  if @agreement.ends_trouble() {
    // The next word is clear too if it's nearly clean, but no more credit than that is kept.
    self = Trouble { agreement: Agreement { strict: 2 * strict_bar } }
    return :clear
  }

  @words_since_peak += 1
  @below_peak -= word_fit(errors)
  if @below_peak <= 0 {
    self = Trouble { agreement: @agreement }
  } else if @below_peak > @most_below_peak {
    @most_below_peak = @below_peak
    if @words_since_peak > max_burst_words { return :lost }
  }

  if @words_since_peak > max_unsure_words { :lost } else { :unsure }
}

// Where the pattern is sparse, the first six words of a dead line can be clear. One more leaves
// room for a few right bits among them.
const max_falsely_clear_words = 7

// How long any trouble may have lasted that isn't known to be over after `size` bits, whose first
// word is clear. A dead line has no clean word, so it goes back to the last that's clear and clean.
pub fn open_bits(received: [u64], sent: [u64], size: Size) -> Size {
  falsely_clear_bits = 64 * max_falsely_clear_words
  var trouble = Trouble.new(), from = -falsely_clear_bits, is_open = false
  for at in 0..size by 64 {
    wrong = (received[at / 64] ^ sent[at / 64]) & compare.first_bits(min(size - at, 64))
    is_clear = (size - at >= 64 and trouble.add_word(wrong.count_ones()) is :clear) or at == 0
    if is_clear {
      from = if wrong == 0 { at } else { max(from, at - falsely_clear_bits) }
    }

    is_open = wrong != 0 or (is_open and not is_clear)
  }

  if is_open { size - from } else { 0 }
}
