// Measures how long trouble lasts, without taking chance agreement for the pattern's return.
//
// The errors of a dead line or of a jump are themselves a stretch of the pattern, so there are few
// of them wherever that's sparse. PRBS31 is the worst, and the figures for chance here are the most
// that it gives anywhere in its period. Several jumps in a row can go beyond those, so they're
// recognized by the shape of their errors.
import ./compare
import ./prbs { Prbs }

// Trouble that lasts longer than this is a loss of alignment, and no longer a burst.
const max_burst_words = 64

// So is trouble that isn't known to be over after this many words. Chance can hide the last 26
// words of a dropout, and more if a few dozen bits beside them are right.
const max_unsure_words = 86

// And so is trouble that lasts longer than this, if its errors are counted warily.
// It's 13 words short of 6,000 bits, since noise can disguise some.
const max_wary_words = 80

// Agreement that chance doesn't reach. It gives a strict score of 82, and a loose one of 224.
const strict_bar = 96
const loose_bar = 256

inline fn word_fit(errors: Int) -> Int { compare.fit_score(64, errors) }

// Whether a word with these wrong bits comes from a dead line or from elsewhere in the pattern. Its
// errors then obey the sequence's rule, apart from any stray bit. Noise does that in at most 2
// words of 10,000.
//
// It's looser than the test in `diagnosis.slip_cost`, since a stray bit mustn't hide a loss. In
// return, a `WaryCount` doesn't trust one such word on its own.
inline fn is_foreign(wrong: u64, prbs: Prbs) -> Bool {
  wrong.count_ones() > 4 * prbs.breaks(wrong).count_ones()
}

// Counts each word's errors warily. A foreign word is taken to be at least half wrong, and the more
// so the better it seems to fit, which outweighs any words beside it that aren't recognized.
pub type WaryCount {
  prbs: Prbs,
  recent: u8 = 0,  // A bit for each of the last eight words, which is set if it was foreign.
}

pub fn WaryCount.new(prbs: Prbs) -> WaryCount { WaryCount { prbs } }

pub inline fn WaryCount.next(edit self, wrong: u64) -> Int {
  (errors, is_suspect) = (wrong.count_ones(), is_foreign(wrong, @prbs))

  // One on its own may be noise.
  is_borne_out = is_suspect and @recent != 0
  @recent = (@recent <<% 1) | u8(is_suspect)
  if is_borne_out { max(errors, 64 - errors) } else { errors }
}

// How well the latest words agree with an alignment. A right bit adds 1 to each score, and neither
// goes below 0.
pub type Agreement {
  strict: Int = 0,  // It grows while under an eighth of the bits are wrong.
  loose: Int = 0,   // It grows while under a quarter are.
}

pub fn Agreement.new() -> Agreement { Agreement {} }

pub inline fn Agreement.add_word(edit self, errors: Int) {
  @strict = max(@strict + 64 - 8 * errors, 0)
  @loose = max(@loose + word_fit(errors), 0)
}

pub inline fn Agreement.is_beyond_chance(self) -> Bool {
  @strict >= strict_bar or @loose >= loose_bar
}

// Twice the bar leaves room for a few dozen right bits on top of chance. Three clean words reach
// it, and any 256 clean bits have those.
inline fn Agreement.ends_trouble(self) -> Bool {
  @strict >= 2 * strict_bar or @loose >= 2 * loose_bar
}

// Whether the link is known to carry the pattern up to the latest word, or known to have lost it.
pub type Standing = clear | unsure | lost

// The words since they were last clear. Trouble runs from the peak of their fit score to its lowest
// point, so words in its midst that happen to fit neither end it nor shorten it.
type Spell {
  agreement: Agreement = Agreement {},
  words_since_peak: Size = 0,
  length: Size = 0,  // The words from the peak to the lowest point.
  below_peak: Int = 0,
  most_below_peak: Int = 0,
}

inline fn Spell.add_word(edit self, errors: Int) {
  @agreement.add_word(errors)
  if @agreement.ends_trouble() {
    // The next word is clear too if it's nearly clean, but no more credit than that is kept.
    self = Spell { agreement: Agreement { strict: 2 * strict_bar } }
    return
  }

  @words_since_peak += 1
  @below_peak -= word_fit(errors)
  if @below_peak <= 0 {
    self = Spell { agreement: @agreement }
  } else if @below_peak > @most_below_peak {
    (@most_below_peak, @length) = (@below_peak, @words_since_peak)
  }
}

// The same words, with their errors counted plainly and warily. The first tells a burst from a
// loss, and the second keeps a long loss from passing for less.
pub type Trouble { count: WaryCount, plain: Spell = Spell {}, wary: Spell = Spell {} }

pub fn Trouble.new(prbs: Prbs) -> Trouble { Trouble { count: WaryCount.new(prbs) } }

// Takes the next word's wrong bits.
pub inline fn Trouble.add_word(edit self, wrong: u64) -> Standing {
  @plain.add_word(wrong.count_ones())
  @wary.add_word(@count.next(wrong))
  is_lost = @plain.length > max_burst_words
    or @plain.words_since_peak > max_unsure_words
    or @wary.length > max_wary_words

  // Foreign words can look clear by the plain count, so only the wary one is asked.
  if is_lost { :lost } else if @wary.agreement.ends_trouble() { :clear } else { :unsure }
}

// Where the pattern is sparse, the first six words of a dead line can be clear. One more leaves
// room for a few right bits among them.
const max_falsely_clear_words = 7

// How long any trouble may have lasted that isn't known to be over after `size` bits, whose first
// word is clear. A dead line has no clean word, so it goes back to the last that's clear and clean.
//
// Only the verdict on padding needs this. A link may have died where that trouble began, so it's
// added to the padding's length. Without padding, an ending is judged by its last 64 bits alone.
pub fn open_bits(received: [u64], sent: [u64], size: Size, prbs: Prbs) -> Size {
  falsely_clear_bits = 64 * max_falsely_clear_words
  var trouble = Trouble.new(prbs), from = -falsely_clear_bits, is_open = false
  for at in 0..size by 64 {
    wrong = (received[at / 64] ^ sent[at / 64]) & compare.first_bits(min(size - at, 64))
    is_clear = (size - at >= 64 and trouble.add_word(wrong) is :clear) or at == 0
    if is_clear {
      from = if wrong == 0 { at } else { max(from, at - falsely_clear_bits) }
    }

    is_open = wrong != 0 or (is_open and not is_clear)
  }

  if is_open { size - from } else { 0 }
}
