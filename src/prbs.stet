// The pseudorandom binary sequences that links are tested with.
//
// Bits are kept 64 to a word, with the earliest in the highest place.
import ./compare { is_one }

part proofs/prbs, proofs/jumps

// Each bit of a sequence is the exclusive-or of the bits that came `degree` and `tap` places before
// it. Squaring a polynomial over GF(2) doubles its exponents, so the same holds if both distances
// are multiplied by a power of two. `scale` is the largest that keeps them within one word.
pub table Prbs | degree: Int | tap: Int | scale: Int {
  prbs7        | 7           | 6        | 8
  prbs9        | 9           | 5        | 4
  prbs11       | 11          | 9        | 4
  prbs15       | 15          | 14       | 4
  prbs23       | 23          | 18       | 2
  prbs31       | 31          | 28       | 2
}

// The number of bits after which the sequence repeats.
pub fn Prbs.period(self) -> Int { (1 << @degree) - 1 }

// What the claims mean by a sequence: a shift register that holds its latest 64 bits, and takes in
// one more.
spec fn Prbs.shifted_once(self, word: u64) -> u64 {
  opaque

  (word <<% 1) | (if is_one(word, 64 - @degree) != is_one(word, 64 - @tap) { 1 } else { 0 })
}

spec fn Prbs.shifted(self, word: u64, times: Int) -> u64 {
  if times <= 0 { word } else { @shifted_once(@shifted(word, times - 1)) }
}

// Whether the bits of a word obey the sequence's rule among themselves.
spec fn Prbs.is_obeyed_by(self, word: u64) -> Bool {
  every at in @degree..64 {
    is_one(word, at) == (is_one(word, at - @degree) != is_one(word, at - @tap))
  }
}

// Moves 64 bits of the sequence on by one bit.
fn Prbs.next_bit(self, word: u64) -> u64 {
  claim result == @shifted_once(word)

  (word <<% 1) | (((word >> (@degree - 1)) ^ (word >> (@tap - 1))) & 1)
}

// Moves it on by 16 bits at once, which it can since no scaled tap is under 16.
inline fn Prbs.next_16_bits(self, word: u64) -> u64 {
  claim if @is_obeyed_by(word) { result == @shifted(word, 16) } by { shifts_at_once(self, word) }

  (far, near) = (@degree * @scale - 16, @tap * @scale - 16)
  (word <<% 16) | (((word >> far) ^ (word >> near)) & 0xffff)
}

// Returns the 64 bits that follow these.
fn Prbs.next_word(self, word: u64) -> u64 {
  proved require @is_obeyed_by(word)
  claim result == @shifted(word, 64)

  var next = word
  for quarter in 0..4 {
    invariant next == @shifted(word, 16 * quarter)

    proof shifts_add_up(self, word, 16 * quarter, 16)
    proof stays_obeyed(self, word, 16 * quarter)
    next = @next_16_bits(next)
  }

  next
}

// What the transmitter sends.
pub data Pattern { prbs: Prbs, is_inverted: Bool = false }

pub fn Pattern.inversion(self) -> u64 {
  if @is_inverted { u64.max_value() } else { 0 }
}

// A place in a pattern. `word` is the 64 bits that start there, before any inversion.
pub type Phase { pub readonly pattern: Pattern, word: u64 }
  claim @pattern.prbs.is_obeyed_by(@word)
  // A dead line obeys the rule too, but no capture is ever compared with one.
  claim @word != 0

// The place that's this many bits later.
pub spec fn Phase.after(self, bits: Int) -> Phase {
  opaque

  claim result.pattern == @pattern

  stays_obeyed(@pattern.prbs, @word, bits)
  never_dies(@pattern.prbs, @word, bits)
  Phase { pattern: @pattern, word: @pattern.prbs.shifted(@word, bits) }
}

// The 64 bits that are sent from bit `at` on.
pub spec fn Phase.bits_from(self, at: Int) -> u64 {
  opaque

  word = @pattern.prbs.shifted(@word, at)
  if @pattern.is_inverted { ~word } else { word }
}

// The bit that's sent this many bits later.
pub spec fn Phase.bit(self, at: Int) -> Bool { is_one(@bits_from(at), 0) }

// From any phase, each bit is what the sequence's polynomial makes of those before it.
pub proof fn bits_obey_the_polynomial(phase: Phase, at: Int) {
  spec prbs = phase.pattern.prbs

  require at >= prbs.degree

  claim phase.bit(at)
    == ((phase.bit(at - prbs.degree) != phase.bit(at - prbs.tap)) != phase.pattern.is_inverted)

  rule_for_bits(phase, prbs.degree, prbs.tap, at)
}

// Whether the first `count` of these words are the pattern from here on.
pub spec fn Phase.begins(self, words: [u64], count: Int) -> Bool {
  count <= words.size and every i in 0..count { words[i] == @bits_from(64 * i) }
}

// Position 0, which is the start of the sequence's longest run of ones.
pub fn Pattern.origin(self) -> Phase {
  claim result.pattern == self
  claim every at in 0..@prbs.degree { result.bit(at) != @is_inverted } by {
    bit_of_word(result, 0, at)
  }

  var word = u64(@prbs.period())
  for known in @prbs.degree..64 {
    invariant ends_obeying(@prbs, word, known)
    invariant every at in 64 - known..64 - known + @prbs.degree { is_one(word, at) }

    proof bits_after_shift(@prbs, word)
    word = @prbs.next_bit(word)
  }

  prove is_one(word, 0)
  Phase { pattern: self, word }
}

// Fills `words` with the pattern from here on.
pub simd fn Phase.fill(self, edit words: [u64]) {
  claim @begins(words, words.size)

  prbs = @pattern.prbs
  inversion = @pattern.inversion()
  var word = @word
  for i in 0..min(prbs.degree, words.size) {
    invariant word == prbs.shifted(@word, 64 * i) and @begins(words, i)

    proof stays_obeyed(prbs, @word, 64 * i)
    proof shifts_add_up(prbs, @word, 64 * i, 64)
    prove (word ^ inversion) == @bits_from(64 * i)
    words[i] = word ^ inversion
    word = prbs.next_word(word)
  }

  // From here the rule is applied to whole words, and then to rows of eight words.
  (far, near) = (prbs.degree, prbs.tap)
  var at = max(min(8 * far, words.size), far)
  for i in far..at {
    invariant @begins(words, min(i, words.size))

    proof rule_for_words(self, i)
    words[i] = words[i - far] ^ words[i - near] ^ inversion
  }

  while at + 8 <= words.size {
    invariant @begins(words, min(at, words.size))
      and at >= far
      and (at >= 8 * far or at >= words.size)

    prove every i in at..at + 8 {
      @bits_from(64 * i) == (words[i - 8 * far] ^ words[i - 8 * near] ^ inversion)
    } by {
      rule_for_rows(self, i)
    }

    var row = [u64(0); 8]
    for k in 0..8 {
      row[k] = words[at - 8 * far + k] ^ words[at - 8 * near + k] ^ inversion
    }

    for k in 0..8 { words[at + k] = row[k] }
    at += 8
  }

  for i in at..words.size {
    invariant @begins(words, min(i, words.size))

    proof rule_for_words(self, i)
    words[i] = words[i - far] ^ words[i - near] ^ inversion
  }
}

// Has a 1 for each bit of a word that breaks the sequence's rule, given the bits before it there.
pub inline fn Prbs.breaks(self, word: u64) -> u64 {
  (word ^ (word >> @tap) ^ (word >> @degree)) <<% @degree
}

// Whether the pattern has these 64 bits anywhere.
pub inline fn Pattern.has(self, bits: u64) -> Bool {
  claim if result {
    @prbs.is_obeyed_by(bits ^ @inversion()) and bits != @inversion()
  }

  word = bits ^ @inversion()

  // A dead line obeys the rule too, but it's no part of the sequence.
  (@prbs.breaks(word) == 0) & (word != 0)
}

// Returns the place where the pattern has these 64 bits, or none if it never does.
pub fn Pattern.phase_of(self, bits: u64) -> Phase? {
  claim if result is some(phase) { phase.pattern == self and phase.bits_from(0) == bits }

  if @has(bits) { Phase { pattern: self, word: bits ^ @inversion() } } else { none }
}

// The index of the first of these words that the pattern has.
pub simd fn Pattern.find_word(self, words: [u64]) -> Size? {
  claim if result is some(index) { index < words.size }

  for i, word in words {
    if @has(word) { return i }
  }

  none
}

// Polynomials over GF(2) are bit masks, reduced by the sequence's own. Then x^n stands for moving
// n bits on, which takes about log n steps to work out.
fn Prbs.modulus(self) -> u64 { (u64(1) << @degree) | (u64(1) << (@degree - @tap)) | 1 }

fn Prbs.multiply(self, a: u64, b: u64) -> u64 {
  proved require is_reduced(self, a), is_reduced(self, b)
  claim is_reduced(self, result) and is_product(self, result, a, b)

  modulus = @modulus()
  var product: u64 = 0
  for j in reverse 0..@degree {
    invariant is_reduced(self, product) and is_product(self, product, a, b >> j)

    spec before = product
    product = product << 1
    if (product >> @degree) != 0 { product ^= modulus }
    if ((b >> j) & 1) == 1 { product ^= a }
    proof multiplies_one_more(self, before, a, b, j, product)
  }

  product
}

// The polynomial that moves this many bits on, or back.
fn Prbs.power_of_x(self, exponent: Size, is_backward: Bool = false) -> u64 {
  claim is_reduced(self, result) and moves(self, result, exponent, is_backward)

  // Going back by powers of 1 / x takes far fewer steps than going round the period.
  base = if is_backward { @modulus() >> 1 } else { 2 }
  var power: u64 = 1
  proof first_moves(self, is_backward)
  for j in reverse 0..u64(exponent).bit_width() {
    // So far it moves by the exponent's highest bits.
    invariant is_reduced(self, power) and moves(self, power, exponent >> j, is_backward)

    spec (half, done) = (power, exponent >> (j + 1))
    prove (exponent >> j) == 2 * done + ((exponent >> j) & 1) and done >= 0
    power = @multiply(power, power)
    proof moves_add_up(self, power, half, half, done, done, is_backward)
    if ((exponent >> j) & 1) == 1 {
      spec square = power
      power = @multiply(power, base)
      proof moves_add_up(self, power, square, base, 2 * done, 1, is_backward)
    }
  }

  power
}

fn Prbs.jump(self, word: u64, power: u64) -> u64 {
  claim if is_reduced(self, power) { result == applied(self, power, word) }

  var sum: u64 = 0, moved = word
  for j in 0..@degree {
    invariant (sum ^ applied(self, power >> j, moved)) == applied(self, power, word)

    proof applies_lowest_term(self, power, j, moved, sum)
    if ((power >> j) & 1) == 1 { sum ^= moved }
    moved = @next_bit(moved)
  }

  sum
}

// The place that's `bits` later in the pattern, or earlier if that's negative.
pub fn Phase.moved_by(self, bits: Int) -> Phase {
  claim result.pattern == @pattern
  claim if bits >= 0 { result == @after(bits) } else { result.after(-bits) == self }

  prbs = @pattern.prbs
  power = prbs.power_of_x(bits.abs(), bits < 0)
  proof lands(prbs, @word, power, bits.abs(), bits < 0)
  Phase { ..self, word: prbs.jump(@word, power) }
}

// Goes on from `word` to each place where seven ones begin, until `visit` gives an answer. It's
// passed the `degree` bits that identify the place, and how far on that is.
inline fn Prbs.walk_marks<T>(self, word: u64, visit: fn(u32, Int) -> T?) -> T {
  var here = word, distance = 0
  loop {
    twos = here & (here <<% 1)
    fours = twos & (twos <<% 2)
    var marks = (fours & (fours <<% 3)) >> 32
    while marks != 0 {
      at = marks.leading_zeros() - 32
      if visit(u32((here <<% at) >> (64 - @degree)), distance + at) is some(answer) {
        return answer
      }

      marks ^= u64(1) << (31 - at)
    }

    here = @next_16_bits(@next_16_bits(here))
    distance += 32
  }
}

// The positions of some marks that are spread evenly over the sequence.
fn Prbs.landmarks(self) -> Map<u32, u32> {
  count = @period().isqrt() / 32 + 1
  stride = @period() / count
  power = @power_of_x(stride)
  var positions = Map<u32, u32>(), word = Pattern { prbs: self }.origin().word
  for i in 0..count {
    (mark, distance) = @walk_marks(word, (mark, distance) => some((mark, distance)))
    positions[mark] = u32((i * stride + distance) % @period())
    word = @jump(word, power)
  }

  positions
}

const landmarks: List<Map<u32, u32>> = Prbs.all.map(prbs => prbs.landmarks())

// How many bits this is after the origin. It's a discrete logarithm, found by going on to the next
// landmark, which is about a million bits in the longest sequence.
pub fn Phase.position(self) -> Int {
  prbs = @pattern.prbs
  positions = landmarks[Int(prbs)]
  prbs.walk_marks(@word, (mark, distance) => {
    positions.get(mark).map(position => (Int(position) - distance).floor_mod(prbs.period()))
  })
}
