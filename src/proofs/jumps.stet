// Why a power of x moves a sequence on by that many bits.
part of prbs

spec fn is_reduced(prbs: Prbs, polynomial: u64) -> Bool { (polynomial >> prbs.degree) == 0 }

// What a polynomial makes of a word, if x stands for one shift.
spec fn applied(prbs: Prbs, polynomial: u64, word: u64) -> u64 {
  decreases polynomial

  if polynomial == 0 { return 0 }
  term(polynomial, word) ^ prbs.shifted_once(applied(prbs, polynomial >> 1, word))
}

spec fn term(polynomial: u64, word: u64) -> u64 {
  if (polynomial & 1) == 1 { word } else { 0 }
}

spec fn is_product(prbs: Prbs, product: u64, a: u64, b: u64) -> Bool {
  every word: u64 {
    if prbs.is_obeyed_by(word) {
      applied(prbs, product, word) == applied(prbs, b, applied(prbs, a, word))
    }
  }
}

spec fn is_moved(prbs: Prbs, from: u64, to: u64, bits: Int, is_backward: Bool) -> Bool {
  if is_backward { prbs.shifted(to, bits) == from } else { prbs.shifted(from, bits) == to }
}

spec fn moves(prbs: Prbs, polynomial: u64, bits: Int, is_backward: Bool) -> Bool {
  every word: u64 {
    if prbs.is_obeyed_by(word) {
      is_moved(prbs, word, applied(prbs, polynomial, word), bits, is_backward)
    }
  }
}

proof fn shift_is_linear(prbs: Prbs, a: u64, b: u64) {
  claim prbs.shifted_once(a ^ b) == (prbs.shifted_once(a) ^ prbs.shifted_once(b))
  claim prbs.shifted_once(0) == 0
}

proof fn by_horner(prbs: Prbs, polynomial: u64, word: u64) {
  claim applied(prbs, polynomial, word)
    == (term(polynomial, word) ^ prbs.shifted_once(applied(prbs, polynomial >> 1, word)))
}

proof fn sums_apply(prbs: Prbs, a: u64, b: u64, word: u64) {
  decreases a + b
  claim applied(prbs, a ^ b, word) == (applied(prbs, a, word) ^ applied(prbs, b, word))

  if a != 0 and b != 0 {
    (rest_a, rest_b) = (applied(prbs, a >> 1, word), applied(prbs, b >> 1, word))
    sums_apply(prbs, a >> 1, b >> 1, word)
    prove ((a ^ b) >> 1) == ((a >> 1) ^ (b >> 1)) by bits
    prove applied(prbs, (a ^ b) >> 1, word) == (rest_a ^ rest_b)
    by_horner(prbs, a ^ b, word)
    by_horner(prbs, a, word)
    by_horner(prbs, b, word)
    shift_is_linear(prbs, rest_a, rest_b)
  }
}

proof fn commutes_with_shift(prbs: Prbs, polynomial: u64, word: u64) {
  decreases polynomial
  claim applied(prbs, polynomial, prbs.shifted_once(word))
    == prbs.shifted_once(applied(prbs, polynomial, word))

  shift_is_linear(
    prbs,
    term(polynomial, word),
    prbs.shifted_once(applied(prbs, polynomial >> 1, word)),
  )
  if polynomial != 0 { commutes_with_shift(prbs, polynomial >> 1, word) }
}

proof fn applied_obeys(prbs: Prbs, polynomial: u64, word: u64) {
  require prbs.is_obeyed_by(word)
  decreases polynomial
  claim prbs.is_obeyed_by(applied(prbs, polynomial, word))

  if polynomial != 0 {
    rest = applied(prbs, polynomial >> 1, word)
    applied_obeys(prbs, polynomial >> 1, word)
    one_shift(prbs, rest)
    rule_is_linear(prbs, term(polynomial, word), prbs.shifted_once(rest))
  }
}

proof fn applies_lowest_term(prbs: Prbs, power: u64, j: Int, word: u64, sum: u64) {
  require 0 <= j < 63
  claim (sum ^ applied(prbs, power >> j, word))
    == ((sum ^ term(power >> j, word)) ^ applied(prbs, power >> (j + 1), prbs.shifted_once(word)))

  prove (power >> j >> 1) == (power >> (j + 1)) by bits

  by_horner(prbs, power >> j, word)
  commutes_with_shift(prbs, power >> (j + 1), word)
}

proof fn one_term_shifts(prbs: Prbs, exponent: Int, word: u64) {
  require 0 <= exponent < 64
  claim applied(prbs, u64(1) <<% exponent, word) == prbs.shifted(word, exponent)

  by_horner(prbs, u64(1) <<% exponent, word)
  shift_is_linear(prbs, 0, 0)
  if exponent > 0 {
    one_term_shifts(prbs, exponent - 1, word)
    prove (u64(1) <<% exponent >> 1) == (u64(1) <<% (exponent - 1)) by bits
    prove ((u64(1) <<% exponent) & 1) == 0 by bits
  }
}

// That's just the sequence's rule.
proof fn modulus_gives_zero(prbs: Prbs, word: u64) {
  require prbs.is_obeyed_by(word)
  claim applied(prbs, prbs.modulus(), word) == 0

  (far, near) = (u64(1) <<% prbs.degree, u64(1) <<% (prbs.degree - prbs.tap))
  prove prbs.modulus() == ((far ^ near) ^ 1)
  sums_apply(prbs, far ^ near, 1, word)
  sums_apply(prbs, far, near, word)
  one_term_shifts(prbs, prbs.degree, word)
  one_term_shifts(prbs, prbs.degree - prbs.tap, word)
  rule_for_shifts(prbs, word, prbs.degree, prbs.tap, prbs.degree)
}

proof fn multiplies_one_more(prbs: Prbs, product: u64, a: u64, b: u64, j: Int, next: u64) {
  require 0 <= j < 63, is_reduced(prbs, a), is_reduced(prbs, product)
  require is_product(prbs, product, a, b >> (j + 1))

  spec doubled = product <<% 1
  spec reduced = if (doubled >> prbs.degree) != 0 { doubled ^ prbs.modulus() } else { doubled }

  require next == (reduced ^ term(b >> j, a))

  claim is_reduced(prbs, next)
  claim is_product(prbs, next, a, b >> j)

  prove (doubled >> 1) == product and (doubled & 1) == 0
  prove (b >> j >> 1) == (b >> (j + 1)) by bits
  prove every word: u64 {
    if prbs.is_obeyed_by(word) {
      applied(prbs, next, word) == applied(prbs, b >> j, applied(prbs, a, word))
    }
  } by {
    by_horner(prbs, doubled, word)
    sums_apply(prbs, doubled, prbs.modulus(), word)
    modulus_gives_zero(prbs, word)
    prove applied(prbs, reduced, word) == prbs.shifted_once(applied(prbs, product, word))
    sums_apply(prbs, reduced, term(b >> j, a), word)
  }
}

proof fn first_moves(prbs: Prbs, is_backward: Bool) {
  spec base = if is_backward { prbs.modulus() >> 1 } else { u64(2) }
  claim is_reduced(prbs, 1) and is_reduced(prbs, base)
  claim moves(prbs, 1, 0, is_backward) and moves(prbs, base, 1, is_backward)

  prove every word: u64 { applied(prbs, 1, word) == word } by { one_term_shifts(prbs, 0, word) }
  prove every word: u64 {
    if prbs.is_obeyed_by(word) {
      is_moved(prbs, word, applied(prbs, base, word), 1, is_backward)
    }
  } by {
    modulus_gives_zero(prbs, word)
    back = applied(prbs, prbs.modulus() >> 1, word)
    prove (word ^ prbs.shifted_once(back)) == 0
    prove prbs.shifted_once(back) == word
  }
}

proof fn moves_add_up(
  prbs: Prbs,
  product: u64,
  a: u64,
  b: u64,
  first: Int,
  more: Int,
  is_backward: Bool,
) {
  require is_product(prbs, product, a, b), first >= 0, more >= 0
  require moves(prbs, a, first, is_backward), moves(prbs, b, more, is_backward)
  claim moves(prbs, product, first + more, is_backward)

  prove every word: u64 {
    if prbs.is_obeyed_by(word) {
      is_moved(prbs, word, applied(prbs, product, word), first + more, is_backward)
    }
  } by {
    applied_obeys(prbs, a, word)
    shifts_add_up(prbs, word, first, more)
    shifts_add_up(prbs, applied(prbs, product, word), more, first)
  }
}

proof fn never_dies(prbs: Prbs, word: u64, times: Int) {
  require prbs.is_obeyed_by(word)
  claim (prbs.shifted(word, times) == 0) == (word == 0)

  if times > 0 {
    before = prbs.shifted(word, times - 1)
    never_dies(prbs, word, times - 1)
    stays_obeyed(prbs, word, times - 1)
    prove is_one(before, prbs.degree)
      == (is_one(before, 0) != is_one(before, prbs.degree - prbs.tap))
    prove before == 0 or prbs.shifted_once(before) != 0 by { cases prbs }
  }
}

proof fn lands(prbs: Prbs, word: u64, power: u64, bits: Int, is_backward: Bool) {
  require prbs.is_obeyed_by(word), word != 0, moves(prbs, power, bits, is_backward)

  spec landed = applied(prbs, power, word)
  claim prbs.is_obeyed_by(landed)
    and landed != 0
    and is_moved(prbs, word, landed, bits, is_backward)

  applied_obeys(prbs, power, word)
  never_dies(prbs, word, bits)
}
