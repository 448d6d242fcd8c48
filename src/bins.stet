// Sorts the wrong bits of a piece of the capture by the second that they're in.
import ./compare { first_bits }
import ./line_rate { LineRate }

pub data Bin { second: Size, errors: Size }

// With no rate, it stays empty.
pub type Bins {
  pub readonly rate: LineRate?,
  pub readonly filled: List<Bin> = [],  // One for each second with a wrong bit, in order.
}

pub spec fn Bins.errors(self) -> Int { @filled.sum(bin => bin.errors) }

// Whether these are the `earlier` bins with this many errors more.
pub spec fn Bins.adds(self, earlier: Bins, errors: Int) -> Bool {
  @rate == earlier.rate and if @rate is not none { @errors() == earlier.errors() + errors }
}

pub fn Bins.new(rate: LineRate?) -> Bins { Bins { rate } }

// Notes the `errors` in the `size` bits from position `start` of the capture. `wrong` gives the
// wrong bits of a word of those, and isn't needed for the last second that they reach.
pub inline fn Bins.add(edit self, start: Size, size: Size, errors: Size, wrong: fn(Size) -> u64) {
  claim @adds(old self, errors)

  rate = @rate else return
  var at: Size = 0, left: Size = errors
  while left > 0 {
    second = rate.second_of(start + at)
    end = rate.start_of(second + 1) - start
    if end >= size { return @put(second, left) }

    found = count_between(at, end, wrong)
    @put(second, found)
    left -= found

    // At a low rate, there can be many seconds before the next wrong bit.
    if left > 0 { at = first_wrong_from(end, wrong) }
  }
}

inline fn first_wrong_from(from: Size, wrong: fn(Size) -> u64) -> Size {
  var word = from / 64, found = wrong(from / 64) & ~first_bits(from % 64)
  while found == 0 {
    word += 1
    found = wrong(word)
  }

  64 * word + found.leading_zeros()
}

inline fn count_between(from: Size, to: Size, wrong: fn(Size) -> u64) -> Size {
  var errors = 0
  for word in from / 64..to / 64 { errors += wrong(word).count_ones() }
  errors
    + (wrong(to / 64) & first_bits(to % 64)).count_ones()
    - (wrong(from / 64) & first_bits(from % 64)).count_ones()
}

fn Bins.put(edit self, second: Size, errors: Size) {
  claim @adds(old self, errors)

  if @filled.last()?.second == second {
    @filled[@filled.size - 1].errors += errors
  } else if errors > 0 {
    @filled.push(Bin { second, errors })
  }
}
