// The account of a capture's bits. It only grows at its end, so no bit can be entered twice.
import ./compare { Errors }

pub type Tally {
  pub readonly received: Size = 0,
  pub readonly correct: Size = 0,
  pub readonly wrong: Errors = Errors {},
  pub readonly unaligned: Size = 0,
}
  // Every received bit is counted once, as correct, wrong or unaligned.
  claim @correct + @wrong.zero_to_one + @wrong.one_to_zero + @unaligned == @received

pub fn Tally.new() -> Tally { Tally {} }

// The bits that were compared with the pattern.
pub fn Tally.compared(self) -> Size { @received - @unaligned }

pub fn Tally.add_compared(edit self, size: Size, errors: Errors) {
  require errors.total() <= size
  claim @received == old @received + size and @unaligned == old @unaligned
  claim @wrong.zero_to_one == old @wrong.zero_to_one + errors.zero_to_one
  claim @wrong.one_to_zero == old @wrong.one_to_zero + errors.one_to_zero

  @received += size
  @correct += size - errors.total()
  @wrong.zero_to_one += errors.zero_to_one
  @wrong.one_to_zero += errors.one_to_zero
}

pub fn Tally.add_unaligned(edit self, size: Size) {
  claim @received == old @received + size and @unaligned == old @unaligned + size
  claim @wrong == old @wrong

  @received += size
  @unaligned += size
}

test "each bit is entered in one column" {
  var tally = Tally.new()
  tally.add_unaligned(7)
  tally.add_compared(100, Errors { zero_to_one: 2, one_to_zero: 3 })
  expect (tally.received, tally.correct, tally.wrong.total(), tally.unaligned) == (107, 95, 5, 7)
  expect tally.compared() == 100
}
