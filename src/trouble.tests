import ./prbs { Pattern }
import ./samples { flip, words_from }

// A word with 16 errors neither fits nor misfits, so it never settles the trouble before it.
test "trouble that isn't known to be over is a loss after 5,504 bits" {
  var trouble = Trouble.new(:prbs31)
  expect trouble.add_word(0xffff_ffff) == :unsure
  for _ in 1..5504 / 64 { expect trouble.add_word(0xffff) == :unsure }
  expect trouble.add_word(0xffff) == :lost
}

// The errors of a dead line in PRBS31's sparsest stretch. There are only three.
fn sparse_errors() -> u64 {
  words_from(Pattern { prbs: :prbs31 }.origin().moved_by(262_137), 1)[0]
}

test "after one foreign word, 5,120 bits of them are a loss, however few errors they have" {
  var trouble = Trouble.new(:prbs31)
  wrong = sparse_errors()
  expect wrong.count_ones() == 3
  for _ in 0..1 + 5120 / 64 { expect trouble.add_word(wrong) == :unsure }
  expect trouble.add_word(wrong) == :lost
}

// The bits from `from` to `to` are wrong.
fn open_bits_after(from: Size, to: Size, size: Size) -> Size {
  var received = [u64(0); 16]
  for at in from..to { flip(edit received, at) }
  open_bits(received, [u64(0); 16], size, :prbs31)
}

test open_bits_after {
  0, 0, 1000       => 0
  1000, 1024, 1000 => 0
  999, 1000, 1000  => 104
  320, 1000, 1000  => 744
  320, 640, 831    => 575
  320, 640, 832    => 0
}

test "amid light noise, open trouble goes back to a clean word, or as far as a dead line could" {
  var received = [u64(1); 16]
  expect open_bits(received, [u64(0); 16], 1024, :prbs31) == 512
  received[12] = 0
  expect open_bits(received, [u64(0); 16], 1024, :prbs31) == 256
}
