// A word with 16 errors neither fits nor misfits, so it never settles the trouble before it.
test "trouble that isn't known to be over is a loss after 5,504 bits" {
  var trouble = Trouble.new()
  expect trouble.add_word(32) == :unsure
  for _ in 1..5504 / 64 { expect trouble.add_word(16) == :unsure }
  expect trouble.add_word(16) == :lost
}

// The bits from `from` to `to` are wrong.
fn open_bits_after(from: Size, to: Size, size: Size) -> Size {
  var received = [u64(0); 16]
  for at in from..to { received[at / 64] |= u64(1) << (63 - at % 64) }
  open_bits(received, [u64(0); 16], size)
}

test open_bits_after {
  0, 0, 1000       => 0
  1000, 1024, 1000 => 0
  999, 1000, 1000  => 104
  320, 1000, 1000  => 744
  320, 640, 831    => 575
  320, 640, 832    => 0
}

test "amid light noise, open trouble goes back to a clean word, or as far as a dead line could" {
  var received = [u64(1); 16]
  expect open_bits(received, [u64(0); 16], 1024) == 512
  received[12] = 0
  expect open_bits(received, [u64(0); 16], 1024) == 256
}
