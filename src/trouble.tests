// A word with 16 errors neither fits nor misfits, so it never settles the trouble before it.
test "trouble that isn't known to be over is a loss after 5,504 bits" {
  var trouble = Trouble.new()
  expect trouble.add_word(32) == :unsure
  for _ in 1..5504 / 64 { expect trouble.add_word(16) == :unsure }
  expect trouble.add_word(16) == :lost
}
