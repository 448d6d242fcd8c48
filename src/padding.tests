test start {
  []              => 0
  [0, 0]          => 0
  [0, 0, 1]       => 3
  [0, 7, 0, 1, 0] => 4
}

test "padding goes back to the last byte that isn't zero, wherever that is in a row" {
  (before, after) = (each(0, 1, 600), each(0..2 * row_bytes + 2))
  bytes = List.filled(before, u8(0)) + [each(u8(1), u8(128))] + List.filled(after, u8(0))
  expect start(bytes) == before + 1 and start(bytes[before + 1..]) == 0
}
