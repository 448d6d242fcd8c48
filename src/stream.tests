import random
import system { FakeDisk, FakeStdin }
import ./links
import ./model
import ./prbs { Pattern }

with Fs, Disk, FileInfo, FileControl = FakeDisk.new(), Stdin = FakeStdin.new([])

test "zeros that were held back are all checked, even if they don't fit in the buffer" {
  var rng = random.new(1)
  setup = Setup { pattern: Pattern { prbs: :prbs7 }, is_padded: true }
  dead = links.clean_capture(setup, 500, edit rng)
    + List.filled(fresh_at + each(-501, -500, -499, fresh_at), u8(0))
  back = links.clean_capture(setup, 500, edit rng) + [0]
  Stdin.after(1ms, dead)
  Stdin.after(2ms, back)
  model.expect_account(track(:pipe("standard input"), setup), dead + back)

  Fs.files["capture"] = dead + back
  model.expect_account(track(:reader(io.reader("capture")), setup), dead + back)
}
