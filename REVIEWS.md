# Reviews

## 2027-01-08, of commit 899223e

There are two bugs. Both are false passes, and both need one of PRBS31's sparse stretches. I found
no wrong count, no panic, and no bug in `--padded` or `--line-rate`.

### Bugs

**1. A link that doesn't carry the pattern for 6,200 bits passes.** It's dead for 3,000 bits, comes
back elsewhere in the pattern for 3,200, and then returns to its alignment.

    { bert generate --start 32 --bytes 32744
      head -c 375 /dev/zero
      bert generate --start 276229228 --bytes 400
      bert generate --start 268184 --bytes 40000000
    } | bert check - -t 1e-5

- The right answer is `FAIL: the link lost alignment`. Rule 7 in NOTES.md says that a link that
  stops carrying the pattern for 6,000 bits never passes, wherever in the pattern that happens, and
  rule 4 excuses only about 5,600.
- The program gave PASS and exit code 0, with no loss, no unaligned bit and 2,180 wrong bits, from
  bit 261,952 to bit 268,148. A file gets the same.
- With `--start 0 --bytes 32748` in the first line, the same trouble is two losses and a FAIL.

I picked both edges of this trouble on purpose, so it's very unlikely on a bench. No single dropout
or jump of 6,000 bits passed.

**2. Two slips that are 392 bits apart aren't reported, and the link passes.** It repeats 12 bits,
and later drops 12.

    { bert generate --bytes 32747
      bert generate --start 261964 --bytes 49
      bert generate --start 262368 --bytes 10000000
    } | bert check - -t 1e-6

- The right answer is two slips, no wrong bit and `FAIL: the link added or dropped bits`, which is
  what it gets 1,000,000 positions further on in the pattern. Rules 4 and 5 excuse only a slip
  that's undone within about 170 bits, and README.md says about 130.
- The program gave PASS and exit code 0, with no slip and 59 wrong bits.
- It also happens at the pattern's start, where a bit that's dropped at position 200 and made up
  216 bits later passes.

A later line of NOTES.md says that a slip takes "more" than 200 bits to show in a sparse stretch.
But it gives no limit, and rule 4's list of what can pass doesn't have this case.

### For the owner to decide

README.md or NOTES.md names each of these, and I saw each one happen.

1. **Should a perfect link in blocks of 4,096 bytes pass with `--padded`?** The ticket's 400,000
   bytes, filled out with 1,408 zeros, are inconclusive at `-t 1e-6`. By the ticket they'd pass, and
   by rule 7 they can't. Such users usually still have to cut the padding off by hand.
2. **Should a link that died in its last 749 bytes pass with `--padded`?** A clean megabyte and then
   749 zero bytes fails for a loss without the option. With it, it passes with no error, even under
   `--line-rate 300 --max-errored 0`, where that's 20 dead seconds. A block size from the user would
   narrow this case, and settle the one above.
3. **Should a link that was dead throughout be "too short" with `--padded`?** A megabyte of zeros
   gets that verdict and exit code 3, which suggests recording for longer, and not checking the cable.
4. **Should a file that's cut short always be noticed?** One with a loss near its end passed, with no
   warning, when it was given as `- <> FILE` and emptied during the check. So did a named file whose
   end was cut off and written again before the check got there.

These were settled or described earlier, and can still mislead:
- A line that's dead for its last 4,000 bits passes if it ends in a sparse stretch, as in
  `{ bert generate --bytes 32274; head -c 500 /dev/zero; } | bert check - -t 1e-2`.
- A dropout of 3,496 bits passes if the target allows its errors. So do 1,600 dead bits at the
  start, just before position 263,760.
- Dropping 127 bytes of `prbs7` passes with no trace.
- One inverted lane of 64 is "the pattern wasn't found".

### What I tried

- 42,000 damaged captures, of every pattern and with random options. The counts, bursts and seconds
  matched a separate bit-by-bit model at the reported alignments. A file matched a trickling pipe,
  and a padded capture matched the same one cut, apart from the rule on long padding.
- 1,630 files of 16 to 48 MB, with trouble and padding at the edges of the cores' shares. On one, two
  or four cores, each matched a pipe.
- 120,000 captures with known slips, bursts, noise, dropouts or jumps, many in sparse stretches, and
  dead lines with stray bits before padding. These showed bug 2. With 1% to 5% noise on top, 37
  bursts in PRBS31 were reported as slips or losses. Those that I looked at were slips, as rule 5 allows.
- Files that were cut short, replaced or added to during a check, with and without `--padded`. Also
  a link, a folder, an empty file, closed input, full output, signals and a pipe that stalls for 40 s.
- Each numeric option of `check` near a limit, the same capture twice, and a report piped back in.
- 8 GB of padding, and 100 MB of noise, repeated buffers or constant slips. None took over 8 s.
