# Reviews

The bugs below have since been fixed, or their limits written in README.md, and the questions are
settled.

## 2027-01-08, of commit 899223e

There are two bugs. Both are false passes, and both need one of PRBS31's sparse stretches. I found
no wrong count, no panic, and no bug in `--padded` or `--line-rate`.

### Bugs

**1. A link that doesn't carry the pattern for 6,200 bits passes.** It's dead for 3,000 bits, comes
back elsewhere in the pattern for 3,200, and then returns to its alignment.

    { bert generate --start 32 --bytes 32744
      head -c 375 /dev/zero
      bert generate --start 276229228 --bytes 400
      bert generate --start 268184 --bytes 40000000
    } | bert check - -t 1e-5

- The right answer is `FAIL: the link lost alignment`. Rule 7 in NOTES.md says that a link that
  stops carrying the pattern for 6,000 bits never passes, wherever in the pattern that happens, and
  rule 4 excuses only about 5,600.
- The program gave PASS and exit code 0, with no loss, no unaligned bit and 2,180 wrong bits, from
  bit 261,952 to bit 268,148. A file gets the same.
- With `--start 0 --bytes 32748` in the first line, the same trouble is two losses and a FAIL.

I picked both edges of this trouble on purpose, so it's very unlikely on a bench. No single dropout
or jump of 6,000 bits passed.

**2. Two slips that are 392 bits apart aren't reported, and the link passes.** It repeats 12 bits,
and later drops 12.

    { bert generate --bytes 32747
      bert generate --start 261964 --bytes 49
      bert generate --start 262368 --bytes 10000000
    } | bert check - -t 1e-6

- The right answer is two slips, no wrong bit and `FAIL: the link added or dropped bits`, which is
  what it gets 1,000,000 positions further on in the pattern. Rules 4 and 5 excuse only a slip
  that's undone within about 170 bits, and README.md says about 130.
- The program gave PASS and exit code 0, with no slip and 59 wrong bits.
- It also happens at the pattern's start, where a bit that's dropped at position 200 and made up
  216 bits later passes.

A later line of NOTES.md says that a slip takes "more" than 200 bits to show in a sparse stretch.
But it gives no limit, and rule 4's list of what can pass doesn't have this case.

### For the owner to decide

README.md or NOTES.md names each of these, and I saw each one happen.

1. **Should a perfect link in blocks of 4,096 bytes pass with `--padded`?** The ticket's 400,000
   bytes, filled out with 1,408 zeros, are inconclusive at `-t 1e-6`. By the ticket they'd pass, and
   by rule 7 they can't. Such users usually still have to cut the padding off by hand.
2. **Should a link that died in its last 749 bytes pass with `--padded`?** A clean megabyte and then
   749 zero bytes fails for a loss without the option. With it, it passes with no error, even under
   `--line-rate 300 --max-errored 0`, where that's 20 dead seconds. A block size from the user would
   narrow this case, and settle the one above.
3. **Should a link that was dead throughout be "too short" with `--padded`?** A megabyte of zeros
   gets that verdict and exit code 3, which suggests recording for longer, and not checking the cable.
4. **Should a file that's cut short always be noticed?** One with a loss near its end passed, with no
   warning, when it was given as `- <> FILE` and emptied during the check. So did a named file whose
   end was cut off and written again before the check got there.

These were settled or described earlier, and can still mislead:
- A line that's dead for its last 4,000 bits passes if it ends in a sparse stretch, as in
  `{ bert generate --bytes 32274; head -c 500 /dev/zero; } | bert check - -t 1e-2`.
- A dropout of 3,496 bits passes if the target allows its errors. So do 1,600 dead bits at the
  start, just before position 263,760.
- Dropping 127 bytes of `prbs7` passes with no trace.
- One inverted lane of 64 is "the pattern wasn't found".

### What I tried

- 42,000 damaged captures, of every pattern and with random options. The counts, bursts and seconds
  matched a separate bit-by-bit model at the reported alignments. A file matched a trickling pipe,
  and a padded capture matched the same one cut, apart from the rule on long padding.
- 1,630 files of 16 to 48 MB, with trouble and padding at the edges of the cores' shares. On one, two
  or four cores, each matched a pipe.
- 120,000 captures with known slips, bursts, noise, dropouts or jumps, many in sparse stretches, and
  dead lines with stray bits before padding. These showed bug 2. With 1% to 5% noise on top, 37
  bursts in PRBS31 were reported as slips or losses. Those that I looked at were slips, as rule 5 allows.
- Files that were cut short, replaced or added to during a check, with and without `--padded`. Also
  a link, a folder, an empty file, closed input, full output, signals and a pipe that stalls for 40 s.
- Each numeric option of `check` near a limit, the same capture twice, and a report piped back in.
- 8 GB of padding, and 100 MB of noise, repeated buffers or constant slips. None took over 8 s.

## 2027-01-08, a second review, of commit dd8588f

There are three more bugs. The first is a false fail that users will often meet. The others are rare
false passes, like the two above, but they don't need PRBS31's sparse stretches.

### Bugs

**1. A perfect link fails for its error rate if the recording began before the pattern did.**

    { head -c 1000 /dev/zero; bert generate --start 3000000 --bytes 400000; } | bert check -

- The right answer is INCONCLUSIVE and exit code 3, which README.md gives for a late start. Every
  bit that was sent arrived intact.
- The program gave `FAIL: the error rate is above the target` and exit code 1. It found the pattern
  at bit 7,983, and counted 3 wrong bits in the idle line. At `-t 1e-5 --line-rate 64000
  --max-errored 0`, it fails for an errored second.
- `--skip 7983`, the figure that the report suggests, keeps those errors. `--skip 8000` has none.
- With `--start 391000000`, it fails even at `-t 1e-6`, with 35 errors. `--skip 8000` then passes.
- At the default target, it happened for 9% of random starting positions, and 17% in `prbs7`. It
  also happened to 9% of captures with random bits before position 0.

NOTES.md says that earlier bits are compared "as far back as they fit", but not that they can fail a
sound link. README.md warns of such errors only at a loss, which fails the link anyway.

**2. Slips are missed and the link passes, in other patterns and where the pattern isn't sparse.**
This link drops a bit, and repeats one 304 bits later. Of those bits, 155 are ones.

    { bert generate -p prbs23 --start 8380557 --bytes 1000
      bert generate -p prbs23 --start 8388558 --bytes 38
      bert generate -p prbs23 --start 8388861 --bytes 10000000
    } | bert check - -p prbs23 -t 1e-6

This one drops 5 bits, 328 before the capture's end, and never makes them up. There 184 are ones.

    { bert generate --start 546715999 --bytes 20000000
      bert generate --start 706716004 --bytes 41
    } | bert check - -t 1e-6

- The right answer for each is no wrong bit and `FAIL: the link added or dropped bits`, which is
  what they get 1,000,000 positions further on. Rule 4 excuses a slip that's undone within about 170
  bits. NOTES.md says that one shows after some 200, except in PRBS31's sparse stretches.
  README.md's example of an ending that can pass is a slip "in the last few dozen bits".
- The program gave PASS and exit code 0, with no slip, and 56 and 57 wrong bits.
- Pairs of slips also passed at 214 bits apart in `prbs15`, and at 408 in a stretch of `prbs31`
  that's half ones, from position 1,413,169,934.

I picked these places. Of 20,000 random ones, a slip 256 bits before the end passed at one, and a
pair that far apart passed at none.

**3. In `prbs23`, a line that's dead for its first 624 bits passes, and so does a dropout of 4,680.**

    { head -c 78 /dev/zero
      bert generate -p prbs23 --start 6723903 --bytes 4000000
    } | bert check - -p prbs23 -t 1e-5

    { bert generate -p prbs23 --start 6711223 --bytes 1000
      head -c 585 /dev/zero
      bert generate -p prbs23 --start 6723903 --bytes 40000000
    } | bert check - -p prbs23 -t 1e-5

- The right answers are a late start and a loss, which is what they get 1,000,000 positions further
  on. Outside PRBS31, rule 4 excuses 64 bits at the start, and a dropout of about 4,200.
- The program gave PASS and exit code 0, with no unaligned bit, and 164 and 2,187 wrong ones.
- In `prbs15`, 240 dead bits before position 194 pass too.

These are the worst places in those patterns. The figures agree with README.md's table of edges, so
it may be rule 4 that's wrong.

### For the owner to decide

1. **Should a live capture that ends in a hang-up get a report?** A terminal that was closed after
   400,000 good bytes gave only "the system reported an error" and exit code 2. So did a socket that
   was reset. A long test straight from a serial port could be lost that way.
2. **Should a link with bad wiring be told only to check its options?** Swapped bytes, swapped 32-bit
   or 64-bit words, and one stuck lane of four each get "the pattern wasn't found". README.md
   suggests a lane, but not the order of bytes or words.

### What I tried

I found nothing else wrong in these, and no panic.
- Late starts in every pattern, after an idle line or junk. These showed bugs 1 and 3.
- 100,000 slips and pairs of slips, where the two alignments look most alike. These showed bug 2.
  Every single slip that was well away from the capture's end had the right size.
- 20,000 runs of `generate`, and their reported positions, against a separate generator.
- 20,000 verdicts, bits needed and printed rates against 50-digit arithmetic, many near the line
  between two verdicts, and at confidences of up to sixteen nines.
- 20,000 captures with stuck or inverted lanes, swapped or doubled words, or errors that depend on
  the data. The plain, release and `--no-avx512` builds gave the same reports, and `--skip` gave the
  counts of the capture with those bits cut off. 100 MB of any one such fault took under 8 s.
- Each of the 24 choices of pattern, inversion and bit order, checked as each of the 24.
- 11 GB at 5% noise, whose 4,399,845,587 errors were counted exactly, with no slip or loss. Also a
  slip 5 GB into a file, and a list of 24,413 losses, which took 5 s.
- The default target through a pipe: 374,466,534,195 bytes pass, and one byte fewer is too short.
- Named and non-blocking pipes, sockets, terminals, `/dev/stdin`, deleted files, files with a false
  size, odd file names, and repeated or misspelled options.
