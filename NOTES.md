# Notes

## Rules that must always hold
1. The error counts, in each direction, are exactly what comparing one bit at a time would give.
   Scattered errors and errors in bursts add up to the wrong bits.
2. Every bit that I captured is counted once, as correct, wrong or unaligned.
3. A capture that's too short for the confidence that I asked for never passes, even with no errors.
4. Any slip or loss that's reported fails the link, whatever its error rate. Trouble that's seen to
   be over soon counts as errors instead, and has to meet the target. It's never longer than
   README.md says under "What counts only as errors". Trouble that the capture's end cuts short
   counts as errors too, but a capture with 16 or more of its last 64 bits wrong never passes.
5. Beyond those limits, an added or dropped bit is reported as a slip and not as a flood of errors,
   though a noisy link that keeps slipping may be reported as lost. On a link with no other errors,
   it's reported with its size and no wrong bits, in every pattern and position, if at least 256
   bits (320 in PRBS31) separate it from every other slip and both ends of the capture.

   Noise or a burst isn't reported as a slip, unless it partly fits a nearby alignment. Swapped
   bytes may, and so may bits that are each held for two, or a stale buffer with noise on top. A
   false fail is better than a false pass.
6. The same bits get the same report, whether they come from a file or trickle through a pipe, and
   however many cores check them.
7. A link that stops carrying the pattern for 6,000 bits or more never passes, wherever in the
   pattern that happens. Any 6,000 bits in a row that mix a stuck line, random bits and jumps are a
   loss. Only trouble that can't be told from noise may count as errors instead, within the limit
   that README.md gives.
8. Apart from chance agreement at its edges, a dropout or a jump adds nothing to my error counts.
9. Bursts with 256 error-free bits between them never add up to a loss, and scattered noise of up
   to 5% never causes one.
10. A link that never carried the pattern doesn't pass, and nor does one whose pattern starts late,
    unless I excuse those bits by `--skip` or they're within rule 4's limits. A stuck line or random
    bits before a pattern that's reported late add nothing to my error counts.
11. Padding never helps to make a capture long enough, and a capture whose last byte isn't zero gets
    the same counts and verdict with `--padded` as without. Padding may be a dead line, so rule 7
    holds with it, and 750 bytes of it or more never pass, with no exception. Rule 4's last 64 bits
    are those before the padding, and any errors among them also count toward rule 7.
12. With a line rate, every timed second is counted once, as error-free, errored or unavailable,
    just as going a bit at a time would give. The runs' errors, listed or not, add up to the wrong
    bits.
13. A line rate changes no count, burst, slip or loss, and never lets a capture pass that wouldn't
    without it. A link that was unavailable, or is over a limit on its seconds, never passes.

## Other rules that a user would notice
- The pattern is found from 192 bits with no error, or from 64 with no error that start 1,024 with
  at most 120. Those have to start a multiple of 64 bits from where the search began. So it may be
  found late if more than about 3% of the bits are wrong, and it needn't be found at all if every 64
  have an error.
- Once it's found, up to 4,096 earlier bits are compared too, as far back as they fit. The first
  time, that reaches over a burst to any 64 bits that match. After a loss, it doesn't.
- If under 64 bits at the start of a capture don't fit, they're compared, and aren't a late start,
  unless the first 64 are all the same.
- Trouble is over after 192 to 255 clean bits, or about 350 at 5% errors and 1,300 at 15%. Bursts
  with less between them are one stretch of trouble, so a chain of them can be a loss or a slip.
- Bits from a dead line or from elsewhere in the pattern don't end trouble, however few are wrong.
  Trouble that lasts over about 5,200 bits with those counted is a loss.
- Trouble that isn't known to be over after about 5,500 bits is a loss, even if its last bits fit.
  So a long burst can be a loss if more than about 15% of the bits after it are wrong.
- A capture with no pattern is too short, and not a failure, if it has under 1,024 bits after
  `--skip` and before any padding, and under 6,000 bits of padding beyond `--skip`.
- A slip that's too close to the next one to show is merged with it, or counted as errors. Before
  the pattern is first found, which takes 192 bits or longer amid errors, it's counted as errors or
  as a late start.
- Amid noise, a slip can take longer to tell from chance: about 250 bits at 5% errors, and 700 at
  15%. If more slips or a dropout come sooner than that, it may be reported as a loss.
- A burst from elsewhere in the pattern, such as a stale buffer, isn't a slip, however much it
  resembles a nearby alignment. With about 1% noise or more on top, it's occasionally taken for one.
- Where a slip could have happened at several bits, as in a run of ones, the earliest is reported.
- Trouble in the last 4,096 bits of a capture is a burst, since it hasn't lasted as long as a loss.
- With several reasons to fail, the verdict gives the first of: no pattern, a loss, a slip, errors,
  unavailable seconds, too many severe seconds, too many errored seconds.
  With several to be inconclusive, it gives the first of: too short, a late start, ends in trouble,
  padding that's too long.
- The trouble that counts toward padding's 6,000 bits is any that isn't known to be over where the
  padding begins. It may be a single wrong bit, and is taken to start up to about 128 bits early, or
  512 amid noise, in case those agree by chance.
- A file is checked up to the size that it had at the start. That it got shorter is only noticed if
  a read finds bytes missing, so not if it has grown past that place again.
- Standard input that's partly read already, or open for writing too, is read as a pipe is. If
  that file is cut short, the capture just ends there.
- Rates are printed to three figures, rounded up. The bits needed are rounded up too, with a margin
  of one part in 10^14.
- A target is above 0 and at most 0.5, and a confidence is at least 0.5 and below 1.
- A line rate has to be exactly whole, however it's written. `1.5e3` and `1500.0` are, and
  `1500.0000000000000001` isn't.
- Seconds are numbered from the capture's first bit, even if `--skip` or a late start leaves the
  first ones untimed.
- An error-free second ends a run and isn't listed, unless it's unavailable.
