# Notes

## Open questions
- **Which patterns?** The spec says only "a known bit pattern". This takes it to mean the usual
  pseudorandom ones (PRBS 7, 9, 11, 15, 23 and 31). A pattern of the user's own isn't supported.
- **May a link that slipped pass?** The spec doesn't say. Here a slip or a loss of alignment fails
  the link whatever its error rate, and so does a pattern that's never found.
- **May a capture pass if the pattern starts late?** A transmitter that was switched on late looks
  just like a link that was dead. So it can't pass, unless the user excuses those bits by `--skip`.

## Rules that must always hold
1. The error counts, in each direction, are exactly what comparing one bit at a time would give.
2. Every bit that I captured is counted once, as correct, wrong or unaligned.
3. A capture that's too short for the confidence that I asked for never passes, even with no errors.
4. A link that slipped, dropped out or never carried the pattern doesn't pass.
5. An added or dropped bit is reported as a slip and not as a flood of errors, and noise or a burst
   isn't reported as a slip.
6. The same bits get the same report, whether they come from a file or trickle through a pipe.

## Other rules that a user would notice
- The pattern is found from 192 bits with no error, or from 64 with no error that start 1,024 with
  at most 120. Those have to start a multiple of 64 bits from where the search began. So it may be
  found late, or not at all, if more than about 5% of the bits are wrong.
- Once it's found, up to 4,096 earlier bits are compared too, as far back as they fit.
- If under 64 bits at the start of a capture don't fit, they're compared, and aren't a late start.
- A capture with no pattern is too short, and not a failure, if it has under 1,024 bits after
  `--skip`.
- A slip shows once some 200 bits follow it, or more in PRBS31's sparse stretches. Closer to the
  next slip or to the end of the capture, it's merged with that slip or counted as errors. In the
  first 192 bits, it's counted as errors or as a late start.
- Where a slip could have happened at several bits, as in a run of ones, the earliest is reported.
- Trouble in the last 4,096 bits of a capture is a burst, since it hasn't lasted as long as a loss.
- With several reasons to fail, the verdict gives the first of: no pattern, a loss, a slip, errors.
- Rates are printed to three figures, rounded up. The bits needed are rounded up too, with a margin
  of one part in 10^14.
- A target is above 0 and at most 0.5, and a confidence is at least 0.5 and below 1.
