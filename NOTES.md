# Notes

## Open questions
- **Which patterns?** The spec says only "a known bit pattern". This takes it to mean the usual
  pseudorandom ones (PRBS 7, 9, 11, 15, 23 and 31). A pattern of the user's own isn't supported.
- **May a link that slipped pass?** The spec doesn't say. Here a slip or a loss of alignment fails
  the link whatever its error rate, and so does a pattern that's never found.
- **May a capture pass if the pattern starts late?** A transmitter that was switched on late looks
  just like a link that was dead. So it can't pass, unless the user excuses those bits by `--skip`.

## Rules that must always hold
1. The error counts, in each direction, are exactly what comparing one bit at a time would give.
2. Every bit that I captured is counted once, as correct, wrong or unaligned.
3. A capture that's too short for the confidence that I asked for never passes, even with no errors.
4. A link that slipped, dropped out or never carried the pattern doesn't pass.
5. An added or dropped bit is reported as a slip and not as a flood of errors, and noise or a burst
   isn't reported as a slip.
6. The same bits get the same report, whether they come from a file or trickle through a pipe.
