# bert

`bert` is a bit error tester for cables and other digital links. You send a test pattern over the
link and record what arrives. `bert` then finds the pattern in that recording, which is called a
capture, and counts the wrong bits.

It tells scattered noise from bursts, slips (added or dropped bits) and lost alignment, and says
whether the capture is long enough to show that the link meets a target error rate. Given the line
rate, it also gives results by the second.

## Try it

Build it with `stet release -o out/bert`, and put `out` on your PATH. Then write the pattern to a
file, and check it as if it had come over a perfect link:

    bert generate --bytes 400000 > capture.bin
    bert check capture.bin --target 1e-6

```text
Pattern       prbs31, found at bit 0 (pattern position 0)
Received bits 3,200,000
  correct     3,200,000
  wrong               0
    0 -> 1            0
    1 -> 0            0
  unaligned           0
Scattered     0 errors
Bursts        0
Slips         0
Losses        0
Error rate    0 measured, at most 9.37e-7 with 95% confidence
Target        1e-6 with 95% confidence
Length        long enough: with 0 errors, the target takes 2,995,733 aligned bits
Verdict       PASS: the error rate is below the target
```

To test a real link, send that file over it, and check what arrives. The next example stands in for
a link that goes dead for 64 bits, and later drops a bit:

    { bert generate --bytes 500000
      head -c 8 /dev/zero
      bert generate --start 4000064 --bytes 250000
      bert generate --start 6000065 --bytes 250000
    } | bert check - --target 1e-5

```text
Pattern       prbs31, found at bit 0 (pattern position 0)
Received bits 8,000,064
  correct     8,000,036
  wrong              28
    0 -> 1            0
    1 -> 0           28
  unaligned           0
Scattered     0 errors
Bursts        1 (28 errors, longest 60 bits)
              bits 4,000,003 to 4,000,062: 28 errors
Slips         1 (0 bits added, 1 dropped)
Losses        0
Alignment     bit 6,000,064: 1 bit dropped
Error rate    3.5e-6 measured, at most 4.8e-6 with 95% confidence
Target        1e-5 with 95% confidence
Length        long enough: with 28 errors, the target takes 3,838,891 aligned bits
Verdict       FAIL: the link added or dropped bits
```

## Checking a capture

`bert check CAPTURE` prints a report on a capture, and ends it with a verdict.

A capture is raw bytes, in a file or on standard input (`-`). Every bit counts, unless it's
[padding](#padding). The exit code is 0 for a pass, 1 for a fail, 3 if it's inconclusive, and 2 for
a bad option or file. That includes a file that gets shorter while it's being read, which gets no
report.

| Option | Default | Meaning |
|-|-|-|
| `-p`, `--pattern` | `prbs31` | `prbs7`, `prbs9`, `prbs11`, `prbs15`, `prbs23` or `prbs31` |
| `--invert` | | The pattern was sent inverted, as ITU-T O.150 has it for PRBS 15, 23 and 31 |
| `--lsb-first` | | The lowest bit of each byte came first, and not the highest |
| `-t`, `--target` | `1e-12` | The error rate that the link has to stay below |
| `-c`, `--confidence` | `0.95` | How sure the verdict has to be |
| `--skip` | 0 | Bits at the start to leave unaligned, and not hold against the link |
| `--padded` | | The zero bytes at the end are the recorder's padding, and aren't checked |
| `--burst-gap` | 16 | This many good bits in a row end a burst |
| `--burst-errors` | 4 | The fewest errors that make a burst. Fewer are scattered |
| `--list` | 20 | How many bursts, changes of alignment and runs of seconds to list. All are counted |
| `--line-rate` | | Bits a second, for results by the second: a whole number from 1 to 1e13, as `2048000` or `2.048e6` |
| `--max-errored` | no limit | The most errored seconds that are allowed. It needs `--line-rate` |
| `--max-severe` | no limit | The most severe seconds that are allowed. It needs `--line-rate` |

## Generating the pattern

`bert generate --bytes N` writes the pattern to standard output, as raw bytes. Give `check` the same
`--pattern`, `--invert` and `--lsb-first`. It finds the starting position by itself.

| Option | Default | Meaning |
|-|-|-|
| `--bytes` | required | How many bytes to write |
| `--start` | 0 | The pattern position of the first bit. The pattern repeats, so this may be past its end |
| `-p`, `--pattern` | `prbs31` | Which of the six patterns to write |
| `--invert` | | Invert every bit |
| `--lsb-first` | | Put the earliest bit of each byte in its lowest place, and not its highest |

## Reading the report

Bits are numbered from 0. Pattern position 0 is the start of the sequence's longest run of ones.

- **Each received bit** is correct, wrong or unaligned. An unaligned bit wasn't lined up with the
  pattern, so it wasn't compared.
- **A burst** is a group of errors that are close together, as `--burst-gap` and `--burst-errors`
  define it. The other errors are scattered.
- **A slip** is 1 to 16 bits added or dropped. Added bits are unaligned, and the rest are compared
  at the new alignment.
- **A loss** is more than about 4,096 bits that don't carry the pattern at its alignment: a stuck
  line, noise, or a jump too far for a slip. It's reported where the trouble began, and bits are
  unaligned from there until the pattern is found again. A few dozen bits in its midst that resemble
  the pattern don't end it. Trouble of up to 3,500 bits that ends at the same alignment is a burst.
- **A late start** is put at the first bit that begins 64 right bits in a row. Everything before
  that is unaligned and untimed, so an idle line adds no errors. `--skip` at that bit excuses it. The
  start is always late if the first 64 bits after `--skip` are all the same.
- **PASS** needs enough aligned bits for the errors that were seen, no slip or loss, no unaligned
  bit beyond `--skip`, and no trouble at the end. With no errors, 95% confidence takes about
  3 / target bits.
- **FAIL** means a slip, a loss, no pattern, or a rate that's above the target with that confidence.
  With a line rate, a link can also fail for its [seconds](#results-by-the-second).
- **INCONCLUSIVE** means that the capture is too short to tell, the pattern starts late, the capture
  ends in trouble, or its padding is too long to tell from a dead link.

**A capture ends in trouble** if 16 or more of its last 64 bits are wrong. The link may have died or
slipped, and the capture can't show whether it came back. So it never passes, though any other
verdict comes first. That trouble is still a burst, and its wrong bits still count.

Trouble that's seen to be over soon counts only as errors. [Limits](#limits) has the figures, and
the rare cases in which a verdict can mislead.

The confidence assumes that errors are independent. Each wrong bit of a burst counts as one error,
but a link that has bursts is less predictable than the figure suggests.

## Padding

Some recorders write whole blocks, and fill out the last one with zero bytes. `--padded` keeps those
from being blamed on the link, so this passes:

    { bert generate --bytes 400000; head -c 384 /dev/zero; } > c.bin
    bert check c.bin -t 1e-6 --padded

```text
Pattern       prbs31, found at bit 0 (pattern position 0)
Received bits 3,203,072
  correct     3,200,000
  wrong               0
    0 -> 1            0
    1 -> 0            0
  unaligned       3,072
    padding       3,072
Scattered     0 errors
Bursts        0
Slips         0
Losses        0
Error rate    0 measured, at most 9.37e-7 with 95% confidence
Target        1e-6 with 95% confidence
Length        long enough: with 0 errors, the target takes 2,995,733 aligned bits
Verdict       PASS: the error rate is below the target
```

The padding is all the zero bytes at the capture's end, as they were recorded, whatever `--invert`
or `--lsb-first` say, and even where the pattern has a zero byte. It's counted as received and
unaligned. Otherwise the report is the one that the capture would get with its padding cut off. So
padding isn't timed, isn't a late start, and doesn't help to make a capture long enough.

**A capture with 750 bytes of padding or more never passes.** A link that sticks at zero leaves the
same bytes, and one that's dead for 6,000 bits mustn't pass. What would have been a pass is then
`INCONCLUSIVE: the padding is too long to tell from a dead link`. Errors just before the padding may
be where the link died, so they count toward the 6,000 bits, with a margin of up to about 500. If
you know that longer padding is the recorder's, cut it off by hand. Blocks of 4,096 bytes will
usually need that.

Shorter padding is taken on trust. So a link that died in its last 749 bytes can pass with
`--padded`, even under `--max-errored 0`.

If no pattern is found, and 6,000 bits of padding or more lie beyond `--skip`, the verdict is
`FAIL: the pattern wasn't found`. That's what an unplugged cable gets.

## Results by the second

The totals are the same whether errors are spread evenly or come all at once. `--line-rate` tells
those apart, in the manner of ITU-T G.821. It adds the rows `Seconds` and `Test time` to the report.
Here are fifteen minutes of a 64 kbit/s link, with a few errors, a dropout and a burst:

    zero() { dd if=/dev/zero of=c.bin bs=1 seek=$1 count=$2 conv=notrunc status=none; }
    bert generate -p prbs11 --bytes 7200000 > c.bin
    zero 404000 1; zero 804000 96000; zero 3204000 100
    bert check c.bin -p prbs11 -t 1e-5 --line-rate 64000

```text
Pattern       prbs11, found at bit 0 (pattern position 0)
Received bits 57,600,000
  correct     56,831,587
  wrong              414
    0 -> 1             0
    1 -> 0           414
  unaligned      767,999
Scattered     0 errors
Bursts        2 (414 errors, longest 798 bits)
              bits 3,232,000 to 3,232,004: 4 errors
              bits 25,632,001 to 25,632,798: 410 errors
Slips         0
Losses        1
Alignment     bit 6,432,000: lost
              bit 7,199,999: found again (pattern position 700)
Seconds       900 at 64,000 bit/s
  error-free  885
  errored       2
    severe      1
  unavailable  13
              second 50: errored, 4 errors
              seconds 100 to 112: unavailable, 0 errors
              second 400: severe, 410 errors
Error rate    7.29e-6 measured, at most 7.91e-6 with 95% confidence
Target        1e-5 with 95% confidence
Length        long enough: with 414 errors, the target takes 44,906,703 aligned bits
Test time     the target takes 702 seconds
Verdict       FAIL: the link lost alignment
```

At a rate of N, bit B of the capture is in second B / N, rounded down. Bits are timed from where the
pattern is first found to the capture's end. Every second with a timed bit counts, and is judged on
its timed bits alone. With no pattern there are 0 seconds.

- A second is **severe** if at least 1 in 1,000 of its bits is wrong, or any is unaligned, or a slip
  or loss is placed at one of them.
- It's **errored** if it's severe or has a wrong bit. Otherwise it's **error-free**.
- The link starts out available. It's **unavailable** from the first of ten severe seconds in a row,
  and available again from the first of ten in a row that aren't severe. Fewer than ten at the
  capture's end change nothing. An unavailable second counts only as unavailable.

Each listed line is a whole run of neighboring seconds that are unavailable, severe, or errored but
not severe, with its wrong bits. The earliest `--list` runs are listed.

`Test time` gives the aligned bits that the target takes in seconds, and then those that are still
lacking, as in `the target takes 291 seconds, 288 more`. Both are rounded up. The row is left out if
the target takes over 9e18 bits.

A link fails if it has any unavailable second, more severe ones than `--max-severe`, or more errored
ones than `--max-errored`. The verdict gives the first of those. They come after every other
failure, and before anything inconclusive.

## Speed

A file of over 16 MB is checked on all cores, or on as many as `STET_CORES` says. These are for
3 GB of PRBS31 on four cores with AVX-512. The marginal links also have a burst, a slip, a dropped
word or a dropout about once a megabyte.

| Error rate | Cached file | Cached file, only AVX2 | Piped from `cat` |
|-|-|-|-|
| 1e-9 | 47 GB/s | 36 GB/s | 4 GB/s |
| 1e-4 or 1e-3 | 42 GB/s | 14 GB/s | 4 GB/s |
| 1e-2 | 35 GB/s | 13 GB/s | 4 GB/s |

One core checks a file at 10 to 15 GB/s. Noisier links are much slower, and gain little from more
cores: 0.6 GB/s at 2e-2, and 0.2 GB/s at 5e-2.

A pipe or a clean file goes about as fast as the system can deliver it, so the figures depend on the
machine. On a second one, four cores that only read the file reach 35 GB/s. There it's checked at
30 GB/s if it's clean, 21 at 1e-4 or 1e-3, and 16 at 1e-2, and a pipe goes at 3.3 GB/s.

Memory doesn't grow with the capture. These files take about 4 MB, and one with trouble every 12 KB
takes 9 MB. The 375 GB that a target of 1e-12 needs were piped through in 2.5 MB.

A line rate of 1e6 or more adds up to about a quarter to the time, and usually too little to
measure. Lower rates cost more if most seconds have errors: up to about twice the time at 64,000,
and 11 MB at 8,192. Below that a file is checked on one core, to keep its memory down. At a rate of
1, with 1e-2 of the bits wrong, it goes at 0.2 GB/s.

`--padded` usually adds too little time to measure. It adds about a fifth for a file whose line rate
keeps it on one core. There and in a pipe, it adds up to a third for a long run of zeros that turns
out not to be padding. Those are counted and not kept, so memory still doesn't grow.

## What's proved and what's tested

These are proved for every check that runs to its end, on a file or a pipe of any size. With
`--padded`, "the capture" means what comes before the padding.
- **The counts are exact.** Each bit of the capture is counted once, and the total is exactly its
  bits. Correct, wrong in each direction and unaligned are what you'd get by going a bit at a time,
  and comparing with a shift register that's lined up as the report says. That covers reading and
  unpacking the bytes, generating the pattern, the vector code, the shortcut over stretches with no
  error, and sharing a file among the cores.
- **Scattered errors and errors in bursts add up to the wrong bits.**
- **A pass follows from the counts.** It needs enough aligned bits for the errors, no reported slip
  or loss, and no more unaligned bits than were skipped. If a named file passes, every bit after
  `--skip` was compared with one unbroken run of the pattern, and each one that differs was counted.
  That run is never a stuck line.
- **A reported slip or loss fails the link.**
- **A flawless capture passes,** if it's long enough and has under 750 bytes of padding. Flawless
  means that it's found to have no wrong bit, slip or loss, and no unaligned bit beyond `--skip`.
- **A capture with 16 or more of its last 64 bits wrong never passes.** One with fewer is never said
  to end in trouble. That verdict only ever replaces a pass or "the padding is too long".
- **With `--padded`, just the zero bytes at the end are padding.** They're counted as unaligned, are
  never compared, and never help to make a capture long enough.
- **A capture with 750 bytes of padding or more never passes.** Less padding stops a pass only if it
  comes to 6,000 bits together with the trouble that was found just before it. If no bit was
  compared, and 6,000 bits of padding lie beyond `--skip`, the verdict is that the pattern wasn't
  found. For the same counts, padding changes no other verdict.
- **The seconds add up.** The error-free, errored and unavailable ones come to all those from where
  the pattern is first found to the capture's end. The runs' errors, listed or not, add up to the
  wrong bits. A link with no wrong bit, slip or loss has only error-free seconds.
- **A link fails if a second is counted as unavailable, or a count of seconds is over its limit.**
  Under `--max-errored 0`, any wrong bit fails it. For the same counts of bits, slips and losses, the
  seconds change a verdict only to one of their three failures, and never replace another failure.

These things are only tested:
- **The alignments are the true ones.** That covers finding the pattern, and noticing and placing
  slips and losses. One that's missed still has its wrong bits counted, but the link can then pass.
  So it isn't proved that 6,000 bits without the pattern stop a pass, unless they're padding. Nor is
  it proved that a slip is reported, or that what comes before a late start adds no errors.
- **The statistics are right.** They say how many bits are enough and whether the rate is above the
  target, and they let a link with a few errors pass.
- **Errors are rightly called scattered or in bursts,** and each burst has the right edges.
- **Each second goes in the right count,** which the limits on seconds rely on. That includes which
  second any trouble is put in, how many timed bits a second has, the rule of ten in a row, and where
  runs begin and end.
- The trouble just before any padding is measured rightly.
- The alignments and bursts are the same from a file or a pipe, on any number of cores, with or
  without a line rate, and with the padding left on or cut off.
- Standard input is rightly taken for a file or a pipe. The counts are proved for both.
- Each pattern has the right polynomial, and `generate` writes it.
- The options are read and passed on, the report is printed with the right pattern positions, and
  the exit code is passed back.

The proofs assume that a file doesn't change while it's read, and that Stet's library hands over the
cores' results in order.

src/by_bit.stet and src/replay.stet define the bit-by-bit comparison. The main claims are on
`capture.track`, `stream.track` and `check` in src/main.stet, and the lemmas are in src/proofs/.

The tests show the following:
- On generated links with noise, bursts, slips and dropouts, the counts and bursts match a
  bit-by-bit replay of the reported alignments, however the input is cut into pieces.
- A file, however it's shared out, and a pipe, however it trickles, get the same counts, bursts and
  events as a plain model that goes a block at a time.
- At line rates from many seconds in a word to many reads in a second, they also get the seconds and
  runs that going a bit at a time gives, and the rest of their counts and events don't change.
- Planted slips, bursts and dropouts are reported as what they are, and where they are.
- A late start is at the first 64 right bits, and a stuck line or random bits before it add no errors.
- Slips that are 256 bits (320 in `prbs31`) from each other and the ends are all reported, with no
  wrong bit, even where their alignments differ least.
- 6,000 bits that mix a stuck line, random bits and jumps are a loss, even if each jump is to the
  place that's most like the right one. Each piece has 128 bits or more, or 400 with 1% noise on top.
- A burst or a jump from elsewhere in the pattern isn't a slip, whatever alignment it resembles.
- Dropouts and jumps, also in each pattern's sparsest stretch and with right bits in their midst,
  are one loss, with the edges that a bit-by-bit score gives and no errors from between them.
- For any pattern and options, a file and a pipe end in trouble just if 16 or more of the last 64
  bits were flipped. Those bits are counted wherever the input is cut.
- With `--padded`, a file and a pipe get the report of the capture with its padding cut off, as
  described above. A link that's dead for its last 6,000 bits doesn't pass, even with a stray bit
  among them in PRBS31's sparsest stretches.
- A file that's cut short is said to be, whatever its size and wherever it's cut.
- The bits needed match 60-digit reference values, and are enough by the exact binomial odds.
- The built program counts a capture of 8,000,000,000 bits exactly, and times one of
  32,000,000,000.

Indexes and sums that aren't proved safe are checked at run time. It isn't proved that those checks
never stop the program, or that it always ends.

## Limits

### What counts only as errors

Short trouble may be counted as wrong bits, and the link then passes if they meet the target. These
are the limits in bits, at each pattern's worst position, on a link with no other errors:

| | `prbs7`, `prbs9`, `prbs11` | `prbs15` | `prbs23` | `prbs31` |
|-|-|-|-|-|
| A slip this close to another | 190 | 190 | 207 | 306 |
| A slip this close to the start | 191 | 191 | 191 | 191 |
| A slip this close to the end | 206 | 206 | 206 | 206 |
| A dropout, or a jump that's undone | about 4,250 | about 4,400 | about 4,750 | about 5,300 |
| A late start whose first 64 bits aren't all the same | about 140 | about 250 | about 630 | about 1,710 |

The start is the first bit after `--skip`, and the end is the last before any padding. At most
positions, every pattern's limit is about 4,200 bits for a dropout, and 64 for a late start.
Trouble that the capture's end cuts short can be about 80 bits longer than a dropout.

So on such a link, a slip is always reported, with its size and no wrong bit, if 256 bits (320 in
`prbs31`) separate it from every other slip and both ends.

A mix of a stuck line, random bits and jumps can be a burst for up to about 5,500 bits, or be
compared for up to about 4,200 at the start. One of 6,000 bits is a loss, or a late start, in every
pattern. The exception is a mix that can't be told from noise: most of its bits are right, and it
changes more often than every 128 bits or has noise on top.

Trouble that leaves under 16 of a capture's last 64 bits wrong can still pass. That may be a slip in
the last few dozen bits, or a dead line that ends in a sparse stretch of the pattern, even if it has
been dead for 4,000 bits.

Dropping a whole number of the pattern's periods, such as 127 bytes of `prbs7`, leaves no trace.

### A failure for the wrong reason

A burst that partly fits a nearby alignment may be reported as a slip, and a noisy link that keeps
slipping may be reported as lost. Both fail the link.

The pattern needn't be found if every 64 bits have an error. One inverted lane of a 64-bit bus does
that, though only 1.6% of the bits are wrong. The verdict is then "the pattern wasn't found", and
its hint points to the options. A stuck lane, or swapped bytes or words, can give the same verdict.
So if the options are right, suspect a lane, or the order of the bytes or words.

### The edges of a loss

A capture can't show whether bits agree with the pattern by chance. So each edge of a loss is put
where the bits stop fitting, and a stretch fits if under a quarter of it is wrong. That's usually
within a few bits of the truth. What lies between the true edge and the reported one is compared,
and its wrong bits are counted as errors.

It costs most where the pattern is sparse, since a dead line looks like it there. PRBS31 has many
such stretches, and the worst is around position 262,000. A jump can meet the same cost at any
position, since its errors are themselves a stretch of the pattern. For a stuck line or a jump:

| Pattern | Lost late by up to | Found again early by up to |
|-|-|-|
| `prbs31` | 847 bits, with 211 errors | 1,646 bits, with 411 errors |
| `prbs23` | 353 bits, with 88 errors | 561 bits, with 140 errors |
| `prbs15` | 97 bits, with 24 errors | 179 bits, with 44 errors |
| The others | 49 bits, with 12 errors | 73 bits, with 18 errors |

Several jumps in a row can each resemble the pattern, so their edges can be further off.

### A live capture that's cut off

A terminal's hang-up or a socket's reset gives exit code 2 and no report, unless the capture is
piped through `cat`, as in `cat /dev/ttyUSB0 | bert check -`.
