# Reviews

## 2027-01-06, at 34c204f
No wrong sample, mark or total was found, and no panic. One promise about speed is broken, and one
figure in README.md is too low. Samples are numbered from 1.

### Bugs
1. **A faint, healthy trace can take six times as long in the watched filter.**
   - Input: 30,000 samples that repeat 1, 2, 2, 1, 0, -1, -2, -2, -1, 0, which is 2 µV of 50 Hz hum.
     Give them as one chunk to `process` of `heart_filter.for_mains(:hz50)`, and to that of
     `watched.for_mains(:hz50)`. No sample is bad or clipped: only the first 50 are lost.
   - Right answer: at most twice the supplied filter's time, by rule 6 in NOTES.md and the ticket's
     meaning of a healthy trace. README.md says 1.1 to 1.25 times.
   - What it did: 23 to 25 ns a sample against 4.0, with or without marks (best of 200, in two
     runs). The default horse took 1.25 times as long in the same runs.
   - A slow staircase does it too. With `i16(i / 100)` for i in `0..30_000`, it takes 4.6 to 4.9
     times as long in chunks of 500, and about 3 times as one chunk.
   - The harm is small: a day would still take about a second, and no simulated horse was over the
     limit.
2. **README.md understates how far out the first good samples can be.**
   - Input: the default horse with `lead_off: LeadOff { after: 16_010, samples: 1000 }`, through a
     50 Hz watched filter, beside the same horse with its lead on.
   - Right answer: README.md's warning, which the owner asked to keep, gives "up to 131 counts" for
     the simulated horse, "and a second later up to 10".
   - What it did: the first good sample, 17,562, is -176 against -29, so 147 out. Sample 18,062 is
     12 out. Those were the worst over 20,000 restarts for each of ten heart rates and both mains.

### For the owner to decide
Each of these follows the rules as they're written, but could hurt a user.
- **A loose lead that still picks up hum is marked good.** After 10,000 samples of the default
  horse, 20 seconds of only an offset of 1,000, 500 µV of hum and a little noise were all good, with
  no dropout. With the hum filtered out, that looks like a stopped heart.
- **A truly flat trace is marked lost,** as a lead that's off is. The default horse with no hum,
  drift or noise had 35 dropouts in a minute. A lead that sticks between the rails is good for its
  first 249 equal samples.
- **"Good" can be 147 counts from an unbroken trace,** as above. That's over half the height of the
  simulated P wave. The ticket accepts a gap here, but README.md gave it as 131.
- **Turning over can change a mark** (the open question in NOTES.md). With a largest jump of 65,535,
  and a wobble on 20,000 for 1,000 samples and then on -15,008, sample 1,004 is -32,768 and good.
  Turned over, it's 32,767 and clipped.
- **A caller's own sections can be far out with no warning** after one saturates. A low-pass section
  with a gain of 100, followed by a gain of 0.01, was given 20,000 for 1,000 samples and then zeros.
  Samples that weren't counted as clipped were up to 14,609 counts out.
- **They may never rest.** `design.notch(100.0, 0.1, 500.0)`, after ten seconds of the default
  horse, wasn't at rest after 5 million zeros. The demo's `while not filter.is_at_rest()` would hang
  if it were copied for such a filter.

### What was tried
All of it was from a separate program that added the package, as README.md says to.
- README.md's three examples, and a caller's own claim about ten sections, which was proved.
- 5.4 million samples through the watched filter, against a floating-point model written afresh in
  Python. They had runs and jumps at the edge of each rule, overloads, and settings out to the ends
  of Int. Steps, both kinds of chunk, empty chunks and the switch were mixed at random. Every mark
  and total agreed, and the worst error was 0.510.
- Chunks against steps for 1, 3, 4, 7, 10, 100 and 700 sections, some saturating: no difference.
- 20,000 stops, after square waves from rail to rail: the slowest was at rest in 7 seconds.
- 146,689 accepted designs, near both ends of the band, against their worked-out responses: all
  within the 2% and 4% limits. NaN, infinite, negative and tiny arguments caused no panic.
- An hour of horse at each of ten rates from 20 to 250, for both mains: the hum left at most 12, and
  the drift 38. Scenes with every field at its limit caused no panic.
- Times for horses, ramps, stairs, blips and tones, in chunks from 250 samples to a whole day.

## 2027-01-06, a second review, at 46ab369
No new bug was found. The code is the same as in the review above, so its two bugs are still open.
This one looked at other builds and targets, at shipping, and at faults that the simulated horse
doesn't have. Samples are numbered from 1.

### For the owner to decide
Each of these follows the rules as they're written, but could hurt a user. Unless it says otherwise,
each is a minute of the default horse through a 50 Hz watched filter with the default settings.
- **An electrode that shifts by less than the largest jump gives a false dip, marked good.** With
  2,000 taken off every sample from 10,001 on, that sample comes out as -1,890 and not -42, which is
  as deep as a beat. With 7,000, good samples are up to 7,168 out, and over 100 out for 1.6 seconds.
  Neither is a dropout, though a shift of 9,000 is.
- **The supplied filter doesn't count samples that the monitor clipped.** With `offset: 31_000`,
  8,816 of 30,000 inputs are 32,767, and `process` returns 0. After the first ten seconds the output
  is up to 834 from that with no offset. With `offset: 32_000`, it returns 1, and only 23 of 30
  beats still dip below -1,000. The watched filter marks those inputs lost.
- **Strong hum loses the whole trace, though the lead is on.** The jump rule sees the hum before
  it's filtered. With `hum: 6000` and 60 Hz mains for both horse and filter, all 30,000 samples are
  lost, with no dropout. The supplied filter leaves only 124 of that hum. At 50 Hz, `hum: 7000`
  loses half of them, and `hum: 9000` all. README.md doesn't say that hum counts toward a jump.
- **"500 µV of hum leaves at most 12" needs mains that's as near its frequency as the horse's,**
  which is 0.02 Hz off. In place of the horse's hum, a 500 µV tone leaves 26 at 50.1 Hz, 51 at
  50.2 Hz, and 226 at 49 Hz, as a generator might give. At 60 Hz, which is the wrong mains, or at
  200 Hz, the fourth harmonic, nearly all of it is left. The marks are good throughout.
- **No dropouts, or one, doesn't mean a sound recording.** If the lead comes off for good after
  sample 549, there are none. If every 551st sample from 10,001 on is 32,767, no later sample is
  good, and there's one. If it's every 552nd, there are 37, with the same marks in total.

### What was tried
It was all on a copy of the package, mostly from a separate program that added it.
- Six builds of one program, which were plain, `--dev`, `--min`, `--no-avx512`, JavaScript and Wasm,
  gave the same coefficients, horses, samples and totals. In each, chunks agreed with steps for
  random cascades of 1, 2, 4, 5, 6, 8 and 9 sections, and for the watched filter with its switch.
- test/watched_speed.stet passed when built plainly, with `--min` and with `--no-avx512`. The demo
  and both benchmarks ran.
- `stet release` of the package passed. So did that of a caller with `must only panic explicitly`
  and its own claims about 16 sections.
- From C, through a wrapper: chunks of every size from 0 to 4,200, hard against unreadable memory at
  either end, caused no fault. Four threads at once each got what one did. The machine code had no
  floating-point arithmetic and no call to an allocator, and used at most 10.3 KB of stack.
- Five minutes of horse at every rate from 20 to 250, for both mains. The rate was right, and every
  beat came through within 3 samples and at 0.88 to 1.03 of its size. The hum left at most 12 and
  the drift 37, and the watched filter lost nothing after its first 50 samples.
- 105 everyday designs at 250 to 8,000 samples a second, and README.md's 0.05 Hz cutoff with
  notches, each stopped 20 times. All were within 0.7 of floating point. Two notches 0.5 Hz wide
  sometimes didn't rest, and the 0.05 Hz cutoff took 49 seconds to, both of which README.md allows.
- The watched filter's slow paths: chunks of 1, 7 and 12, a lead that's off, spikes and constant
  clipping. At the slowest of those rates, a day would take under 4 seconds.
