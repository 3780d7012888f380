# Reviews

## 2027-01-06, at 34c204f
No wrong sample, mark or total was found, and no panic. One promise about speed is broken, and one
figure in README.md is too low. Samples are numbered from 1.

### Bugs
1. **A faint, healthy trace can take six times as long in the watched filter.**
   - Input: 30,000 samples that repeat 1, 2, 2, 1, 0, -1, -2, -2, -1, 0, which is 2 µV of 50 Hz hum.
     Give them as one chunk to `process` of `heart_filter.for_mains(:hz50)`, and to that of
     `watched.for_mains(:hz50)`. No sample is bad or clipped: only the first 50 are lost.
   - Right answer: at most twice the supplied filter's time, by rule 6 in NOTES.md and the ticket's
     meaning of a healthy trace. README.md says 1.1 to 1.25 times.
   - What it did: 23 to 25 ns a sample against 4.0, with or without marks (best of 200, in two
     runs). The default horse took 1.25 times as long in the same runs.
   - A slow staircase does it too. With `i16(i / 100)` for i in `0..30_000`, it takes 4.6 to 4.9
     times as long in chunks of 500, and about 3 times as one chunk.
   - The harm is small: a day would still take about a second, and no simulated horse was over the
     limit.
2. **README.md understates how far out the first good samples can be.**
   - Input: the default horse with `lead_off: LeadOff { after: 16_010, samples: 1000 }`, through a
     50 Hz watched filter, beside the same horse with its lead on.
   - Right answer: README.md's warning, which the owner asked to keep, gives "up to 131 counts" for
     the simulated horse, "and a second later up to 10".
   - What it did: the first good sample, 17,562, is -176 against -29, so 147 out. Sample 18,062 is
     12 out. Those were the worst over 20,000 restarts for each of ten heart rates and both mains.

### For the owner to decide
Each of these follows the rules as they're written, but could hurt a user.
- **A loose lead that still picks up hum is marked good.** After 10,000 samples of the default
  horse, 20 seconds of only an offset of 1,000, 500 µV of hum and a little noise were all good, with
  no dropout. With the hum filtered out, that looks like a stopped heart.
- **A truly flat trace is marked lost,** as a lead that's off is. The default horse with no hum,
  drift or noise had 35 dropouts in a minute. A lead that sticks between the rails is good for its
  first 249 equal samples.
- **"Good" can be 147 counts from an unbroken trace,** as above. That's over half the height of the
  simulated P wave. The ticket accepts a gap here, but README.md gave it as 131.
- **Turning over can change a mark** (the open question in NOTES.md). With a largest jump of 65,535,
  and a wobble on 20,000 for 1,000 samples and then on -15,008, sample 1,004 is -32,768 and good.
  Turned over, it's 32,767 and clipped.
- **A caller's own sections can be far out with no warning** after one saturates. A low-pass section
  with a gain of 100, followed by a gain of 0.01, was given 20,000 for 1,000 samples and then zeros.
  Samples that weren't counted as clipped were up to 14,609 counts out.
- **They may never rest.** `design.notch(100.0, 0.1, 500.0)`, after ten seconds of the default
  horse, wasn't at rest after 5 million zeros. The demo's `while not filter.is_at_rest()` would hang
  if it were copied for such a filter.

### What was tried
All of it was from a separate program that added the package, as README.md says to.
- README.md's three examples, and a caller's own claim about ten sections, which was proved.
- 5.4 million samples through the watched filter, against a floating-point model written afresh in
  Python. They had runs and jumps at the edge of each rule, overloads, and settings out to the ends
  of Int. Steps, both kinds of chunk, empty chunks and the switch were mixed at random. Every mark
  and total agreed, and the worst error was 0.510.
- Chunks against steps for 1, 3, 4, 7, 10, 100 and 700 sections, some saturating: no difference.
- 20,000 stops, after square waves from rail to rail: the slowest was at rest in 7 seconds.
- 146,689 accepted designs, near both ends of the band, against their worked-out responses: all
  within the 2% and 4% limits. NaN, infinite, negative and tiny arguments caused no panic.
- An hour of horse at each of ten rates from 20 to 250, for both mains: the hum left at most 12, and
  the drift 38. Scenes with every field at its limit caused no panic.
- Times for horses, ramps, stairs, blips and tones, in chunks from 250 samples to a whole day.
