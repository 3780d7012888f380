# heart_filter
A vet's heart monitor picks up hum from the stable's wiring, and slow drift from the horse's
movement. This package clears both from a racehorse's heart trace, and comes to rest when the signal
stops. Its filters are cascades of fixed-point biquads, which are called *sections* here. They use
only integers and allocate nothing, and a day of trace takes about an eighth of a second.

There are two filters to choose from.
- [The supplied filter](#the-supplied-filter) filters every sample as it is. Choose it for a trace
  that you know is sound, or one that's simulated without noise.
- [The watched filter](#the-watched-filter) is built on it, and also marks the trace as lost when
  the input reaches the monitor's limits, jumps too far or sticks at one value. Choose it for a live
  horse, whose electrodes can come loose. It doesn't catch every loose lead, so read
  [Before you trust a mark](#before-you-trust-a-mark).

The arithmetic and the rules for marks are [proved](#whats-proved). How well the filters clear hum
and drift, how accurate they are and how fast they run are [only tested](#whats-only-tested).

## Filtering a trace
A trace is a run of 16-bit samples, at 500 a second. A sample's unit is called a *count*, and for
the package's simulated horse one count is one microvolt.

Add the package to your program with `stet add DIR stable/heart_filter`, where DIR is this folder.
Then put this in your src/main.stet, and run `stet run src/main.stet`. It filters five seconds of
the simulated horse, a second at a time.

```stet
import stable/heart_filter
import stable/heart_filter/horse { Horse }

fn main() {
  var racehorse = Horse.new(), filter = heart_filter.for_mains(:hz50)
  var chunk = [i16(0); 500]
  for second in 1..=5 {
    racehorse.fill(edit chunk)  // Or read the samples from your own monitor.
    before = copy chunk[..4]
    clipped = filter.process(edit chunk)
    Console.print("second {second}: {before} became {chunk[..4]}, with {clipped} clipped")
  }
}
```

It prints the first four samples of each second, before and after filtering.

```text
second 1: [751, 1241, 1196, 1110] became [694, 1113, 1089, 1041], with 0 clipped
second 2: [1419, 1798, 1699, 1644] became [-30, -51, -54, -55], with 0 clipped
second 3: [2276, 2534, 2395, 2374] became [83, 59, 53, 48], with 0 clipped
second 4: [2428, 2581, 2449, 2436] became [-90, -101, -92, -110], with 0 clipped
second 5: [2657, 2742, 2642, 2674] became [140, 166, 192, 218], with 0 clipped
```

The input rides on the drift, and the hum makes it swing from one sample to the next. The filter has
only just started in the first line, but after that it leaves the heart's own small waves.

| Call | What it does |
|-|-|
| `for_mains(:hz50)` or `:hz60` | Makes a supplied filter for your mains frequency. Use one for each trace. |
| `filter.process(edit samples)` | Filters a chunk of any size in place, and returns how many samples it clipped to fit in 16 bits. |
| `filter.step(sample)` | Filters one sample, and returns its `sample` and `is_clipped`. |
| `filter.is_at_rest()` | Says whether nothing is left ringing. If so, the output is zero until the input changes. |
| `Horse.new(scene)`, then `fill` or `read` | Simulates a horse, with the heart rate, hum, drift, noise and electrode `offset` of a `horse.Scene`. With `lead_off: LeadOff { after: 10_000, samples: 1000 }`, samples 10,001 to 11,000 read 32,767. |

The demo draws a trace before and after filtering, and then a lead coming off and back on. Run it
from this folder with `stet build demo/main.stet -o tmp/demo && tmp/demo`.

## The supplied filter
A 0.5 Hz Butterworth high-pass section takes out the drift. Then three notches, each 4 Hz wide, take
out the mains frequency and its second and third harmonics. The filter makes two promises.

- Every unclipped sample is within a **tolerance of 0.6 of a count** of what the same coefficients
  give in 64-bit floating point. That holds even straight after an overload, since only the final
  output clips: no 16-bit input can saturate one of these sections.
- It's **at rest within 10 seconds** of the input going to zero, or sticking at any other value. The
  output and all of the sections' state are then exactly zero.

It also has some limits.

- Its count of clipped samples leaves out those that the monitor itself clipped. On an offset of
  31,000, a minute of the simulated horse has 8,816 samples of 32,767, and the count is 0.
- On the simulated horse, 500 µV of hum leaves at most 12, but that needs mains that's close to its
  frequency. A tone of 500 µV at 50.2 Hz leaves about 50.
- An input that's stuck fades to a flat line, like a stopped heart, and a large offset spoils nearly
  three seconds with no warning.
- A cutoff of 0.5 Hz is a monitor's, and bends the slow parts of a resting horse's beat. To measure
  those, make [your own sections](#your-own-sections) with `design.high_pass(0.05, 500.0)`, which
  lets more drift through.

## The watched filter
The watched filter is a supplied filter that checks its input, and gives every sample a *mark*. It
picks a lost trace up a tenth of a second after its last bad sample.

### What the marks mean
The filter has three settings. The low and high *rails* are the limits of the monitor's range, and
are -32,768 and 32,767 by default. The *largest jump* is the furthest that one sample may be from
the one before, and is 8,000 by default.

An input sample is *bad* if it's at or beyond a rail, is more than the largest jump from the one
before, or is the 250th or later in a run of equal ones. A simulated trace with no noise can trip
that last rule. At the start, and after each bad sample, the filter waits for 50 in a row that
aren't bad. Their mean, to the nearest count with halves going up, is the *baseline*. Until the next
bad sample, the output is then that of a supplied filter that had been at rest on the baseline.

| Mark | Which samples get it |
|-|-|
| `:lost` | Bad ones, and those that it waits for. They come out as 0. |
| `:settling` | The first 500 after a wait. |
| `:good` | The rest. |
| `:clipped` | Any that would be settling or good, but that the supplied filter clips, or that's too low to [turn over](#if-the-leads-are-swapped). |

A *dropout* is a bad sample that directly follows at least 550 that weren't, so a flickering lead
counts once.

### Before you trust a mark
The marks go by the input alone, and that can't always show what the electrodes are doing.

- **"Good" doesn't mean that the lead is on.** A loose lead that stays between the rails, doesn't
  jump and still picks up hum or noise is marked good, with no dropout. The hum is then filtered
  out, so **a flat line that's marked good may be either a loose lead or a stopped heart.**
- **An electrode that shifts can give a false beat, marked good.** A shift within the largest jump
  gets through, and spoils more than a second of trace. On the simulated horse, a shift of 2,000
  turns a sample of -42 into -1,890, as deep as a real beat, and samples are still over 100 counts
  out 1.3 seconds later. A lower `largest_jump` catches more shifts, but allows less hum. At 1,500
  it catches that one, and loses nothing more of the default horse.
- **Strong hum can lose the whole trace, with the lead on.** Hum counts toward a jump, because jumps
  are measured before it's filtered out. The default setting allows a `hum` of about **5,000 µV** on
  the simulated horse with 60 Hz mains, and 6,000 with 50 Hz. That's the mains tone's peak, with the
  horse's harmonics on top. At 6,000 and 60 Hz every sample is lost, and there's no dropout, since
  the trace never settles. A higher `largest_jump`, such as 10,000, brings the trace back, but lets
  larger shifts through.
- **No dropouts, or one, doesn't mean a sound recording.** A trace that starts to hit a rail on
  every 551st sample is never good again, but has only one dropout. So look at the other totals too.
- **The first good samples after a restart can still be out.** A restart takes more than 500 samples
  to die away completely, above all if the wait fell on a beat. Allow for the first good samples
  being up to **200 counts** from what an unbroken trace gives, and up to **20** from a second later
  on. Those figures cover the simulated horse at every heart rate, from 20 to 250, and for both
  mains, with the default hum, drift and noise, wherever the lead comes back. A trace with larger
  beats, hum or drift can be further out.

### Using it
Here the horse's lead comes off after four seconds, and stays off for one.

```stet
import stable/heart_filter/horse { Horse, LeadOff, Scene }
import stable/heart_filter/watched { Mark }

fn main() {
  var racehorse = Horse(Scene { offset: 20_000, lead_off: LeadOff { after: 2000, samples: 500 } })
  var filter = watched.for_mains(:hz50)
  var chunk = [i16(0); 250], marks = [Mark.lost; 250]
  for _ in 0..20 {
    racehorse.fill(edit chunk)
    filter.process_and_mark(edit chunk, edit marks)
    for at, sample in chunk { Console.print("{sample} {marks[at]}") }
  }

  Console.print("{filter.totals.lost} samples lost, dropouts: {filter.totals.dropouts}")
}
```

It prints each of the 5,000 samples with its mark, and then `601 samples lost, dropouts: 1`.

| Call | What it does |
|-|-|
| `watched.for_mains(mains)` | Makes a watched filter. Use one for each trace. |
| `watched.for_mains(mains, watched.Settings { low_rail: -2048, high_rail: 2047, largest_jump: 500 })` | Makes one for another monitor. It fails if the low rail isn't below the high, or the largest jump is under 1. |
| `filter.process_and_mark(edit samples, edit marks)` | Filters a chunk of any size in place, and fills in `marks`, which has to be as long. |
| `filter.process(edit samples)` | Filters a chunk without keeping its marks, if you only want the totals. |
| `filter.step(sample)` | Filters one sample, and returns its `sample` and `mark`. |
| `filter.set_turned_over(true)` or `false` | Turns the output over, or back, from the next sample. |
| `filter.is_turned_over()` | Says which way it's set. A new filter isn't turned over. |
| `filter.totals` | Has the numbers of `lost`, `settling`, `clipped` and `good` samples so far, and of `dropouts`. |
| `filter.is_at_rest()` | Says whether the last 250 samples were equal. If so, the output is zero until the input changes. |

Settling and good samples are within 0.6 of a count of the floating-point version, restarted and
turned over in the same way.

### If the leads are swapped
With the electrodes on the wrong way round, every beat is upside down. You can turn the filter over,
or back, between any two samples or chunks. Nothing is lost, and the filter doesn't restart.

```stet
import stable/heart_filter/horse { Horse }
import stable/heart_filter/watched

fn main() {
  var racehorse = Horse.new(), filter = watched.for_mains(:hz50)
  var chunk = [i16(0); 500]
  for second in 0..20 {
    racehorse.fill(edit chunk)
    for edit sample in chunk { sample = -sample }  // The leads are swapped.
    if second == 10 { filter.set_turned_over(true) }  // From here on, it's the right way up.
    filter.process(edit chunk)
    for sample in chunk { Console.print("{sample}") }
  }
}
```

It prints the 10,000 filtered samples. This horse's main wave is a deep dip. So it points up, to
1,802, for the first ten seconds, and then down as it should, to -1,793.

While it's turned over, each sample comes out with the opposite sign, and lost ones are still 0. It
stays that way until you set it again, through any loss and restart. The rails, the jumps and the
baseline still go by the input as the monitor gave it.

An output of -32,768 has no opposite in 16 bits. Turned over, it comes out as 32,767, and is marked
and counted as clipped. No other mark changes.

## Your own sections
`Cascade.new(taps)` makes a filter from an array of your own sections. To design one, import
`stable/heart_filter/design`, and call `design.high_pass(cutoff_hz, sample_rate_hz)` or
`design.notch(center_hz, width_hz, sample_rate_hz)`. Those fail if the section can't be made
accurately. Your filter has the supplied one's calls, and clips and takes chunks in the same way.
But it has no stated tolerance, and two more limits.

- **It may never rest,** so put a limit on any wait for `is_at_rest()`. At 500 samples a second, a
  notch 0.1 Hz wide can keep up an oscillation that's too large to be cleared. At 0.01 Hz wide, it
  can reach the output as ±1. A stuck input only counts as silence if it's zero or the *first*
  section blocks it, so put a high-pass section first.
- **A section that saturates spoils the samples after it too,** until its ringing dies away. Those
  can be thousands of counts out, and aren't counted as clipped. A section saturates at 16 times
  full scale.

## The arithmetic
A sample is multiplied by 4096, to make a 32-bit *level*. Coefficients have 28 fraction bits. Each
section adds its five products and its last rounding error in 64 bits, rounds down to a level, keeps
the new error, and saturates. The last level is rounded to the nearest count, with halves going up,
and clipped to 16 bits. A sample counts as clipped if that changed it, or a section saturated on it.

Error feedback can leave an oscillation, which in the supplied filters is a few thousandths of a
count. So any cascade's sections are cleared once the input has been silent, and each of their
outputs within 256 levels (1/16 of a count) of zero, for 500 samples in a row. Silent means
unchanged, and either zero or an offset that the first section blocks.

## Speed
`process` runs up to eight sections side by side in vector lanes, and passes over the samples for
which the filter is at rest. It's proved to give exactly what the *plain loop* does, which calls
`step` for each sample. That loop still takes chunks of under three samples for each section, longer
cascades, and any block in which a section may have saturated or the filter may be waiting to
clear. A faint trace can have many of those.

These times are from one core of a 3 GHz Xeon. Filters share nothing, so each trace can have a core.
To time them on your machine, build and run bench/yard.stet, bench/odd.stet or
test/watched_speed.stet, as you would the demo.

| Trace | Time |
|-|-|
| A day for each of ten horses (bench/yard.stet) | 1.25 s |
| Chunks of 30,000, 250, 16 or 1 | 2.8, 2.9, 6 or 12 ns a sample |
| Full-scale noise, which keeps clipping | 3.1 ns a sample |
| A faint trace, which only moves by a count or two | 3 to 14 ns a sample |
| A filter at rest | 0.1 ns a sample |
| Four sections of your own that keep saturating | 23 ns a sample |

A supplied filter is 280 bytes. `process` also uses up to about 10 KB of stack.

In chunks of 250 or more, a trace with no bad or clipped samples takes up to about 1.3 times as
long in the watched filter, with or without marks, and either way up. That's 3.2 to 4.7 ns a sample,
however faint the trace is: a stuck input is lost before it could be cleared, so the watched filter
leaves the clearing rule out. Turning it over adds about 3%. It works in blocks of up to 250
samples, and a block that has a lost or a clipped sample goes a sample at a time.

The one known exception is a whole trace that's under a second long, and nearly all leading zeros.
A new supplied filter is at rest on those, so 249 zeros and a 1 take it 0.04 µs, and a watched one
0.3 µs.

## What's proved
The proofs are about the arithmetic and the rules. For every filter, watched or not, it's
[only tested](#whats-only-tested) that the hum and the drift go, that the output is within the
tolerance, and that it's fast.

These hold for any coefficients and any samples, in a cascade of **one to nine sections**. Longer
ones run the same code as nine do. The laws are in proved.stet, and the claims that they rest on are
at the top of `step` and `process`.
- **`step` does the arithmetic above.** Each section feeds the next. A section's output and rounding
  error add up to its exact sum, or else its output is the rail on the sum's own side. A sample is
  reported as clipped just when a section saturated or the last level didn't fit in 16 bits.
- **`process` does what `step` would** for each sample in turn. It gives the same samples, counts
  the same ones as clipped, and leaves the same filter.
- **Chunks don't matter.** Wherever a trace is cut, the chunks give exactly the samples that the
  whole does, their counts of clipped samples add up to the whole's, and they leave the same filter.
- **Nothing wraps.** Each sample from `process` is the nearest count to the last section's exact
  sum, or else the rail on that sum's side.
- **Only a quiet filter is cleared.** A sample is *quiet* if the input is silent and every section's
  output is within 1/16 of a count of zero. Nothing is cleared without 500 quiet samples in a row,
  and 500 in a row always leave the filter at rest. That the supplied filters get quiet is only
  tested.
- **A rest lasts.** A filter that's at rest stays so, gives zeros and clips nothing, until its input
  changes.
- `process` and `step` never panic, and `process` always finishes. The compiler checks that they
  allocate nothing.

Your own claims about a call of `process` can use `after`, `output_at` and `clipped_in`, which say
what its steps would give. Your `stet prove` then proves them for the length that you use, even if
that's over nine.

These hold for **the watched filter**, with either mains, any settings and any samples. Its rules
are written out in rules.stet, and the laws are in proved_watched.stet.
- **It follows the rules for bad samples, baselines and marks.** If it's never turned over, each
  sample's value and mark are what those rules give for the trace so far. Either way up, the totals
  count the marks that it gave, and the dropouts. It refuses settings only if the low rail isn't
  below the high or the largest jump is under 1, and then always does.
- **The switch only turns samples over.** However it's used, each sample and mark is that of a filter
  that was never turned over, but with the opposite sign while the switch is on. The one exception
  is -32,768, which becomes 32,767 and is marked clipped. The switch never loses a sample or adds a
  dropout, and it stays as it's set.
- **A restart is a real rest.** After a wait, it gives exactly what a supplied filter would if that
  had come to rest on the baseline, turned over if the switch is on. Nothing wraps, either way up.
- **The past and the offset are forgotten.** Say that two traces are the same after a loss, but for
  a steady offset. With the same mains, settings and switch, they get the same values and marks
  until either has a bad sample, whatever came before the loss.
- **Chunks don't matter.** A chunk gives what `step` would for each sample. Wherever a trace is cut,
  and whether or not marks are kept, the samples, marks and totals are the same.
- **Rest.** It says that it's at rest when the last 250 samples were equal, and at no other time. It
  then gives zeros until its input changes.
- `process` and `process_and_mark` always finish. The compiler checks that they, `step` and
  `set_turned_over` allocate nothing. Those four only panic if `marks` is the wrong length, or if a
  total would overflow, which takes 500 million years of trace.

None of that says that a mark is right about the electrodes. See
[Before you trust a mark](#before-you-trust-a-mark).

## What's only tested
- The tolerance is tested on generated traces, on overloads and on a whole simulated day, where the
  worst error is 0.504. Tests also work out the worst case over all inputs from the impulse
  responses, in floating point. It's 0.597: half a count from the last rounding, 0.034 from the
  sections' rounding, and 0.063 from all that's ever been cleared.
- Tests show that the supplied filters come to rest in 10 seconds, and that none of their sections
  saturates, both on traces and by the same kind of worst case.
- The designs' responses are tested. One that's accepted is within 2% of its frequency and 4% of its
  width. A notch leaves at most 2% of a tone at its center, and a high-pass section's gain at half
  the sample rate is within 2% of 1.
- On the simulated horse, 500 µV of hum leaves at most 12, 1,500 µV of drift leaves at most 40, and
  every beat comes through, from 28 a minute to 240.
- The speed is tested, and so is that a live trace does go through the lanes and a rest is passed
  over. The proofs would still hold if everything were left to the plain loop.
- The watched filter's tolerance is tested either way up, on generated traces and on a simulated day
  in a racing yard, where the worst error is 0.508. So is its speed, against the limit of twice the
  supplied filter's time, on horses and on a hundred drawn faint traces.
- The figures of 200 and 20 counts after a restart come from slow/restarts.stet. It tries nearly
  three million restarts, over every heart rate and both mains, and the worst gaps are 149 and 13.
  test/restarts.stet tries one in eleven of those.
- The other figures under [Before you trust a mark](#before-you-trust-a-mark) are tested, and so are
  the simulated horse's offset and its lead coming off.

An unstable section can't be made: its type checks that, and an attempt panics. Nothing but reading
the code checks that filtering uses no floating point, though its answers are proved to be those of
the integer arithmetic above.

## Finding your way around the code
| Where | What's there |
|-|-|
| heart_filter.stet | It has the supplied filter's calls. Start with `step`, which says what a filter does. |
| cascade/ | These are that module's other parts: the supplied designs, the clearing rule, the blocks, the cascade that's never cleared, and the terms that the claims use. |
| biquad.stet, lanes.stet | They run one section, and several side by side. |
| watched.stet, lead.stet | They're the watched filter, and its tests for bad samples. |
| design.stet, horse.stet | They design sections, and simulate the horse. |
| proved.stet, proved_watched.stet, rules.stet, proofs/ | They hold the laws, the watched filter's rules and the lemmas. |
| reference/ | It has the plain and floating-point versions that the tests compare with. |
| support/ | It has the traces and helpers that the tests and timings share. |

To check a change, run `stet prove --thorough` and then `stet test --thorough --scripts`.
