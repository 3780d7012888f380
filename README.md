# heart_filter
A fixed-point biquad cascade that clears mains hum and baseline wander from a racehorse's heart
trace, and comes to rest when the signal stops. Filtering uses only integers and allocates nothing.
A day of trace, 43.2 million samples, takes about an eighth of a second on one core.

Add it to your program with `stet add DIR stable/heart_filter`, where DIR is this folder.

```stet
import stable/heart_filter
import stable/heart_filter/horse { Horse }

fn main() {
  var racehorse = Horse.new(), filter = heart_filter.for_mains(:hz50)
  var chunk = [i16(0); 250]
  for _ in 0..20 {
    racehorse.fill(edit chunk)  // Or read 16-bit samples from your monitor, at 500 a second.
    clipped = filter.process(edit chunk)
    if clipped > 0 { Log.line("{clipped} samples were clipped") }
    for sample in chunk { Console.print("{sample}") }
  }
}
```

| Call | What it does |
|-|-|
| `for_mains(:hz50)` or `:hz60` | Makes a supplied filter. Use one for each trace. |
| `filter.process(edit samples)` | Filters a chunk of any size in place, and returns how many samples were clipped. |
| `filter.step(sample)` | Filters one sample, and returns its `sample` and `is_clipped`. |
| `filter.is_at_rest()` | Says whether nothing is left ringing. If so, the output is zero until the input changes. |
| `Cascade.new(taps)` | Makes a filter from an array of your own sections. |
| `design.high_pass(cutoff_hz, sample_rate_hz)`, `design.notch(center_hz, width_hz, sample_rate_hz)` | Design a section, or fail if it can't be made accurately. |
| `Horse.new(scene)`, then `fill` or `read` | Simulates a horse, with the heart rate, hum, drift and noise of a `horse.Scene`. |

The demo draws a trace before and after filtering: `stet build demo/main.stet -o tmp/demo && tmp/demo`.
To time it on your machine, build and run bench/yard.stet or bench/odd.stet in the same way.

## The supplied filters
They're for 500 samples a second. A 0.5 Hz Butterworth high-pass section takes out the drift. Then
three notches, each 4 Hz wide, take out the mains frequency and its second and third harmonics.

- **Tolerance.** Every unclipped sample is within **0.6 of a count** of what the same coefficients
  give in 64-bit floating point. That holds even straight after an overload, since only the final
  output clips: no 16-bit input can saturate one of these sections.
- **Rest.** Within **10 seconds** of the input going to zero, or sticking at any other value, the
  output and all of the sections' state are exactly zero.

A cutoff of 0.5 Hz is a monitor's, and bends the slow parts of a resting horse's beat. To measure
those, use `design.high_pass(0.05, 500.0)`, which lets more drift through.

## Your own sections
They clip and chunk in the same way, but have no stated tolerance and aren't sure to come to rest.

- **They may never rest,** so put a limit on any wait for `is_at_rest()`. At 500 samples a second, a
  notch 0.1 Hz wide can keep up an oscillation that's too large to be cleared. At 0.01 Hz wide, it
  can reach the output as ±1. A stuck input only counts as silence if it's zero or the *first*
  section blocks it, so put a high-pass section first.
- **A section that saturates spoils the samples after it too,** until its ringing dies away. Those
  can be thousands of counts out, and aren't counted as clipped. A section saturates at 16 times
  full scale.

## The arithmetic
A sample is multiplied by 4096, to make a 32-bit *level*. Coefficients have 28 fraction bits. Each
section adds its five products and its last rounding error in 64 bits, rounds down to a level, keeps
the new error, and saturates. The last level is rounded to the nearest count, with halves going up,
and clipped to 16 bits. A sample counts as clipped if that changed it, or a section saturated on it.

Error feedback can leave an oscillation, which in the supplied filters is a few thousandths of a
count. So any cascade's sections are cleared once the input has been silent, and each of their
outputs within 256 levels (1/16 of a count) of zero, for 500 samples in a row. Silent means
unchanged, and either zero or an offset that the first section blocks.

## Speed
`process` runs up to eight sections side by side in vector lanes, and passes over the samples for
which the filter is at rest. It's proved to give exactly what the *plain loop* does, which calls
`step` for each sample. That loop still takes chunks of under three samples for each section, longer
cascades, and any block in which a section may have saturated or the filter is waiting to clear.

These times are from one core of a 3 GHz Xeon. Filters share nothing, so each trace can have a core.

| Trace | Time |
|-|-|
| A day for each of ten horses (bench/yard.stet) | 1.25 s |
| Chunks of 30,000, 250, 16 or 1 | 2.8, 2.9, 6 or 12 ns a sample |
| Full-scale noise, which keeps clipping | 3.1 ns a sample |
| A filter at rest | 0.1 ns a sample |
| Four sections of your own that keep saturating | 23 ns a sample |

A supplied filter is 280 bytes. `process` also uses up to about 10 KB of stack.

## What's proved
These hold for any coefficients and any samples, in a cascade of **one to nine sections**. That
covers each way through the lanes, and the plain loop that takes all longer cascades. The laws are
in proved.stet, and the claims that they rest on are at the top of `step` and `process`.
- **`step` does the arithmetic above.** Each section feeds the next. A section's output and rounding
  error add up to its exact sum, or else its output is the rail on the sum's own side. A sample is
  reported as clipped just when a section saturated or the last level didn't fit in 16 bits.
- **`process` does what `step` would** for each sample in turn. It gives the same samples, counts
  the same ones as clipped, and leaves the same filter.
- **Chunks don't matter.** Wherever a trace is cut, the chunks give exactly the samples that the
  whole does, their counts of clipped samples add up to the whole's, and they leave the same filter.
- **Nothing wraps.** Each sample from `process` is the nearest count to the last section's exact
  sum, or else the rail on that sum's side.
- **Only a quiet filter is cleared.** A sample is *quiet* if the input is silent and every section's
  output is within 1/16 of a count of zero. Nothing is cleared without 500 quiet samples in a row,
  and 500 in a row always leave the filter at rest. That the supplied filters get quiet is only
  tested.
- **A rest lasts.** A filter that's at rest stays so, gives zeros and clips nothing, until its input
  changes.
- `process` and `step` never panic, and `process` always finishes. The compiler checks that they
  allocate nothing.

Your own claims about a call of `process` can use `after`, `output_at` and `clipped_in`, which say
what its steps would give. Your `stet prove` then proves them for the length that you use, even if
that's over nine.

## What's only tested
- The tolerance, on generated traces, on overloads and on a whole simulated day, where the worst
  error is 0.504. Tests also work out the worst case over all inputs from the impulse responses, in
  floating point. It's 0.597: half a count from the last rounding, 0.034 from the sections'
  rounding, and 0.063 from all that's ever been cleared.
- Coming to rest in 10 seconds, and that no supplied section saturates, both on traces and by the
  same kind of worst case.
- The designs' responses, and that one which is accepted is within 2% of its frequency and 4% of its
  width. A notch leaves at most 2% of a tone at its center, and a high-pass section's gain at half
  the sample rate is within 2% of 1.
- On the simulated horse, 500 µV of hum leaves at most 12, 1,500 µV of drift leaves at most 40, and
  every beat comes through, from 28 a minute to 240.
- The speed, and that a live trace does go through the lanes and a rest is passed over. The proofs
  would still hold if everything were left to the plain loop.

An unstable section can't be made: its type checks that, and an attempt panics. Nothing but reading
the code checks that filtering uses no floating point, though its answers are proved to be those of
the integer arithmetic above.
