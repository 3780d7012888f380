# Notes

## Open questions about the spec
- **Does rule 6's limit cover the start of a trace that's under a second long?** It's missed if such
  a trace is nearly all leading zeros, which a new supplied filter passes over at rest. For 249
  zeros and a 1, that takes 0.04 µs, and the watched filter 0.3 µs, since it still has to watch them.
  The cost comes once for each filter, and by 500 samples the trace is within the limit.

## Rules that must always hold
1. How I cut a trace into chunks never changes what comes out: the samples, or a watched filter's
   marks and totals.
2. An overload clips. It never wraps round to the other sign, and never stops the monitor.
3. With the supplied filters, every sample that isn't clipped is within 0.6 of a count of what the
   same rounded coefficients give in floating point. So is each of a watched filter's settling and
   good samples, with the floating-point version restarted and turned over in the same way.
4. When the signal stops, the supplied filters come to rest at exactly zero, and stay there until
   it starts again. A watched filter says that it's at rest only if its output will stay zero until
   the input changes, and always does from the 250th equal sample.
5. The hum and the drift go, and the heartbeat stays.
6. Filtering, watched or not, uses only integers, allocates nothing, and clears a day of trace in
   seconds. In chunks of 250 or more, a trace with no bad or clipped samples takes at most twice as
   long in a watched filter as in the supplied one, however faint it is, with or without marks, and
   either way up.
7. Once a watched trace is back, its values owe nothing to what came before the loss, or to a steady
   offset that makes no sample bad.
8. Turning a watched filter over, or back, never loses a sample, restarts the filter or counts as a
   dropout.
9. While a watched filter isn't turned over, its samples and marks are exactly those of one that
   never was.

## Other rules
- For a filter that isn't watched, input that's stuck at any value is silence, even at a rail.
- The tolerance and coming to rest are promised only for the supplied filters.
- A new filter that isn't watched starts from zero, so an offset in its first samples is a step.
  That takes a few seconds to die away.
- A design is refused if a frequency isn't between 0 and half the sample rate, or if rounding its
  coefficients could move a frequency by more than 2%, or a notch's width by 4%. So is a notch that
  would leave more than 2% of a tone at its center, and a high-pass section whose gain at half the
  sample rate would be over 2% out.
- A watched filter refuses a low rail that isn't below the high, or a largest jump under 1. A rail
  may be beyond 16 bits, and then no sample reaches it.
- A sample is bad if it's at or beyond a rail, is more than the largest jump from the one before, or
  is the 250th or later in a run of equal ones. A trace's first sample is never a jump.
- Bad samples are lost and come out as 0, and so do the first 50 in a row that aren't bad. The
  supplied filter then restarts at rest on the mean of those 50, with halves going up. Its first 500
  samples are settling and the rest good, but any that it clips is marked clipped, and still counts
  toward the 500.
- "Good" promises nothing about how near an unbroken trace a sample is.
- A dropout is a bad sample that directly follows at least 550 that weren't bad.
- A watched filter doesn't say that it's at rest before the 250th equal sample, even if it's new or
  its input is at a rail.
- A new watched filter isn't turned over. The switch applies from the next sample, and stays as it's
  set through any loss and restart. The rails, the jumps and the baseline go by the input as given.
- While it's turned over, each sample comes out with the opposite sign, so one that was clipped to
  32,767 is -32,767. But -32,768 comes out as 32,767, and is marked and counted as clipped.
- In the simulation one count is one microvolt, and a scene always gives the same trace.
- A scene's offset is added before the monitor clips. While its lead is off it reads 32,767, and the
  heart beats on unseen: a reading's `heart` is still the heart's voltage.
