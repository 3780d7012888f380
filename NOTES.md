# Notes

## Open questions about the spec
There are none.

## Rules that must always hold
1. How I cut a trace into chunks never changes what comes out: the samples, or a watched filter's
   marks and totals.
2. An overload clips. It never wraps round to the other sign, and never stops the monitor.
3. With the supplied filters, every sample that isn't clipped is within 0.6 of a count of what the
   same rounded coefficients give in floating point. So is each of a watched filter's settling and
   good samples, with the floating-point version restarted and turned over in the same way.
4. When the signal stops, the supplied filters come to rest at exactly zero, and stay there until
   it starts again. A watched filter says that it's at rest only if its output will stay zero until
   the input changes, and always does from the 250th equal sample.
5. The hum and the drift go, and the heartbeat stays.
6. Filtering, watched or not, uses only integers, allocates nothing, and clears a day of trace in
   seconds. In chunks of 250 or more, a trace with no bad or clipped samples takes at most twice as
   long in a watched filter as in the supplied one, however faint it is, with or without marks, and
   either way up. The one exception is a whole trace that's under a second long and nearly all
   leading zeros. That may miss the limit, and gets no special path.
7. Once a watched trace is back, its values owe nothing to what came before the loss, or to a steady
   offset that makes no sample bad.
8. Turning a watched filter over changes only the samples that come out while it's turned over.
   Every other sample and mark is that of a filter that never was, so turning it either way never
   loses a sample, restarts the filter or counts as a dropout.

## Other rules
- A filter that isn't watched starts from zero, so an offset in its first samples is a step.
- A design is refused if a frequency or a width isn't between 0 and half the sample rate.
- A watched filter's rail may be beyond 16 bits, and then no sample reaches it.
- If a watched filter's rails and its largest jump are both wrong, the refusal names the rails.
- A trace's first sample is never a jump.
- A clipped sample still counts toward the 500 that are settling.
- A scene always gives the same trace, and its offset is added before the monitor clips.
- While a scene's lead is off, the heart beats on unseen: a reading's `heart` is still its voltage.
