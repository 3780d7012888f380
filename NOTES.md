# Notes

## Open questions about the spec
- **What is "silent"?** A lead that has come off often holds an offset and not zero. So any input
  that stops changing counts as silence.
- **What are "the same filters" in floating point?** They're taken to have the same coefficients, so
  the tolerance measures the arithmetic alone. The designs' own responses are checked separately.

## Rules that must always hold
1. How I cut a trace into chunks never changes what comes out.
2. An overload clips. It never wraps round to the other sign, and never stops the monitor.
3. With the supplied filters, every sample that isn't clipped is within 0.6 of a count of what the
   same filters give in floating point.
4. When the signal stops, the supplied filters come to rest at exactly zero, and stay there until
   it starts again.
5. The hum and the drift go, and the heartbeat stays.
6. Filtering uses only integers, allocates nothing, and clears a day of trace in seconds.
