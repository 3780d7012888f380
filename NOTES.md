# Notes

## Open questions about the spec
- **What is "silent"?** A lead that has come off often holds an offset and not zero. So any input
  that stops changing counts as silence. That includes a monitor that's stuck at its rail, which
  after a few seconds gives zeros and reports no clipping.
- **What are "the same filters" in floating point?** They're taken to have the same coefficients, so
  the tolerance measures the arithmetic alone. The designs' own responses are checked separately.
- **Is the tolerance only for the supplied filters?** It's taken to be. After a caller's own section
  has saturated, later samples can be thousands of counts out without being counted as clipped. The
  alternative is to count them all until the filter is next at rest.
- **Should a caller's own filter have to come to rest?** The spec only asks it of the supplied ones,
  and a notch 0.1 Hz wide may never rest. The alternatives are to refuse such designs, or to work
  out the level for clearing from each cascade's sections.

## Rules that must always hold
1. How I cut a trace into chunks never changes what comes out.
2. An overload clips. It never wraps round to the other sign, and never stops the monitor.
3. With the supplied filters, every sample that isn't clipped is within 0.6 of a count of what the
   same filters give in floating point.
4. When the signal stops, the supplied filters come to rest at exactly zero, and stay there until
   it starts again.
5. The hum and the drift go, and the heartbeat stays.
6. Filtering uses only integers, allocates nothing, and clears a day of trace in seconds.

## Other rules
- A new filter starts from zero, so an offset in its first samples is a step. That takes a few
  seconds to die away.
- A design is refused if a frequency isn't between 0 and half the sample rate, or if rounding its
  coefficients could move a frequency by more than 2%, or a notch's width by 4%. So is a notch that
  would leave more than 2% of a tone at its center, and a high-pass section whose gain at half the
  sample rate would be over 2% out.
- In the simulation one count is one microvolt, and a scene always gives the same trace.
