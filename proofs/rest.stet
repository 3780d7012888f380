// Why a rest lasts and can be passed over, and what it takes to clear a filter.

part of heart_filter

// At rest, each step only counts one more quiet sample.
proof fn rests<n>(filter: Cascade<n>, held: [i16]) {
  require filter.is_at_rest(), every sample in held { Int(sample) * 4096 == filter.inputs.last }
  decreases held.size

  spec quiet_samples = (filter.quiet_samples + held.size) % samples_before_clearing
  claim identical(filter.after(held), Cascade { ..filter, quiet_samples })
  claim every i in 0..held.size { filter.output_at(held, i).sample == 0 }
  claim filter.clipped_in(held) == 0

  if held.last() is some(last) {
    earlier = held[..held.size - 1]
    rests(filter, earlier)
  }
}

internal proof fn stays_at_rest<n>(filter: Cascade<n>, trace: [i16], held: [i16]) {
  require trace.size > 0, every sample in held { sample == trace[trace.size - 1] }

  spec stopped = filter.after(trace)

  require stopped.is_at_rest()

  claim stopped.after(held).is_at_rest() and stopped.clipped_in(held) == 0
  claim every i in 0..held.size { stopped.output_at(held, i).sample == 0 }

  rests(stopped, held)
}

// Whether the samples from `from` up to `to` are all quiet.
internal spec fn Cascade.is_quiet_through<n>(self, trace: [i16], from: Int, to: Int) -> Bool {
  0 <= from <= to <= trace.size and every i in from..to { @after(trace[..i]).is_quiet_at(trace[i]) }
}

// The count in a filter that started as new is a true count of the latest quiet samples.
internal proof fn counts_quiet_samples<n>(taps: [Coefficients; n], trace: [i16], end: Int) {
  require n > 0, 0 <= end <= trace.size
  decreases end

  spec filter = Cascade.new(taps)
  claim filter.is_quiet_through(trace, end - filter.after(trace[..end]).quiet_samples, end)

  if end > 0 { counts_quiet_samples(taps, trace, end - 1) }
}

// Each quiet sample brings the clearing a step nearer, until the filter is at rest.
internal proof fn nears_rest<n>(filter: Cascade<n>, trace: [i16], from: Int, to: Int) {
  require filter.is_quiet_through(trace, from, to)
  decreases to - from

  spec now = filter.after(trace[..to])
  claim now.is_at_rest() or now.quiet_samples >= to - from

  if to > from { nears_rest(filter, trace, from, to - 1) }
}
