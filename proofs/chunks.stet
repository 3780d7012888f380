// Why a chunk can be taken a piece at a time, and why a rest can be passed over.

part of heart_filter

// A filter that has had a trace's first `cut` samples carries on as if there were no cut.
internal proof fn resumes<n>(filter: Cascade<n>, trace: [i16], cut: Int, end: Int) {
  require 0 <= cut <= end <= trace.size

  spec resumed = filter.after(trace[..cut])
  claim identical(resumed.after(trace[cut..end]), filter.after(trace[..end]))
  claim filter.clipped_in(trace[..cut]) + resumed.clipped_in(trace[cut..end])
    == filter.clipped_in(trace[..end])

  if end > cut { resumes(filter, trace, cut, end - 1) }
}

// Whether `samples` is the input with its first `done` samples filtered.
spec fn Cascade.is_partway<n>(
  self,
  input: [i16],
  samples: [i16],
  done: Int,
  clipped: Int,
  now: Cascade<n>,
) -> Bool {
  0 <= done <= input.size == samples.size
    and (every i in 0..done { samples[i] == @output_at(input, i).sample })
    and (every i in done..input.size { samples[i] == input[i] })
    and clipped == @clipped_in(input[..done])
    and identical(now, @after(input[..done]))
}

proof fn carries_on<n>(filter: Cascade<n>, trace: [i16], cut: Int, end: Int) {
  require 0 <= cut <= end <= trace.size

  spec resumed = filter.after(trace[..cut])
  claim identical(resumed.after(trace[cut..end]), filter.after(trace[..end]))
  claim filter.clipped_in(trace[..cut]) + resumed.clipped_in(trace[cut..end])
    == filter.clipped_in(trace[..end])
  claim every i in cut..end {
    filter.output_at(trace, i) == resumed.output_at(trace[cut..end], i - cut)
  }

  resumes(filter, trace, cut, end)
  prove every i in cut..end {
    filter.output_at(trace, i) == resumed.output_at(trace[cut..end], i - cut)
  } by {
    resumes(filter, trace, cut, i)
  }
}

// At rest, a step only counts one more quiet sample.
proof fn rests_once<n>(filter: Cascade<n>, sample: i16) {
  require filter.is_at_rest(), Int(sample) * one_count == filter.inputs.last

  spec quiet_samples = (filter.quiet_samples + 1) % samples_before_clearing
  claim identical(filter.stepped(sample).0, Cascade { ..filter, quiet_samples })
  claim filter.stepped(sample).1 == Output { sample: 0, is_clipped: false }

  prove every k in 0..n { filter.sum_at(sample, k) == 0 }
  prove filter.is_quiet_at(sample)
}

proof fn rests<n>(filter: Cascade<n>, held: [i16]) {
  require filter.is_at_rest(),
    every sample in held { Int(sample) * one_count == filter.inputs.last }
  decreases held.size

  spec quiet_samples = (filter.quiet_samples + held.size) % samples_before_clearing
  claim identical(filter.after(held), Cascade { ..filter, quiet_samples })
  claim every i in 0..held.size { filter.output_at(held, i).sample == 0 }
  claim filter.clipped_in(held) == 0

  if held.last() is some(last) {
    earlier = held[..held.size - 1]
    rests(filter, earlier)
    rests_once(filter.after(earlier), last)
    prove every i in 0..earlier.size { filter.output_at(held, i) == filter.output_at(earlier, i) }
  }
}
