// Why a chunk can be taken a piece at a time.

part of heart_filter

// A filter that has had a trace's first `cut` samples carries on as if there were no cut.
internal proof fn resumes<n>(filter: Cascade<n>, trace: [i16], cut: Int, end: Int) {
  require 0 <= cut <= end <= trace.size

  spec resumed = filter.after(trace[..cut])
  claim identical(resumed.after(trace[cut..end]), filter.after(trace[..end]))
  claim filter.clipped_in(trace[..cut]) + resumed.clipped_in(trace[cut..end])
    == filter.clipped_in(trace[..end])

  if end > cut { resumes(filter, trace, cut, end - 1) }
}

// Whether `samples` is the input with its first `done` samples filtered.
spec fn Cascade.is_partway<n>(
  self,
  input: [i16],
  samples: [i16],
  done: Int,
  clipped: Int,
  now: Cascade<n>,
) -> Bool {
  0 <= done <= input.size == samples.size
    and (every i in 0..done { samples[i] == @output_at(input, i).sample })
    and (every i in done..input.size { samples[i] == input[i] })
    and clipped == @clipped_in(input[..done])
    and identical(now, @after(input[..done]))
}

proof fn carries_on<n>(filter: Cascade<n>, trace: [i16], cut: Int, end: Int) {
  require 0 <= cut <= end <= trace.size

  spec resumed = filter.after(trace[..cut])
  claim identical(resumed.after(trace[cut..end]), filter.after(trace[..end]))
  claim filter.clipped_in(trace[..cut]) + resumed.clipped_in(trace[cut..end])
    == filter.clipped_in(trace[..end])
  claim every i in cut..end {
    filter.output_at(trace, i) == resumed.output_at(trace[cut..end], i - cut)
  }

  // Each sample meets the same filter either way.
  prove every i in cut..end {
    filter.output_at(trace, i) == resumed.output_at(trace[cut..end], i - cut)
  } by {
    resumes(filter, trace, cut, i)
  }
}
