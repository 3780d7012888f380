// Why a chunk can be taken a piece at a time.

part of heart_filter

// A filter that has had a trace's first `cut` samples carries on as if there were no cut.
internal proof fn carries_on<n>(filter: Cascade<n>, trace: [i16], cut: Int, end: Int) {
  require 0 <= cut <= end <= trace.size
  decreases end

  spec resumed = filter.after(trace[..cut])
  claim identical(resumed.after(trace[cut..end]), filter.after(trace[..end]))
  claim filter.clipped_in(trace[..cut]) + resumed.clipped_in(trace[cut..end])
    == filter.clipped_in(trace[..end])
  claim every i in cut..end {
    filter.output_at(trace, i) == resumed.output_at(trace[cut..end], i - cut)
  }

  if end > cut { carries_on(filter, trace, cut, end - 1) }
}
