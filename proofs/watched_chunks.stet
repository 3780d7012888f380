// Why a watched filter can take a chunk a block at a time, and a healthy block all at once.

part of watched

// A filter that has had a trace's first `cut` samples carries on as if there were no cut.
internal proof fn carries_on(start: State, trace: [i16], cut: Int, end: Int) {
  require 0 <= cut <= end <= trace.size
  decreases end

  spec resumed = start.after(trace[..cut])
  claim resumed.after(trace[cut..end]) == start.after(trace[..end])
  claim every i in cut..end {
    start.output_at(trace, i) == resumed.output_at(trace[cut..end], i - cut)
  }

  if end > cut { carries_on(start, trace, cut, end - 1) }
}

// While nothing is bad or clipped, the lead and the cascade each go their own way.
proof fn block_agrees(start: State, input: [i16], t: Int) {
  spec lead = start.tracker.lead
  spec cascade = start.tracker.cascade.inner
  spec mark = unclipped_mark(lead)

  require 0 <= t <= input.size <= lead.block_room(), not lead.is_waiting()
  require lead.is_healthy_through(input), cascade.clipped_in(input[..t]) == 0
  require every i in 0..t { start.tracker.signed_output_at(input, i) <= 32767 }
  decreases t

  spec now = start.after(input[..t])
  claim now.tracker.lead == lead.after(input[..t])
  claim now.tracker.lead.healthy_run == min(lead.healthy_run + t, 550)
  claim now.tracker.cascade == NeverCleared(cascade.after(input[..t]))
  claim if t > 0 {
    cascade.after(input[..t]).has_counted_at_most(t, input[t - 1])
  }

  claim now.tracker.is_turned_over == start.tracker.is_turned_over
  claim now.totals == ExactTotals {
    ..start.totals,
    settling: start.totals.settling + (if mark is :settling { t } else { 0 }),
    good: start.totals.good + (if mark is :good { t } else { 0 }),
  }

  claim every i in 0..t {
    output = start.output_at(input, i)
    output.sample == start.tracker.signed_output_at(input, i) and output.mark == mark
  }

  if t > 0 {
    block_agrees(start, input, t - 1)
    heart_filter.step_ignores_count(cascade.after(input[..t - 1]), input[t - 1])
  }
}
