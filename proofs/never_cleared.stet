// Why the count of quiet samples can be dropped, so long as it wouldn't have reached a clearing.

part of heart_filter

// Whether the filter has counted at most `run` quiet samples, and any that it has were `held`.
internal spec fn Cascade.has_counted_at_most<n>(self, run: Int, held: i16) -> Bool {
  @quiet_samples <= run and (@quiet_samples == 0 or @inputs.last == Int(held) * 4096)
}

proof fn sums_ignore_count<n>(filter: Cascade<n>, sample: i16, k: Int) {
  require 0 <= k < n
  decreases k
  claim every j in 0..k + 1 {
    NeverCleared(filter).inner.sum_at(sample, j) == filter.sum_at(sample, j)
  }

  if k > 0 { sums_ignore_count(filter, sample, k - 1) }
}

internal proof fn step_ignores_count<n>(filter: Cascade<n>, sample: i16) {
  require not filter.is_cleared_at(sample)

  spec dropped = NeverCleared(filter).inner
  claim NeverCleared(dropped.stepped(sample).0) == NeverCleared(filter.stepped(sample).0)
  claim dropped.stepped(sample).1 == filter.stepped(sample).1

  sums_ignore_count(filter, sample, n - 1)
}

proof fn ignores_count<n>(filter: Cascade<n>, input: [i16], t: Int) {
  require 0 <= t <= input.size, filter.quiet_samples + t < samples_before_clearing
  decreases t

  spec dropped = NeverCleared(filter).inner
  claim filter.after(input[..t]).quiet_samples <= filter.quiet_samples + t
  claim dropped.after(input[..t]).quiet_samples <= t
  claim NeverCleared(dropped.after(input[..t])) == NeverCleared(filter.after(input[..t]))
  claim dropped.clipped_in(input[..t]) == filter.clipped_in(input[..t])
  claim every i in 0..t { dropped.output_at(input, i) == filter.output_at(input, i) }

  if t > 0 {
    ignores_count(filter, input, t - 1)
    step_ignores_count(filter.after(input[..t - 1]), input[t - 1])
    step_ignores_count(dropped.after(input[..t - 1]), input[t - 1])
  }
}
