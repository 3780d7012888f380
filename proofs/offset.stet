// Why a filter that blocks offsets gives the same from any rest, whichever offset that was on.

part of heart_filter

// The two differ only in their inputs, by `shift` counts, and in how long they've been at rest.
internal spec fn Cascade.is_shifted<n>(self, other: Cascade<n>, shift: Int) -> Bool {
  @taps == other.taps
    and @taps[0].b0 + @taps[0].b1 + @taps[0].b2 == 0
    and @sections == other.sections
    and other.inputs.last == @inputs.last + shift * 4096
    and other.inputs.before_last == @inputs.before_last + shift * 4096
    and (@quiet_samples == other.quiet_samples or (@is_at_rest() and other.is_at_rest()))
}

proof fn sums_ignore_shift<n>(a: Cascade<n>, b: Cascade<n>, x: i16, y: i16, k: Int) {
  require a.is_shifted(b, Int(y) - Int(x)), 0 <= k < n
  decreases k
  claim every j in 0..k + 1 { a.sum_at(x, j) == b.sum_at(y, j) }

  if k > 0 { sums_ignore_shift(a, b, x, y, k - 1) }
}

proof fn step_ignores_shift<n>(a: Cascade<n>, b: Cascade<n>, x: i16, y: i16) {
  require a.is_shifted(b, Int(y) - Int(x))
  claim a.stepped(x).0.is_shifted(b.stepped(y).0, Int(y) - Int(x))
  claim a.stepped(x).1 == b.stepped(y).1

  sums_ignore_shift(a, b, x, y, n - 1)
}

internal proof fn ignores_shift<n>(
  a: Cascade<n>,
  b: Cascade<n>,
  xs: [i16],
  ys: [i16],
  shift: Int,
  t: Int,
) {
  require a.is_shifted(b, shift), 0 <= t < min(xs.size, ys.size)
  require every i in 0..t + 1 { Int(ys[i]) == Int(xs[i]) + shift }
  decreases t
  claim a.after(xs[..t + 1]).is_shifted(b.after(ys[..t + 1]), shift)
  claim a.output_at(xs, t) == b.output_at(ys, t)

  if t > 0 { ignores_shift(a, b, xs, ys, shift, t - 1) }
  step_ignores_shift(a.after(xs[..t]), b.after(ys[..t]), xs[t], ys[t])
}

internal proof fn keeps_taps<n>(filter: Cascade<n>, trace: [i16]) {
  decreases trace.size
  claim filter.after(trace).taps == filter.taps

  if trace.size > 0 { keeps_taps(filter, trace[..trace.size - 1]) }
}
