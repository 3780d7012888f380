// Filtering for a caller that never lets the input stay silent for long enough to be cleared.

part of heart_filter

// The `step` that goes with `process_uncounted`.
internal inline fn Cascade.step_uncounted<n>(edit self, sample: i16) -> Output {
  output = @step(sample)
  @quiet_samples = 0
  output
}

// `process` for one stride, but it leaves the count of quiet samples at zero. Without that to keep,
// the lanes can take even the faintest trace. It's for a caller that never lets the input stay
// silent for long enough to be cleared. It's inline because a call would slow a one-sample chunk.
internal inline fn Cascade.process_uncounted<n>(edit self, edit samples: [i16]) -> Size {
  require samples.size <= stride
  proved require self == @uncounted()
  spec start = old self
  spec input = old samples
  claim start.filters_uncounted(input, samples, result, self)

  clipped = if samples.size < lanes.shortest_run(n) {
    @process(edit samples)
  } else {
    at = @rest_through(edit samples)
    @quiet_samples = 0
    proof carries_on(start, input, at, input.size)
    proof ignores_count(start.after(input[..at]), input[at..], input.size - at)

    var levels = [i32(0); stride]
    edit block = samples[at..]
    @process_in_lanes(edit block, edit levels[..block.size], is_counting: false)
      else @process(edit block)
  }

  @quiet_samples = 0
  clipped
}

// The filter with its count of quiet samples put back to zero.
internal spec fn Cascade.uncounted<n>(self) -> Cascade<n> { Cascade { ..self, quiet_samples: 0 } }

// The same as `filters`, but `end` has no count of quiet samples.
spec fn Cascade.filters_uncounted<n>(
  self,
  input: [i16],
  output: [i16],
  clipped: Int,
  end: Cascade<n>,
) -> Bool {
  @filters(input, output, clipped, @after(input)) and identical(end, @after(input).uncounted())
}
