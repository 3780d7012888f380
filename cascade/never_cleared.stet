// A cascade without the clearing rule, for the watched filter.
//
// Why it's wanted: the rule needs a count of quiet samples, which the lanes can't keep. So when a
// block ends with every section near zero, a `Cascade` has to do it again a sample at a time. A
// faint trace can end every block that way. With no count to keep, the lanes can take them all.
//
// Why it's safe: the count changes nothing until it gets to 500, which takes 500 equal samples in
// a row. The watched filter loses an input at its 250th equal sample, and restarts its cascade when
// the trace is back. So a `Cascade` in this one's place would never be cleared either, and would
// give the same samples. `the_rules_are_followed` proves that, since rules.stet uses a `Cascade`.

part of heart_filter

// It borrows a `Cascade`'s `step` and `process_singly`. Those do count, so it drops the count after
// each of them.
internal type NeverCleared<n> { internal readonly inner: Cascade<n> } where n > 0
  claim @inner.quiet_samples == 0

internal fn NeverCleared.new<n>(cascade: Cascade<n>) -> NeverCleared<n> {
  NeverCleared { inner: Cascade { ..cascade, quiet_samples: 0 } }
}

internal inline fn NeverCleared.step<n>(edit self, sample: i16) -> Output {
  output = @inner.step(sample)
  @inner.quiet_samples = 0
  output
}

// Filters up to a stride in place, which is too few samples to get to a clearing. Returns how many
// were clipped.
internal fn NeverCleared.process<n>(edit self, edit samples: [i16]) -> Size {
  require samples.size <= stride
  spec start = old self
  spec input = old samples
  claim start.filters(input, samples, result, self)

  at = @inner.zero_rest(edit samples)
  proof carries_on(start.inner, input, at, input.size)
  proof ignores_count(start.inner.after(input[..at]), input[at..], input.size - at)
  edit live = samples[at..]
  @process_in_lanes(edit live) else @process_singly(edit live)
}

fn NeverCleared.process_singly<n>(edit self, edit samples: [i16]) -> Size {
  claim (old self).filters(old samples, samples, result, self)

  clipped = @inner.process_singly(edit samples)
  @inner.quiet_samples = 0
  clipped
}

// If there are too few samples, or a section may have saturated, it changes nothing and returns
// none. Unlike a `Cascade`, it doesn't mind how quietly the block ends.
simd fn NeverCleared.process_in_lanes<n>(edit self, edit samples: [i16]) -> Size? {
  require samples.size <= stride
  spec start = old self
  spec input = old samples
  claim if result is some(clipped) { start.filters(input, samples, clipped, self) }
  claim if result is none { identical(self, start) and samples == input }

  if samples.size < lanes.shortest_run(n) { return none }

  var room = [i32(0); stride]
  edit levels = room[..samples.size]
  sections = try lanes.run(@inner.taps, @inner.inputs, @inner.sections, samples, edit levels)
  proof lanes_agree(start.inner, input, levels, sections)
  @inner.finish_block(sections, levels, edit samples)
}
