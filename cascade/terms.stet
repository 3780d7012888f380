// The terms in which the claims say what a cascade does. None of this runs. Like the claims,
// they write README.md's figures and not the code's constants, so that they check those too.

part of heart_filter

// What section k adds up for the next sample. The first section is fed by the sample, and each of
// the others by the one before it.
pub spec fn Cascade.sum_at<n>(self, sample: i16, k: Int) -> Int {
  require 0 <= k < n
  decreases k

  if k == 0 {
    return @sections[0].exact_sum(@taps[0], Int(sample) * 4096, @inputs)
  }

  feeder = @sections[k - 1]
  input = feeder.after_sum(@sum_at(sample, k - 1)).outputs.last
  @sections[k].exact_sum(@taps[k], input, feeder.outputs)
}

// Section k once that sample has been through it, before any clearing.
pub spec fn Cascade.section_at<n>(self, sample: i16, k: Int) -> Section {
  require 0 <= k < n

  @sections[k].after_sum(@sum_at(sample, k))
}

// Whether any section saturates on the next sample.
pub spec fn Cascade.saturates_at<n>(self, sample: i16) -> Bool {
  any k in 0..n { not is_in_range(@sum_at(sample, k)) }
}

// Whether the next sample counts toward a clearing: it repeats the last one, it's zero or an offset
// that the first section blocks, and it leaves every section within 256 levels of zero.
pub spec fn Cascade.is_quiet_at<n>(self, sample: i16) -> Bool {
  Int(sample) * 4096 == @inputs.last
    and (sample == 0 or @taps[0].b0 + @taps[0].b1 + @taps[0].b2 == 0)
    and every k in 0..n { -256 <= @section_at(sample, k).outputs.last <= 256 }
}

// Whether it's the 500th such sample in a row.
pub spec fn Cascade.is_cleared_at<n>(self, sample: i16) -> Bool {
  @is_quiet_at(sample) and @quiet_samples == 499
}

// `step` as a function of values, since a claim can't make a call that edits.
fn Cascade.stepped<n>(self, sample: i16) -> (Cascade<n>, Output) {
  var next = self
  output = next.step(sample)
  (next, output)
}

// The filter once it has been given these samples, one at a time.
pub spec fn Cascade.after<n>(self, samples: [i16]) -> Cascade<n> {
  last = samples.last() else return self
  @after(samples[..samples.size - 1]).stepped(last).0
}

// What it gives for the sample at position i.
pub spec fn Cascade.output_at<n>(self, samples: [i16], i: Int) -> Output {
  require 0 <= i < samples.size

  @after(samples[..i]).stepped(samples[i]).1
}

// How many of these samples it clips.
pub spec fn Cascade.clipped_in<n>(self, samples: [i16]) -> Int {
  claim 0 <= result <= samples.size

  if samples.is_empty() { return 0 }
  last = samples.size - 1
  @clipped_in(samples[..last]) + Int(@output_at(samples, last).is_clipped)
}

// Whether giving it this input a sample at a time gives this output, clips this many samples and
// leaves the filter `end`.
pub spec fn Cascade.filters<n>(
  self,
  input: [i16],
  output: [i16],
  clipped: Int,
  end: Cascade<n>,
) -> Bool {
  output.size == input.size
    and (every i in 0..input.size { output[i] == @output_at(input, i).sample })
    and clipped == @clipped_in(input)
    and identical(end, @after(input))
}

// Whether `samples` is the input with its first `done` samples filtered, and those clip this many
// and leave it as `now`.
spec fn Cascade.has_filtered<n>(
  self,
  input: [i16],
  samples: [i16],
  done: Int,
  clipped: Int,
  now: Cascade<n>,
) -> Bool {
  0 <= done <= input.size == samples.size
    and (every i in 0..done { samples[i] == @output_at(input, i).sample })
    and (every i in done..input.size { samples[i] == input[i] })
    and clipped == @clipped_in(input[..done])
    and identical(now, @after(input[..done]))
}

// Whether a `Cascade` gives this output and clips this many samples, and is then `end` but for its
// count of quiet samples.
spec fn NeverCleared.filters<n>(
  self,
  input: [i16],
  output: [i16],
  clipped: Int,
  end: NeverCleared<n>,
) -> Bool {
  after = @inner.after(input)
  @inner.filters(input, output, clipped, after) and identical(end, NeverCleared(after))
}
