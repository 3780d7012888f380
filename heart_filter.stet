// Clears mains hum and baseline wander from a racehorse's heart trace, with a cascade of
// fixed-point biquads. This file has the calls that users make. Start with `step`, which says what
// a filter does: every faster way is proved to agree with it.

pub module

must only panic explicitly

part cascade/blocks, cascade/clearing, cascade/never_cleared, cascade/supplied, cascade/terms
part proofs/blocks, proofs/chunks, proofs/never_cleared, proofs/offset, proofs/rest

import ./biquad { fraction_bits, is_in_range, one_count }
import ./design { Coefficients }
import ./lanes { Block }

pub type Level = biquad.Level

pub type History = biquad.History

pub type Section = biquad.Section

// The rate that the supplied filters are designed for.
pub const sample_rate_hz = 500

pub table Mains | hz: Int {
  hz50          | 50
  hz60          | 60
}

// The supplied filter for a stable with this mains: a high-pass section for the drift, and then
// notches at the hum's first three harmonics.
pub fn for_mains(mains: Mains) -> Cascade<4> {
  Cascade.new(match mains {
    :hz50 => taps_for_50_hz
    :hz60 => taps_for_60_hz
  })
}

// A filter of n sections, for one trace. It's a plain value, with nothing on the heap.
pub type Cascade<n> {
  pub readonly taps: [Coefficients; n],
  inputs: History,
  sections: [Section; n],
  quiet_samples: QuietSamples,
} where n > 0

// `is_clipped` says that this sample, or a section on its way, went beyond its range.
pub data Output { sample: i16, is_clipped: Bool }

// A cascade of your own sections, which run in the order given.
pub fn Cascade.new<n>(taps: [Coefficients; n]) -> Cascade<n> {
  require n > 0
  claim result.taps == taps and result.inputs == History {} and result.quiet_samples == 0
  claim result.is_at_rest()

  Cascade { taps, inputs: History {}, sections: [Section {}; n], quiet_samples: 0 }
}

// Filters the next sample of the trace.
pub inline fn Cascade.step<n>(edit self, sample: i16) -> Output {
  claim never allocates
  claim never panics

  // These claims write README.md's figures, such as 4096, where the code has a constant such as
  // `one_count`. That's on purpose: a slip in a constant would otherwise change both.
  spec start = old self
  spec is_quiet = start.is_quiet_at(sample)
  spec is_cleared = start.is_cleared_at(sample)

  claim @taps == start.taps and @inputs == start.inputs.after(Int(sample) * 4096)

  // Each section feeds the next, and only the 500th quiet sample in a row clears them.
  claim every k in 0..n {
    @sections[k] == if is_cleared { Section {} } else { start.section_at(sample, k) }
  }

  claim @quiet_samples == if is_quiet and not is_cleared { start.quiet_samples + 1 } else { 0 }

  // The last section gives the output. It's clipped if that or any section is out of range.
  spec last = to_output(start.section_at(sample, n - 1).outputs.last)
  claim result.sample == last.sample
  claim result.is_clipped == (last.is_clipped or start.saturates_at(sample))
  claim result.sample == to_output(@sections[n - 1].outputs.last).sample

  // A filter at rest stays there until its input changes.
  claim if (old self).is_at_rest() and Int(sample) * 4096 == old @inputs.last {
    @is_at_rest() and @inputs == old @inputs and result == Output { sample: 0, is_clipped: false }
  }

  var level: Level = Int(sample) * one_count, inputs = @inputs, is_saturated = false
  @inputs = inputs.after(level)
  for k in 0..n {
    invariant every j in 0..k { @sections[j] == start.section_at(sample, j) }
    invariant level == if k == 0 { Int(sample) * 4096 } else { @sections[k - 1].outputs.last }
    invariant inputs == if k == 0 { start.inputs } else { start.sections[k - 1].outputs }
    invariant is_saturated == any j in 0..k { not is_in_range(start.sum_at(sample, j)) }

    outputs = @sections[k].outputs
    if @sections[k].step(@taps[k], level, inputs) { is_saturated = true }
    level = @sections[k].outputs.last
    inputs = outputs
  }

  // A live trace is seldom this small, so it only pays for this one test.
  if is_negligible(level) { @count_toward_clearing() } else { @quiet_samples = 0 }

  output = to_output(level)
  Output { ..output, is_clipped: output.is_clipped or is_saturated }
}

// Rounds a level to the nearest count, with halves going up, and clips it to 16 bits.
inline fn to_output(level: Level) -> Output {
  claim result.is_clipped == not (-32768 * 4096 - 2048 <= level < 32767 * 4096 + 2048)
  claim if result.is_clipped {
    result.sample == if level < 0 { -32768 } else { 32767 }
  } else {
    -2048 < Int(result.sample) * 4096 - level <= 2048
  }

  counts = (level + one_count / 2) >> fraction_bits
  if i16.of(counts) is some(sample) { return Output { sample, is_clipped: false } }

  Output { sample: if counts < 0 { i16.min_value() } else { i16.max_value() }, is_clipped: true }
}

// Filters the next chunk of the trace in place. Returns how many of its samples were clipped.
pub fn Cascade.process<n>(edit self, edit samples: [i16]) -> Size {
  claim never allocates
  claim never panics
  claim terminates

  // A chunk gives just what its samples would one at a time.
  claim (old self).filters(old samples, samples, result, self)
  claim same as Cascade.process_singly

  if samples.size < lanes.shortest_run(n) { return @process_singly(edit samples) }

  // A long block spreads the cost of starting the lanes, but a short chunk mustn't pay to zero one.
  if samples.size < longest_block {
    @process_in_blocks<stride>(edit samples)
  } else {
    @process_in_blocks<longest_block>(edit samples)
  }
}

// The plain version of `process`, which also takes the samples that the faster ways can't.
// It's inline because a call would add a third to the time of a one-sample chunk.
internal inline fn Cascade.process_singly<n>(edit self, edit samples: [i16]) -> Size {
  claim never panics
  claim terminates

  spec start = old self
  spec input = old samples
  claim start.filters(input, samples, result, self)

  var clipped: Size = 0
  for at, edit sample in samples {
    // The filter has seen just the samples before this one.
    invariant start.has_filtered(input, samples, at, clipped, self)

    output = @step(sample)
    sample = output.sample
    clipped += Int(output.is_clipped)
  }

  clipped
}

// Whether nothing is left ringing, so that the output is zero until the input changes.
pub fn Cascade.is_at_rest<n>(self) -> Bool {
  // Every section is clear, and the last two inputs add nothing to the first one's sum.
  spec held = @inputs.last
  claim result
    == ((every k in 0..n { @sections[k] == Section {} })
      and @inputs.before_last == held
      and @sections[0].exact_sum(@taps[0], held, @inputs) == 0)

  @is_silent() and @sections.all(section => section == Section {})
}

// This filter as it would be if it had come to rest on an offset, which its first section must
// block.
internal fn Cascade.resting_on<n>(self, offset: i16) -> Cascade<n> {
  level = Int(offset) * one_count
  Cascade { ..Cascade.new(@taps), inputs: History { last: level, before_last: level } }
}
