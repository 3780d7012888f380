// Clears mains hum and baseline wander from a racehorse's heart trace, with a cascade of
// fixed-point biquads.

pub module

must only panic explicitly

part proofs/blocks, proofs/chunks, proofs/offset, proofs/rest, proofs/uncounted

import ./biquad { fraction_bits, is_in_range, one_count }
import ./design { Coefficients }
import ./lanes { Block }

pub type Level = biquad.Level

pub type History = biquad.History

pub type Section = biquad.Section

// The rate that the supplied filters are designed for.
pub const sample_rate_hz = 500

// A silent cascade is cleared once every section has stayed within 1/16 of a count for 500 samples.
// The level has to be above any oscillation that rounding can keep up, or it might never be
// reached. The wait has to be long, because a slow swing is small too while it's crossing zero.
internal const negligible_level = one_count / 16
internal const samples_before_clearing = 500

type QuietSamples = Int where 0 <= it < samples_before_clearing

// `process` works in blocks, which are made of strides. One stride is too short to hold a whole
// wait for clearing.
const stride = 256
const longest_block = 8 * stride

pub table Mains | hz: Int {
  hz50          | 50
  hz60          | 60
}

const drift_cutoff_hz = 0.5
const notch_width_hz = 4.0

fn design_for(mains: Mains) -> [Coefficients; 4] {
  rate = F64(sample_rate_hz)
  hum = F64(mains.hz)
  [
    design.high_pass(drift_cutoff_hz, rate),
    design.notch(hum, notch_width_hz, rate),
    design.notch(2.0 * hum, notch_width_hz, rate),
    design.notch(3.0 * hum, notch_width_hz, rate),
  ] catch e {
    panic("the supplied filters can't be designed: {e}")
  }
}

const taps_for_50_hz = design_for(:hz50)
const taps_for_60_hz = design_for(:hz60)

// The supplied filter for a stable with this mains: a high-pass section for the drift, and then
// notches at the hum's first three harmonics.
pub fn for_mains(mains: Mains) -> Cascade<4> {
  Cascade.new(match mains {
    :hz50 => taps_for_50_hz
    :hz60 => taps_for_60_hz
  })
}

// A filter of n sections, for one trace. It's a plain value, with nothing on the heap.
pub type Cascade<n> {
  pub readonly taps: [Coefficients; n],
  inputs: History,
  sections: [Section; n],
  quiet_samples: QuietSamples,
} where n > 0

// `is_clipped` says that this sample, or a section on its way, went beyond its range.
pub data Output { sample: i16, is_clipped: Bool }

// A cascade of your own sections, which run in the order given.
pub fn Cascade.new<n>(taps: [Coefficients; n]) -> Cascade<n> {
  require n > 0
  claim result.taps == taps and result.inputs == History {} and result.quiet_samples == 0
  claim result.is_at_rest()

  Cascade { taps, inputs: History {}, sections: [Section {}; n], quiet_samples: 0 }
}

// This filter as it would be if it had come to rest on an offset, which its first section must
// block.
internal fn Cascade.resting_on<n>(self, offset: i16) -> Cascade<n> {
  level = Int(offset) * one_count
  Cascade { ..Cascade.new(@taps), inputs: History { last: level, before_last: level } }
}

// Whether nothing is left ringing, so that the output is zero until the input changes.
pub fn Cascade.is_at_rest<n>(self) -> Bool {
  // Every section is clear, and the last two inputs add nothing to the first one's sum.
  spec held = @inputs.last
  claim result
    == ((every k in 0..n { @sections[k] == Section {} })
      and @inputs.before_last == held
      and @sections[0].exact_sum(@taps[0], held, @inputs) == 0)

  @is_silent() and @sections.all(section => section == Section {})
}

// Filters the next chunk of the trace in place. Returns how many of its samples were clipped.
pub fn Cascade.process<n>(edit self, edit samples: [i16]) -> Size {
  claim never allocates
  claim never panics
  claim terminates

  // A chunk gives just what its samples would one at a time.
  claim (old self).filters(old samples, samples, result, self)
  claim same as Cascade.process_singly

  if samples.size < lanes.shortest_run(n) { return @process_singly(edit samples) }

  // A long block spreads the cost of starting the lanes, but a short chunk mustn't pay to zero one.
  if samples.size < longest_block {
    @process_in_blocks<stride>(edit samples)
  } else {
    @process_in_blocks<longest_block>(edit samples)
  }
}

fn Cascade.process_in_blocks<n, room>(edit self, edit samples: [i16]) -> Size {
  require room > 0
  claim never panics
  claim terminates

  spec start = old self
  spec input = old samples
  claim start.filters(input, samples, result, self)

  var levels = [i32(0); room], clipped: Size = 0, at: Size = 0
  while at < samples.size {
    decreases samples.size - at
    invariant start.is_partway(input, samples, at, clipped, self)

    spec rest_start = at
    at += @rest_through(edit samples[at..])
    proof carries_on(start, input, rest_start, at)
    prove start.is_partway(input, samples, at, clipped, self)

    size = block_size(samples[at..min(at + room, samples.size)])
    proof carries_on(start, input, at, at + size)
    edit block = samples[at..at + size]
    clipped += (@process_in_lanes(edit block, edit levels[..size]) else @process_singly(edit block))
    at += size
  }

  clipped
}

// `process` for one stride, but it leaves the count of quiet samples at zero. Without that to keep,
// the lanes can take even the faintest trace. It's for a caller that never lets the input stay
// silent for long enough to be cleared. It's inline because a call would slow a one-sample chunk.
internal inline fn Cascade.process_uncounted<n>(edit self, edit samples: [i16]) -> Size {
  require samples.size <= stride
  proved require self == @uncounted()
  spec start = old self
  spec input = old samples
  claim start.filters_uncounted(input, samples, result, self)

  clipped = if samples.size < lanes.shortest_run(n) {
    @process(edit samples)
  } else {
    at = @rest_through(edit samples)
    @quiet_samples = 0
    proof carries_on(start, input, at, input.size)
    proof ignores_count(start.after(input[..at]), input[at..], input.size - at)

    var levels = [i32(0); stride]
    edit block = samples[at..]
    @process_in_lanes(edit block, edit levels[..block.size], is_counting: false)
      else @process(edit block)
  }

  @quiet_samples = 0
  clipped
}

// How many of these samples make a block. It goes on into another stride if the input changes
// there, since that would end a wait for clearing.
fn block_size(samples: [i16]) -> Size {
  claim min(1, samples.size) <= result <= samples.size
  claim is_block(samples[..result])

  for at in stride..samples.size by stride {
    invariant at % stride == 0 and is_block(samples[..min(at, samples.size)])

    if samples[at] == samples[at - 1] { return at }
  }

  samples.size
}

// Zeroes the leading samples that would leave the filter at rest, and returns how many there are.
fn Cascade.rest_through<n>(edit self, edit samples: [i16]) -> Size {
  spec start = old self
  spec input = old samples
  claim result <= samples.size
  claim start.filters(input[..result], samples[..result], 0, self)
  claim samples[result..] == input[result..]

  held = samples.first() else return 0
  if Int(held) * one_count != @inputs.last or not @is_at_rest() { return 0 }

  count = leading_run(samples, held)
  proof rests(start, input[..count])
  samples[..count].fill(0)
  @quiet_samples = (@quiet_samples + count) % samples_before_clearing
  count
}

simd fn leading_run(samples: [i16], held: i16) -> Size {
  claim result <= samples.size
  claim every at in 0..result { samples[at] == held }
  claim result == samples.size or samples[result] != held

  samples.find_where(sample => sample != held) else samples.size
}

// Filters a block with its sections side by side. They can't saturate or count quiet samples that
// way, so if either may be needed, it changes nothing and returns none.
simd fn Cascade.process_in_lanes<n>(
  edit self,
  edit samples: [i16],
  edit levels: [i32],
  is_counting: Bool = true,
) -> Size? {
  require levels.size == samples.size
  spec start = old self
  spec input = old samples
  claim if result is some(clipped) { clipped <= samples.size }
  claim if result is some(clipped) and is_block(input) {
    if is_counting {
      start.filters(input, samples, clipped, self)
    } else {
      start.filters_uncounted(input, samples, clipped, self)
    }
  }

  claim if result is none { identical(self, start) and samples == input }

  size = samples.size
  if size < lanes.shortest_run(n) or @quiet_samples > 0 { return none }

  sections = try lanes.run(@taps, @inputs, @sections, samples, edit levels)

  // If the last sample isn't quiet, any wait that began in this block has ended too.
  if is_counting and sections.all(section => is_negligible(section.outputs.last)) { return none }

  proof if is_block(input) { lanes_agree(start, input, levels, sections) }
  @sections = sections
  @inputs = History {
    last: Int(samples[size - 1]) * one_count,
    before_last: Int(samples[size - 2]) * one_count,
  }

  to_outputs(levels, edit samples)
}

// The plain version of `process`, which also takes the samples that the faster ways can't.
// It's inline because a call would add a third to the time of a one-sample chunk.
internal inline fn Cascade.process_singly<n>(edit self, edit samples: [i16]) -> Size {
  claim never panics
  claim terminates

  spec start = old self
  spec input = old samples
  claim identical(self, start.after(input))
  claim every i in 0..input.size { samples[i] == start.output_at(input, i).sample }
  claim result == start.clipped_in(input)
  claim result <= samples.size

  var clipped: Size = 0
  for at, edit sample in samples {
    // The filter has seen just the samples before this one.
    invariant identical(self, start.after(input[..at]))
    invariant every i in 0..at { samples[i] == start.output_at(input, i).sample }
    invariant clipped == start.clipped_in(input[..at])

    output = @step(sample)
    sample = output.sample
    clipped += Int(output.is_clipped)
  }

  clipped
}

// Filters the next sample of the trace.
pub inline fn Cascade.step<n>(edit self, sample: i16) -> Output {
  claim never allocates
  claim never panics

  spec start = old self
  spec is_quiet = start.is_quiet_at(sample)
  spec is_cleared = start.is_cleared_at(sample)

  claim @taps == start.taps and @inputs == start.inputs.after(Int(sample) * 4096)

  // Each section feeds the next, and only the 500th quiet sample in a row clears them.
  claim every k in 0..n {
    @sections[k] == if is_cleared { Section {} } else { start.section_at(sample, k) }
  }

  claim @quiet_samples == if is_quiet and not is_cleared { start.quiet_samples + 1 } else { 0 }

  // The last section gives the output. It's clipped if that or any section is out of range.
  spec last = to_output(start.section_at(sample, n - 1).outputs.last)
  claim result.sample == last.sample
  claim result.is_clipped == (last.is_clipped or start.saturates_at(sample))
  claim result.sample == to_output(@sections[n - 1].outputs.last).sample

  // A filter at rest stays there until its input changes.
  claim if (old self).is_at_rest() and Int(sample) * one_count == old @inputs.last {
    @is_at_rest() and @inputs == old @inputs and result == Output { sample: 0, is_clipped: false }
  }

  var level: Level = Int(sample) * one_count, inputs = @inputs, is_saturated = false
  @inputs = inputs.after(level)
  for k in 0..n {
    invariant every j in 0..k { @sections[j] == start.section_at(sample, j) }
    invariant level == if k == 0 { Int(sample) * 4096 } else { @sections[k - 1].outputs.last }
    invariant inputs == if k == 0 { start.inputs } else { start.sections[k - 1].outputs }
    invariant is_saturated == any j in 0..k { not is_in_range(start.sum_at(sample, j)) }

    outputs = @sections[k].outputs
    if @sections[k].step(@taps[k], level, inputs) { is_saturated = true }
    level = @sections[k].outputs.last
    inputs = outputs
  }

  // A live trace is seldom this small, so it only pays for this one test.
  if is_negligible(level) { @settle() } else { @quiet_samples = 0 }

  output = to_output(level)
  Output { ..output, is_clipped: output.is_clipped or is_saturated }
}

// The `step` that goes with `process_uncounted`.
internal inline fn Cascade.step_uncounted<n>(edit self, sample: i16) -> Output {
  output = @step(sample)
  @quiet_samples = 0
  output
}

// Error feedback can keep a tiny oscillation going forever. This is the rule that ends it.
fn Cascade.settle<n>(edit self) {
  if not (@is_silent() and @sections.all(section => is_negligible(section.outputs.last))) {
    @quiet_samples = 0
  } else if @quiet_samples + 1 < samples_before_clearing {
    @quiet_samples += 1
  } else {
    @sections = [Section {}; n]
    @quiet_samples = 0
  }
}

// Whether the input has stopped changing, at zero or at an offset that the first section blocks.
fn Cascade.is_silent<n>(self) -> Bool {
  first = @taps[0]
  @inputs.last == @inputs.before_last and (@inputs.last == 0 or first.b0 + first.b1 + first.b2 == 0)
}

fn is_negligible(level: Level) -> Bool {
  claim result == (level.abs() <= 256)

  -negligible_level <= level <= negligible_level
}

// Rounds a level to the nearest count, with halves going up, and clips it to 16 bits.
inline fn to_output(level: Level) -> Output {
  claim result.is_clipped == not (-32768 * 4096 - 2048 <= level < 32767 * 4096 + 2048)
  claim if result.is_clipped {
    result.sample == if level < 0 { -32768 } else { 32767 }
  } else {
    -2048 < Int(result.sample) * 4096 - level <= 2048
  }

  counts = (level + one_count / 2) >> fraction_bits
  if i16.of(counts) is some(sample) { return Output { sample, is_clipped: false } }

  Output { sample: if counts < 0 { i16.min_value() } else { i16.max_value() }, is_clipped: true }
}

// `to_output` for a block, in 32 bits so that it goes eight at a time. Returns how many it clipped.
inline fn to_outputs(levels: [i32], edit samples: [i16]) -> Size {
  require levels.size == samples.size
  claim every at in 0..levels.size { samples[at] == to_output(levels[at]).sample }
  claim result == levels.count(level => to_output(level).is_clipped)

  var lowest: i32 = 0, highest: i32 = 0
  for at, edit sample in samples {
    half_counts = levels[at] >> (fraction_bits - 1)
    counts = (half_counts + 1) >> 1
    sample = i16(counts.clamp(-32768, 32767))
    (lowest, highest) = (min(lowest, counts), max(highest, counts))
  }

  if -32768 <= lowest and highest <= 32767 { return 0 }
  levels.count(level => to_output(level).is_clipped)
}

// What section k adds up for the next sample. The first section is fed by the sample, and each of
// the others by the one before it.
pub spec fn Cascade.sum_at<n>(self, sample: i16, k: Int) -> Int {
  require 0 <= k < n
  decreases k

  if k == 0 {
    return @sections[0].exact_sum(@taps[0], Int(sample) * 4096, @inputs)
  }

  feeder = @sections[k - 1]
  input = feeder.after_sum(@sum_at(sample, k - 1)).outputs.last
  @sections[k].exact_sum(@taps[k], input, feeder.outputs)
}

// Section k once that sample has been through it, before any clearing.
pub spec fn Cascade.section_at<n>(self, sample: i16, k: Int) -> Section {
  require 0 <= k < n

  @sections[k].after_sum(@sum_at(sample, k))
}

// Whether any section saturates on the next sample.
pub spec fn Cascade.saturates_at<n>(self, sample: i16) -> Bool {
  any k in 0..n { not is_in_range(@sum_at(sample, k)) }
}

// Whether the next sample counts toward a clearing: it repeats the last one, it's zero or an offset
// that the first section blocks, and it leaves every section within 256 levels of zero.
pub spec fn Cascade.is_quiet_at<n>(self, sample: i16) -> Bool {
  Int(sample) * 4096 == @inputs.last
    and (sample == 0 or @taps[0].b0 + @taps[0].b1 + @taps[0].b2 == 0)
    and every k in 0..n { -256 <= @section_at(sample, k).outputs.last <= 256 }
}

// Whether it's the 500th such sample in a row.
pub spec fn Cascade.is_cleared_at<n>(self, sample: i16) -> Bool {
  @is_quiet_at(sample) and @quiet_samples == 499
}

// `step` as a function of values, since a claim can't make a call that edits.
fn Cascade.stepped<n>(self, sample: i16) -> (Cascade<n>, Output) {
  var next = self
  output = next.step(sample)
  (next, output)
}

// The filter once it has been given these samples, one at a time.
pub spec fn Cascade.after<n>(self, samples: [i16]) -> Cascade<n> {
  last = samples.last() else return self
  @after(samples[..samples.size - 1]).stepped(last).0
}

// What it gives for the sample at position i.
pub spec fn Cascade.output_at<n>(self, samples: [i16], i: Int) -> Output {
  require 0 <= i < samples.size

  @after(samples[..i]).stepped(samples[i]).1
}

// How many of these samples it clips.
pub spec fn Cascade.clipped_in<n>(self, samples: [i16]) -> Int {
  claim 0 <= result <= samples.size

  if samples.is_empty() { return 0 }
  last = samples.size - 1
  @clipped_in(samples[..last]) + Int(@output_at(samples, last).is_clipped)
}

// Whether giving it this input a sample at a time gives this output, clips this many samples and
// leaves the filter `end`.
pub spec fn Cascade.filters<n>(
  self,
  input: [i16],
  output: [i16],
  clipped: Int,
  end: Cascade<n>,
) -> Bool {
  output.size == input.size
    and (every i in 0..input.size { output[i] == @output_at(input, i).sample })
    and clipped == @clipped_in(input)
    and identical(end, @after(input))
}

// The filter with its count of quiet samples put back to zero.
internal spec fn Cascade.uncounted<n>(self) -> Cascade<n> { Cascade { ..self, quiet_samples: 0 } }

// The same as `filters`, but `end` has no count of quiet samples.
spec fn Cascade.filters_uncounted<n>(
  self,
  input: [i16],
  output: [i16],
  clipped: Int,
  end: Cascade<n>,
) -> Bool {
  @filters(input, output, clipped, @after(input)) and identical(end, @after(input).uncounted())
}
