// How `process` gets the answers of `step` sooner. It passes over any rest, and cuts what's left
// into blocks for the lanes.

part of heart_filter

// `process` works in blocks, which are made of strides. One stride is too short to hold a whole
// wait for clearing.
internal const stride = 256
const longest_block = 8 * stride

fn Cascade.process_in_blocks<n, room>(edit self, edit samples: [i16]) -> Size {
  require room > 0
  claim never panics
  claim terminates

  spec start = old self
  spec input = old samples
  claim start.filters(input, samples, result, self)

  var levels = [i32(0); room], clipped: Size = 0, at: Size = 0
  while at < samples.size {
    decreases samples.size - at
    invariant start.has_filtered(input, samples, at, clipped, self)

    spec rest_start = at
    at += @rest_through(edit samples[at..])
    proof carries_on(start, input, rest_start, at)
    prove start.has_filtered(input, samples, at, clipped, self)

    size = block_size(samples[at..min(at + room, samples.size)])
    proof carries_on(start, input, at, at + size)
    edit block = samples[at..at + size]
    clipped += (@process_in_lanes(edit block, edit levels[..size]) else @process_singly(edit block))
    at += size
  }

  clipped
}

// How many of these samples make a block. It goes on into another stride if the input changes
// there, since that would end a wait for clearing.
fn block_size(samples: [i16]) -> Size {
  claim min(1, samples.size) <= result <= samples.size
  claim is_block(samples[..result])

  for at in stride..samples.size by stride {
    invariant at % stride == 0 and is_block(samples[..min(at, samples.size)])

    if samples[at] == samples[at - 1] { return at }
  }

  samples.size
}

// Filters the leading samples that leave the filter at rest, and returns how many there are.
fn Cascade.rest_through<n>(edit self, edit samples: [i16]) -> Size {
  spec start = old self
  spec input = old samples
  claim result <= samples.size
  claim start.filters(input[..result], samples[..result], 0, self)
  claim samples[result..] == input[result..]

  count = @zero_rest(edit samples)
  if count > 0 {
    @quiet_samples = (@quiet_samples + count) % samples_before_clearing
  }

  count
}

// Zeroes those samples, but leaves it to the caller to count them as quiet.
inline fn Cascade.zero_rest<n>(self, edit samples: [i16]) -> Size {
  spec input = old samples
  spec quiet_samples = (@quiet_samples + result) % samples_before_clearing
  claim result <= samples.size
  claim @filters(input[..result], samples[..result], 0, Cascade { ..self, quiet_samples })
  claim samples[result..] == input[result..]

  held = samples.first() else return 0
  if Int(held) * one_count != @inputs.last or not @is_at_rest() { return 0 }

  count = leading_run(samples, held)
  proof rests(self, input[..count])
  samples[..count].fill(0)
  count
}

simd fn leading_run(samples: [i16], held: i16) -> Size {
  claim result <= samples.size
  claim every at in 0..result { samples[at] == held }
  claim result == samples.size or samples[result] != held

  samples.find_where(sample => sample != held) else samples.size
}

// Filters a block with its sections side by side. They can't saturate or count quiet samples that
// way, so if either may be needed, it changes nothing and returns none.
simd fn Cascade.process_in_lanes<n>(edit self, edit samples: [i16], edit levels: [i32]) -> Size? {
  require levels.size == samples.size
  spec start = old self
  spec input = old samples
  claim if result is some(clipped) { clipped <= samples.size }
  claim if result is some(clipped) and is_block(input) {
    start.filters(input, samples, clipped, self)
  }

  claim if result is none { identical(self, start) and samples == input }

  if samples.size < lanes.shortest_run(n) or @quiet_samples > 0 { return none }

  sections = try lanes.run(@taps, @inputs, @sections, samples, edit levels)

  // If the last sample isn't quiet, any wait that began in this block has ended too.
  if sections.all(section => is_negligible(section.outputs.last)) { return none }

  proof if is_block(input) { lanes_agree(start, input, levels, sections) }
  @finish_block(sections, levels, edit samples)
}

// Takes on the sections that the lanes left, and turns their levels into the block's samples.
// Returns how many it clipped.
inline fn Cascade.finish_block<n>(
  edit self,
  sections: [Section; n],
  levels: [i32],
  edit samples: [i16],
) -> Size {
  require levels.size == samples.size >= 2

  size = samples.size
  @sections = sections
  @inputs = History {
    last: Int(samples[size - 1]) * one_count,
    before_last: Int(samples[size - 2]) * one_count,
  }

  to_outputs(levels, edit samples)
}

// `to_output` for a block, in 32 bits so that it goes eight at a time. Returns how many it clipped.
inline fn to_outputs(levels: [i32], edit samples: [i16]) -> Size {
  require levels.size == samples.size
  claim every at in 0..levels.size { samples[at] == to_output(levels[at]).sample }
  claim result == levels.count(level => to_output(level).is_clipped)

  var lowest: i32 = 0, highest: i32 = 0
  for at, edit sample in samples {
    half_counts = levels[at] >> (fraction_bits - 1)
    counts = (half_counts + 1) >> 1
    sample = i16(counts.clamp(-32768, 32767))
    (lowest, highest) = (min(lowest, counts), max(highest, counts))
  }

  if -32768 <= lowest and highest <= 32767 { return 0 }
  levels.count(level => to_output(level).is_clipped)
}
