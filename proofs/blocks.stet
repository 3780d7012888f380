// Why a block that goes through the lanes gives what `step` would.

part of heart_filter

// The input changes as each stride after the first begins, so no wait for clearing can finish.
spec fn is_block(samples: [i16]) -> Bool {
  every at in 1..samples.size {
    if at % stride == 0 { samples[at] != samples[at - 1] }
  }
}

spec fn Cascade.block<n>(self, samples: [i16]) -> Block {
  Block { taps: @taps, inputs: @inputs, sections: @sections, samples }
}

// The filter is where the lanes' model is after t samples.
spec fn Cascade.is_at<n>(self, block: Block, t: Int) -> Bool {
  opaque

  block.taps == @taps
    and @inputs == History { last: block.level(-1, t), before_last: block.level(-1, t - 1) }
    and every k in 0..n { @sections[k] == block.section(k, t) }
}

proof fn sums_agree<n>(filter: Cascade<n>, block: Block, t: Int, k: Int) {
  require filter.is_at(block, t), 0 <= t < block.samples.size, 0 <= k < n, block.never_saturates()
  decreases k
  claim filter.sum_at(block.samples[t], k) == block.sum(k, t + 1)
  claim filter.section_at(block.samples[t], k) == block.section(k, t + 1)
  claim is_in_range(block.sum(k, t + 1))

  if k > 0 { sums_agree(filter, block, t, k - 1) }
  lanes.input_level(block, t)
  lanes.section_steps(block, k, t)
}

proof fn step_agrees<n>(filter: Cascade<n>, block: Block, t: Int) {
  require filter.is_at(block, t), 0 <= t < block.samples.size, block.never_saturates()
  require filter.quiet_samples < samples_before_clearing - 1

  spec sample = block.samples[t]
  spec next = filter.stepped(sample).0
  claim next.is_at(block, t + 1)
  claim filter.stepped(sample).1 == to_output(block.level(n - 1, t + 1))
  claim Int(sample) * 4096 == next.inputs.last
  claim next.quiet_samples
    <= if Int(sample) * 4096 == filter.inputs.last { filter.quiet_samples + 1 } else { 0 }
  claim next.quiet_samples == 0 or every k in 0..n { is_negligible(next.sections[k].outputs.last) }

  prove every k in 0..n {
    filter.section_at(sample, k) == block.section(k, t + 1)
      and is_in_range(filter.sum_at(sample, k))
  } by {
    sums_agree(filter, block, t, k)
  }

  lanes.input_level(block, t)
}

// The count of quiet samples starts again in each stride, so it never gets to a clearing.
proof fn steps_agree<n>(start: Cascade<n>, input: [i16], t: Int) {
  spec block = start.block(input)
  spec filter = start.after(input[..t])

  require 0 <= t <= input.size, is_block(input), start.quiet_samples == 0, block.never_saturates()
  decreases t

  claim filter.is_at(block, t)
  claim filter.quiet_samples <= if t == 0 { 0 } else { (t - 1) % stride + 1 }
  claim if t > 0 { filter.inputs.last == Int(input[t - 1]) * 4096 }
  claim if t > 0 {
    start.output_at(input, t - 1) == to_output(block.level(n - 1, t))
  }

  claim filter.quiet_samples == 0
    or every k in 0..n { is_negligible(filter.sections[k].outputs.last) }

  if t == 0 {
    // The model starts where the filter does.
    lanes.block_starts(block)
  } else {
    steps_agree(start, input, t - 1)
    step_agrees(start.after(input[..t - 1]), block, t - 1)
  }
}

proof fn counts_agree<n>(start: Cascade<n>, input: [i16], levels: [i32], t: Int) {
  require 0 <= t <= input.size, levels.size == input.size
  require every i in 0..input.size { start.output_at(input, i) == to_output(levels[i]) }
  decreases t
  claim start.clipped_in(input[..t]) == levels[..t].count(level => to_output(level).is_clipped)

  if t > 0 { counts_agree(start, input, levels, t - 1) }
}

proof fn lanes_agree<n>(start: Cascade<n>, input: [i16], levels: [i32], sections: [Section; n]) {
  spec size = input.size
  spec end = start.after(input)

  require size >= 2, levels.size == size, is_block(input), start.quiet_samples == 0
  require start.block(input).gives(levels, sections)

  claim end.taps == start.taps and end.sections == sections
  claim end.quiet_samples == 0 or every k in 0..n { is_negligible(sections[k].outputs.last) }
  claim end.inputs.last == Int(input[size - 1]) * 4096
  claim end.inputs.before_last == Int(input[size - 2]) * 4096
  claim every i in 0..size { start.output_at(input, i) == to_output(levels[i]) }
  claim start.clipped_in(input) == levels.count(level => to_output(level).is_clipped)

  steps_agree(start, input, size)
  prove every i in 0..size { start.output_at(input, i) == to_output(levels[i]) } by {
    steps_agree(start, input, i + 1)
  }

  counts_agree(start, input, levels, size)
}
