// Why the staggered lanes give what the sections would. A `Block` says what each section adds up
// for each sample, and each lane is shown to follow its own section's sums, `lag` steps behind the
// last.

part of lanes

// Some sections and the samples that they're about to be given.
pub spec data Block {
  taps: List<Coefficients>,
  inputs: History,
  sections: List<Section>,
  samples: List<i16>,
} where 0 < taps.size == sections.size

// The sample that the lanes are given at this step. Zeros follow the block's own.
spec fn Block.sample(self, at: Int) -> i16 { @samples.get(at) else 0 }

// Section k's sum for the t'th sample, counting from 1, if outputs wrapped and didn't saturate. To
// need no special cases, section -1 is the input, and times 0 and -1 give what was there before.
pub spec fn Block.sum(self, k: Int, t: Int) -> Int {
  opaque

  require -1 <= k < @taps.size
  decreases (k + 1, max(t, 0))

  if k == -1 {
    if t < 0 { return @inputs.before_last * unity }
    return if t == 0 { @inputs.last * unity } else { Int(@sample(t - 1)) * 4096 * unity }
  }

  section = @sections[k]
  if t < 0 { return section.outputs.before_last * unity }
  if t == 0 { return section.outputs.last * unity + section.remainder }

  taps_of(@taps[k]).products(
    raw_output(@sum(k - 1, t)),
    raw_output(@sum(k - 1, t - 1)),
    raw_output(@sum(k - 1, t - 2)),
    raw_output(@sum(k, t - 1)),
    raw_output(@sum(k, t - 2)),
  ) + @sum(k, t - 1).floor_mod(unity)
}

// Its output then.
pub spec fn Block.level(self, k: Int, t: Int) -> Level {
  require -1 <= k < @taps.size

  low_level(raw_output(@sum(k, t)))
}

// Section k after t samples.
pub spec fn Block.section(self, k: Int, t: Int) -> Section {
  require 0 <= k < @taps.size

  Section {
    outputs: History { last: @level(k, t), before_last: @level(k, t - 1) },
    remainder: @sum(k, t).floor_mod(unity),
  }
}

// Whether section k gets through t samples without saturating, so that nothing did wrap.
spec fn Block.stays_in_range(self, k: Int, t: Int) -> Bool {
  opaque

  require 0 <= k < @taps.size

  every time in 1..t + 1 { is_in_range(@sum(k, time)) }
}

pub spec fn Block.never_saturates(self) -> Bool {
  every k in 0..@taps.size { @stays_in_range(k, @samples.size) }
}

// Whether the first few of these levels are the last section's outputs.
pub spec fn Block.starts(self, levels: [i32], count: Int) -> Bool {
  count <= levels.size
    and every at in 0..count { Int(levels[at]) == @level(@taps.size - 1, at + 1) }
}

// Whether no section saturates, and the block gives these levels and leaves these sections.
pub spec fn Block.gives(self, levels: [i32], after: [Section]) -> Bool {
  @starts(levels, @samples.size)
    and after.size == @taps.size
    and (every k in 0..after.size { after[k] == @section(k, @samples.size) })
    and @never_saturates()
}

// These three say that a block with no saturation is made of ordinary steps of its sections.
pub proof fn block_starts(block: Block) {
  claim block.inputs == History { last: block.level(-1, 0), before_last: block.level(-1, -1) }
  claim every k in 0..block.taps.size { block.sections[k] == block.section(k, 0) }
}

pub proof fn input_level(block: Block, at: Int) {
  require 0 <= at < block.samples.size
  claim block.level(-1, at + 1) == Int(block.samples[at]) * 4096
}

pub proof fn section_steps(block: Block, k: Int, t: Int) {
  require 0 <= k < block.taps.size, 0 <= t < block.samples.size, block.never_saturates()

  spec inputs = History { last: block.level(k - 1, t), before_last: block.level(k - 1, t - 1) }
  spec sum = block.sum(k, t + 1)
  claim sum == block.section(k, t).exact_sum(block.taps[k], block.level(k - 1, t + 1), inputs)
  claim is_in_range(sum) and block.section(k, t + 1) == block.section(k, t).after_sum(sum)
}

// A lane has section k's coefficients, and the inputs that go before sample t + 1. Those arrive in
// the two steps before the section joins.
spec fn Block.feeds(self, lane: Lane, k: Int, t: Int) -> Bool {
  opaque

  require 0 <= k < @taps.size

  lane.taps == taps_of(@taps[k])
    and (t < -1 or lane.x1 == raw_output(@sum(k - 1, t)))
    and (t < 0 or lane.x2 == raw_output(@sum(k - 1, t - 1)))
}

// A lane holds section k as it is after t samples, and has flagged any output that it has dropped.
spec fn Block.is_held(self, lane: Lane, k: Int, t: Int) -> Bool {
  opaque

  require 0 <= k < @taps.size

  t >= 0
    and lane.remainder == @sum(k, t).floor_mod(unity)
    and lane.y1 == raw_output(@sum(k, t))
    and lane.y2 == raw_output(@sum(k, t - 1))
    and (t < 1 or lane.y3 == raw_output(@sum(k, t - 2)))
    and (lane.is_flagged or @stays_in_range(k, t - 3))
}

// The lanes after this many steps, with this many sections joined.
spec fn Lanes.follow<n, width>(self, block: Block, steps: Int, joined: Int) -> Bool {
  opaque

  block.taps.size == n
    and 0 <= joined <= n
    and (every k in 0..n { block.feeds(@lane(n - 1 - k), k, steps - k * lag) })
    and (every k in 0..joined { block.is_held(@lane(n - 1 - k), k, steps - k * lag) })
}

// The five products are too small to wrap in 64 bits, so 36 bits tell whether an output is in
// range.
proof fn beyond_is_out_of_range(block: Block, k: Int, t: Int) {
  require 0 <= k < block.taps.size
  claim is_beyond(raw_output(block.sum(k, t))) == not is_in_range(block.sum(k, t))

  prove -(1 << 63) <= block.sum(k, t) < 1 << 63
}

proof fn lane_steps(block: Block, lane: Lane, k: Int, t: Int, x0: Int) {
  require 0 <= k < block.taps.size, block.feeds(lane, k, t)
  require t < -2 or x0 == raw_output(block.sum(k - 1, t + 1))
  claim block.feeds(lane.after(x0), k, t + 1)
  claim if block.is_held(lane, k, t) { block.is_held(lane.after(x0), k, t + 1) }

  beyond_is_out_of_range(block, k, t - 2)
}

proof fn lanes_join<n, width>(
  before: Lanes<n, width>,
  lanes: Lanes<n, width>,
  block: Block,
  steps: Int,
  k: Int,
  lane: Int,
  section: Section,
) {
  about before.follow(block, steps, k), lanes.is_join_of(before, lane, section)

  require before.follow(block, steps, k), lanes.is_join_of(before, lane, section)
  require 0 <= k < n, steps == k * lag, lane == n - 1 - k, section == block.sections[k]

  claim lanes.follow(block, steps, k + 1)
}

// A section has to join on time, since the next lane's inputs start to come from it a step later.
proof fn lanes_step<n, width>(
  before: Lanes<n, width>,
  lanes: Lanes<n, width>,
  block: Block,
  steps: Int,
  joined: Int,
  sample: i16,
) {
  about before.follow(block, steps, joined), lanes.is_step_of(before, sample)

  require before.follow(block, steps, joined), lanes.is_step_of(before, sample)
  require 0 <= steps, joined == n or steps < joined * lag, sample == block.sample(steps)

  claim lanes.follow(block, steps + 1, joined)
  claim if joined == n {
    low_level(lanes.lane(0).y1) == block.level(n - 1, steps + 1 - (n - 1) * lag)
  }

  prove every k in 0..n {
    block.feeds(lanes.lane(n - 1 - k), k, steps + 1 - k * lag)
      and (k >= joined or block.is_held(lanes.lane(n - 1 - k), k, steps + 1 - k * lag))
  } by {
    x0 = before.input(n - 1 - k, sample)
    if k == 0 {
      // The first section is fed by the sample itself.
      unfold block.sum(-1, steps + 1)
    } else if steps - k * lag >= -2 {
      // The feeding lane is `lag` samples ahead, so its oldest output is this lane's next input.
      prove block.is_held(before.lane(n - 1 - (k - 1)), k - 1, steps - (k - 1) * lag)
    }

    lane_steps(block, before.lane(n - 1 - k), k, steps - k * lag, x0)
  }
}

proof fn section_is_held<n, width>(lanes: Lanes<n, width>, block: Block, steps: Int, k: Int) {
  require lanes.follow(block, steps, n), 0 <= k < n
  claim lanes.section(n - 1 - k) == block.section(k, steps - k * lag)
}

proof fn all_stayed_in_range<n, width>(lanes: Lanes<n, width>, block: Block) {
  spec size = block.samples.size
  spec steps = size + (n - 1) * lag

  require lanes.follow(block, steps, n)

  claim if not lanes.has_saturated() {
    every k in 0..n { block.stays_in_range(k, size) }
  }
}
