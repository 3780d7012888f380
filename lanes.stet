// Runs all of a cascade's sections at once, each in a lane of a vector.
//
// A section can't start on a sample until the one before it has finished with that sample. So the
// lanes are staggered: each works `lag` samples behind the one that feeds it. Testing for
// saturation at each step would cost a fifth of the speed, so it's only reported at the end.

must not panic

part proofs/lane, proofs/stagger

import ./biquad {
  Coefficients, History, Level, Section, coefficient_bits, is_in_range, one_count, unity,
}

// Moving a level to the next lane is slow. Given three steps, it's never waited for.
const lag = 3

// The fewest samples that n sections can run on.
pub fn shortest_run(n: Size) -> Int { lag * n }

// A section's output before it's saturated, in two's complement. AVX2 can't shift a sign into 64
// bits, so the top 28 are left as zeros.
type Raw = u64 where it < 1 << 36

inline fn raw(sum: Int) -> Raw {
  claim Int(result) == raw_output(sum)

  u64.wrap(sum) >> coefficient_bits
}

// This is only the output if it's in range, which `excess` tells.
inline fn level_of(output: Raw) -> Level {
  claim result == low_level(Int(output))

  Int(i32.wrap(output))
}

// Bits 32 to 35 of this are zero if the output didn't need saturating.
inline fn excess(output: Raw) -> u64 {
  claim is_flagged(result) == is_beyond(Int(output))

  output + (1 << 31)
}

// The coefficients again, as i32s, which get them the quick 32-bit multiplication.
type Feedforward = i32 where -4 * unity <= it <= 4 * unity
type FirstFeedback = i32 where -2 * unity < it < 2 * unity
type SecondFeedback = i32 where -unity < it < unity

// The last section is in lane 0, where its output is quickest to read, and the first in lane n - 1.
// Any lanes above that are idle. x1 and x2 are the last two inputs, and y1 to y3 the last three
// outputs.
type Lanes<n, width> {
  b0: [Feedforward; width] = [0; width],
  b1: [Feedforward; width] = [0; width],
  b2: [Feedforward; width] = [0; width],
  minus_a1: [FirstFeedback; width] = [0; width],
  minus_a2: [SecondFeedback; width] = [0; width],
  sums: [Int; width] = [0; width],
  x1: [Raw; width],
  x2: [Raw; width],
  y1: [Raw; width] = [0; width],
  y2: [Raw; width] = [0; width],
  y3: [Raw; width] = [0; width],
  excesses: [u64; width] = [0; width],
} where 0 < n <= width

// Puts the last section's output for each sample in `levels`, and returns the sections as they are
// after that. It returns none, and the levels are of no use, if one may have saturated or there
// are too many for the registers.
pub inline fn run<n>(
  taps: [Coefficients; n],
  inputs: History,
  sections: [Section; n],
  samples: [i16],
  edit levels: [i32],
) -> [Section; n]? {
  require n > 0, samples.size >= shortest_run(n), levels.size == samples.size
  claim if result is some(after) {
    Block { taps, inputs, sections, samples }.gives(levels, after)
  }

  // Rows are only made into vectors if they fill them, so some lanes may be left idle.
  if n <= 2 {
    return run_in<n, n>(taps, inputs, sections, samples, edit levels)
  }

  if n <= 4 {
    return run_in<n, 4>(taps, inputs, sections, samples, edit levels)
  }

  if n <= 8 {
    return run_in<n, 8>(taps, inputs, sections, samples, edit levels)
  }

  none
}

inline fn run_in<n, width>(
  taps: [Coefficients; n],
  inputs: History,
  sections: [Section; n],
  samples: [i16],
  edit levels: [i32],
) -> [Section; n]? {
  require 0 < n <= width, samples.size >= shortest_run(n), levels.size == samples.size
  spec block = Block { taps, inputs, sections, samples }
  claim if result is some(after) { block.gives(levels, after) }

  // A lane also runs before its section joins and after it leaves, but those outputs aren't used.
  var lanes = Lanes<n, width>.new(taps, inputs)
  for k in 0..n - 1 {
    invariant lanes.follow(block, k * lag, k)

    lanes.join(n - 1 - k, sections[k])
    for i in 0..lag {
      invariant lanes.follow(block, k * lag + i, k + 1)

      _ = lanes.step(samples[k * lag + i])
    }
  }

  lanes.join(0, sections[n - 1])
  delay = (n - 1) * lag
  for at in delay..samples.size {
    invariant lanes.follow(block, at, n) and block.starts(levels, at - delay)

    levels[at - delay] = lanes.step(samples[at])
  }

  var after = [Section {}; n]
  for k in 0..n - 1 {
    spec steps = samples.size + k * lag

    invariant lanes.follow(block, steps, n) and block.starts(levels, steps - delay)
    invariant every j in 0..k { after[j] == block.section(j, samples.size) }

    after[k] = lanes.section(n - 1 - k)
    proof section_is_held(lanes, block, steps, k)
    for i in 0..lag {
      invariant lanes.follow(block, steps + i, n) and block.starts(levels, steps + i - delay)

      levels[samples.size - delay + k * lag + i] = lanes.step(0)
    }
  }

  after[n - 1] = lanes.section(0)
  proof section_is_held(lanes, block, samples.size + delay, n - 1)
  proof all_stayed_in_range(lanes, block)
  if lanes.has_saturated() { none } else { after }
}

inline fn Lanes.new<n, width>(taps: [Coefficients; n], inputs: History) -> Lanes<n, width> {
  require 0 < n <= width
  claim every lane in 0..n {
    result.lane(lane).taps == taps_of(taps[n - 1 - lane])
      and result.lane(lane).x1 == raw_output(inputs.last * unity)
      and result.lane(lane).x2 == raw_output(inputs.before_last * unity)
  }

  var lanes: Lanes<n, width> = Lanes {
    x1: [raw(inputs.last * unity); width],
    x2: [raw(inputs.before_last * unity); width],
  }

  for lane in 0..n {
    section = taps[n - 1 - lane]
    lanes.b0[lane] = i32(section.b0)
    lanes.b1[lane] = i32(section.b1)
    lanes.b2[lane] = i32(section.b2)
    lanes.minus_a1[lane] = i32(-section.a1)
    lanes.minus_a2[lane] = i32(-section.a2)
  }

  lanes
}

// Starts a section in its lane. Its past inputs are there already, from the lane that feeds it.
inline fn Lanes.join<n, width>(edit self, joining: Size, section: Section) {
  claim @is_join_of(old self, joining, section)

  last = raw(section.outputs.last * unity)
  before_last = raw(section.outputs.before_last * unity)
  for lane in 0..width {
    @sums[lane] = if lane == joining { section.remainder } else { @sums[lane] }
    @y1[lane] = if lane == joining { last } else { @y1[lane] }
    @y2[lane] = if lane == joining { before_last } else { @y2[lane] }
  }
}

inline fn Lanes.section<n, width>(self, lane: Size) -> Section {
  require lane < n
  claim result.outputs.last == low_level(@lane(lane).y1)
  claim result.outputs.before_last == low_level(@lane(lane).y2)
  claim result.remainder == @lane(lane).remainder

  Section {
    outputs: History { last: level_of(@y1[lane]), before_last: level_of(@y2[lane]) },
    remainder: @sums[lane] & (unity - 1),
  }
}

// `Section.step` in every lane. Returns the last section's output.
inline fn Lanes.step<n, width>(edit self, sample: i16) -> i32 {
  spec start = old self
  claim @is_step_of(start, sample)

  claim Int(result) == low_level(@lane(0).y1)

  input = raw(Int(sample) * one_count * unity)
  var x0: [Raw; width] = [0; width]
  for lane in 0..width {
    x0[lane] = if lane >= n - 1 { input } else { @y3[lane + 1] }
  }

  // A step takes as long as y1 does to be multiplied, added and shifted, so that term comes last.
  for lane in 0..width {
    invariant every i in 0..lane { @sums[i] == start.lane(i).next_sum(Int(x0[i])) }

    known = Int(@b2[lane]) * level_of(@x2[lane])
      + Int(@b1[lane]) * level_of(@x1[lane])
      + Int(@b0[lane]) * level_of(x0[lane])
      + Int(@minus_a2[lane]) * level_of(@y2[lane])
    @sums[lane] = (@sums[lane] & (unity - 1)) + known + Int(@minus_a1[lane]) * level_of(@y1[lane])
  }

  // The oldest output is the one to test, since nothing else is waiting for it.
  for lane in 0..width {
    invariant every i in 0..lane {
      is_flagged(@excesses[i]) == (is_flagged(start.excesses[i]) or is_beyond(Int(@y3[i])))
    }

    @excesses[lane] |= excess(@y3[lane])
  }

  (@x1, @x2) = (x0, @x1)
  (@y2, @y3) = (@y1, @y2)
  for lane in 0..width {
    invariant every i in 0..lane { Int(@y1[i]) == raw_output(@sums[i]) }

    @y1[lane] = raw(@sums[lane])
  }

  i32(level_of(@y1[0]))
}

inline fn Lanes.has_saturated<n, width>(self) -> Bool {
  claim if not result {
    every lane in 0..n { not @lane(lane).has_saturated() }
  }

  var bits: u64 = 0
  for lane in 0..width {
    invariant is_flagged(bits) or every i in 0..lane { not @lane(i).has_saturated() }

    bits |= @excesses[lane] | excess(@y1[lane]) | excess(@y2[lane]) | excess(@y3[lane])
  }

  (bits >> 32) & 0xf != 0
}
