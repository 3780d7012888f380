// One second-order section in direct form I, with a wide accumulator, a saturated output and error
// feedback.

must not panic

// A coefficient is a whole number of steps of 2^-28.
pub const coefficient_bits = 28
pub const unity = 1 << coefficient_bits

// Inside the cascade a sample has 12 bits below one count, which keep rounding out of sight. The 4
// that are left above full scale let it overshoot without saturating a section.
pub const fraction_bits = 12

// This is for code. Claims write README.md's figure of 4096, so that they check this too.
pub const one_count = 1 << fraction_bits

pub const lowest_level = -(1 << 31)
pub const highest_level = (1 << 31) - 1

// The signal between sections. It has 32 bits, but is kept in an Int, ready to be multiplied.
pub type Level = Int where lowest_level <= it <= highest_level

// With these ranges the five products total at most 15 * 2^59, so a 64-bit sum can't overflow.
pub type Feedforward = Int where -4 * unity <= it <= 4 * unity
pub type FirstFeedback = Int where -2 * unity < it < 2 * unity
pub type SecondFeedback = Int where -unity < it < unity

// The filter (b0 + b1/z + b2/z^2) / (1 + a1/z + a2/z^2), with each number multiplied by `unity`.
// Its poles have to be inside the unit circle, so an unstable section can't be built.
pub data Coefficients {
  b0: Feedforward,
  b1: Feedforward,
  b2: Feedforward,
  a1: FirstFeedback,
  a2: SecondFeedback,
} where -(unity + a2) < a1 < unity + a2

// The last two levels of a signal. One section's past outputs are the next one's past inputs.
pub data History { last: Level = 0, before_last: Level = 0 }

pub fn History.after(self, level: Level) -> History {
  claim result.last == level and result.before_last == @last

  History { last: level, before_last: @last }
}

// The part of a sum that was too fine for its output, in steps of 2^-28 of a level.
type Remainder = Int where 0 <= it < unity

// What a section remembers from one sample to the next.
pub data Section { outputs: History = History {}, remainder: Remainder = 0 }

// Works out the next output, which becomes `outputs.last`. Returns whether it was saturated.
//
// The output is rounded down, and the remainder is added to the next sum. That leaves the rounding
// error with no steady part, which a high-pass section would amplify some 25,000 times.
pub inline fn Section.step(edit self, taps: Coefficients, input: Level, inputs: History) -> Bool {
  spec past = old @outputs
  spec exact = (old self).exact_sum(taps, input, inputs)

  // Nothing is lost to rounding, and an overload stops at the rail on its own side.
  claim result == not is_in_range(exact)
  claim if not result { @outputs.last * unity + @remainder == exact }
  claim if result {
    @outputs.last == if exact < 0 { lowest_level } else { highest_level }
  }

  claim @outputs.before_last == past.last

  // The same as one value, for the claims about a cascade.
  claim self == (old self).after_sum(exact)

  // The terms that are known soonest come first, so that the processor needn't wait for them.
  sum = taps.b2 * inputs.before_last
    + taps.b1 * inputs.last
    - taps.a2 * @outputs.before_last
    + @remainder
    - taps.a1 * @outputs.last
    + taps.b0 * input

  // What saturation cuts off isn't fed back, since that would prolong an overload.
  @remainder = sum & (unity - 1)
  output = sum >> coefficient_bits

  // A branch that's never taken is about a quarter faster here than a clamp.
  if lowest_level <= output <= highest_level {
    @outputs = @outputs.after(output)
    return false
  }

  @outputs = @outputs.after(if output < 0 { lowest_level } else { highest_level })
  true
}

// The sum that a section's next output comes from, in steps of 2^-28 of a level.
pub spec fn Section.exact_sum(self, taps: Coefficients, input: Level, inputs: History) -> Int {
  taps.b0 * input
    + taps.b1 * inputs.last
    + taps.b2 * inputs.before_last
    - taps.a1 * @outputs.last
    - taps.a2 * @outputs.before_last
    + @remainder
}

// Whether a sum gives a level without being saturated.
pub spec fn is_in_range(sum: Int) -> Bool {
  lowest_level * unity <= sum < (highest_level + 1) * unity
}

// The section once it has rounded this sum down and saturated it.
pub spec fn Section.after_sum(self, sum: Int) -> Section {
  output = min(max(sum.floor_div(unity), lowest_level), highest_level)
  Section { outputs: @outputs.after(output), remainder: sum.floor_mod(unity) }
}
