// Works out a section's coefficients from frequencies in hertz. This uses floating point, so do it
// before filtering starts, or in a `const`.

pub module

import math { pi }
import ./biquad { unity }

pub type Coefficients = biquad.Coefficients
pub type Feedforward = biquad.Feedforward
pub type FirstFeedback = biquad.FirstFeedback
pub type SecondFeedback = biquad.SecondFeedback

pub type Problem = out_of_band | too_fine

Problem is Shown {
  fn text(self) -> Text {
    match self {
      :out_of_band => "a frequency has to be above 0 and below half the sample rate"
      :too_fine => "the coefficients haven't enough bits for that filter at that sample rate"
    }
  }
}

// How many coefficient steps a design has to be from instability. Rounding moves it by up to one,
// so any nearer, a cutoff could be out by more than 2%, or a width by more than 4%.
const least_margin = 26

// A low notch's center goes as the square root of its margin at 0 Hz, which is 2 * b0 + b1.
// Rounding moves that by up to one and a half, so it takes this many steps to hold the center to
// 2%.
const least_center_margin = 39

// How far a gain may be from 0 at a notch's center, or from 1 at the top of a high-pass section's
// band.
const largest_gain_error = 0.02

// A Butterworth high-pass section, which is 3 dB down at `cutoff_hz`.
pub fn high_pass(cutoff_hz: F64, sample_rate_hz: F64) -> Coefficients fails Problem {
  k = half_angle(cutoff_hz, sample_rate_hz).tan()
  damping = F64(2).sqrt() * k
  gain = 1.0 / (1.0 + damping + k * k)
  a1 = to_fixed(2.0 * (k * k - 1.0) * gain)
  a2 = to_fixed((1.0 - damping + k * k) * gain)

  // The three are made from one rounded number, so that a constant input cancels exactly.
  b0 = to_fixed(gain)
  taps = with_margin(b0, -2 * b0, b0, a1, a2)

  // With a cutoff near half the sample rate, b0 is only a few steps.
  top_gain = F64(4 * b0) / F64(unity - a1 + a2)
  if (top_gain - 1.0).abs() > largest_gain_error { fail Problem.too_fine }
  taps
}

// A notch that removes `center_hz`, and is `width_hz` wide where it's 3 dB down.
pub fn notch(center_hz: F64, width_hz: F64, sample_rate_hz: F64) -> Coefficients fails Problem {
  angle = 2.0 * half_angle(center_hz, sample_rate_hz)
  gain = 1.0 / (1.0 + half_angle(width_hz, sample_rate_hz).tan())

  // Sharing the rounded numbers keeps the null complete, and the gain at 0 Hz exactly 1.
  b0 = to_fixed(gain)
  b1 = to_fixed(-2.0 * angle.cos() * gain)
  if 2 * b0 + b1 < least_center_margin { fail Problem.too_fine }

  // A center that's only a little out can still be beyond the edge of a narrow notch.
  if notch_gain(b0, b1, angle) > largest_gain_error { fail Problem.too_fine }
  with_margin(b0, b1, b0, b1, 2 * b0 - unity)
}

// The gain of the notch with these coefficients, for a tone that turns by `angle` in each sample.
fn notch_gain(b0: Fixed, b1: Fixed, angle: F64) -> F64 {
  off_center = F64(2 * b0) * angle.cos() + F64(b1)
  damping = F64(2 * (unity - b0)) * angle.sin()
  off_center.abs() / off_center.hypot(damping)
}

// Half of the angle that a tone turns through in one sample.
fn half_angle(hz: F64, sample_rate_hz: F64) -> F64 {
  if not (0.0 < hz < sample_rate_hz / 2.0 and sample_rate_hz.is_finite()) {
    fail Problem.out_of_band
  }

  pi * (hz / sample_rate_hz)
}

type Fixed = Int where -2 * unity <= it <= 2 * unity

fn to_fixed(value: F64) -> Fixed {
  (value * F64(unity)).round().to_int(-2 * unity, 2 * unity)
    else panic("no coefficient of these designs is beyond 2")
}

fn with_margin(b0: Fixed, b1: Feedforward, b2: Fixed, a1: Fixed, a2: Int) -> Coefficients {
  require -5 * unity <= a2 <= 3 * unity

  if min(unity - a2, unity + a2 - a1.abs()) < least_margin { fail Problem.too_fine }
  Coefficients { b0, b1, b2, a1, a2 }
}
