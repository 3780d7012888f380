// The size of c0 + c1/z + c2/z^2 on the unit circle.
fn magnitude(c0: Int, c1: Int, c2: Int, angle: F64) -> F64 {
  real = F64(c0 + c2) * angle.cos() + F64(c1)
  imaginary = F64(c0 - c2) * angle.sin()
  (real * real + imaginary * imaginary).sqrt()
}

fn gain_at(taps: Coefficients, hz: F64, sample_rate_hz: F64) -> F64 {
  angle = 2.0 * pi * hz / sample_rate_hz
  magnitude(taps.b0, taps.b1, taps.b2, angle) / magnitude(unity, taps.a1, taps.a2, angle)
}

test "a high-pass section has the Butterworth response" {
  (cutoff, rate) = each((0.5, 500.0), (0.05, 250.0), (40.0, 1000.0))
  taps = high_pass(cutoff, rate)
  expect taps.b0 + taps.b1 + taps.b2 == 0

  hz = cutoff * each(0.1, 0.5, 1.0, 2.0, 10.0)
  ratio = (pi * cutoff / rate).tan() / (pi * hz / rate).tan()
  butterworth = 1.0 / (1.0 + ratio.powi(4)).sqrt()
  expect (gain_at(taps, hz, rate) / butterworth - 1.0).abs() < 0.002
}

test "a notch removes its center, has its width, and passes the rest" {
  center = each(50.0, 60.0, 100.0, 120.0, 150.0, 180.0)
  taps = notch(center, 4.0, 500.0)
  expect gain_at(taps, center, 500.0) < 0.000001
  expect (gain_at(taps, center + each(-2.0, 2.0), 500.0) - 0.7071).abs() < 0.01
  expect gain_at(taps, 0.0, 500.0) == 1.0
  expect gain_at(taps, 25.0, 500.0) > 0.998
}

test "a frequency outside the band is refused" {
  bad = each(0.0, -1.0, 250.0, 300.0, F64.infinity(), 0.0 / 0.0)
  expect high_pass(bad, 500.0) fails :out_of_band
  expect notch(bad, 4.0, 500.0) fails :out_of_band
  expect notch(50.0, bad, 500.0) fails :out_of_band
}

test "a sample rate that isn't a positive number is refused" {
  expect high_pass(0.5, each(0.0, -500.0, F64.infinity(), 0.0 / 0.0)) fails :out_of_band
}

test "the diagnostic cutoff of 0.05 Hz can be had at 1,000 samples a second" {
  expect (gain_at(high_pass(0.05, 1000.0), 0.05, 1000.0) - 0.7071).abs() < 0.02
}

test "a design that rounding would spoil is refused" {
  expect high_pass(0.05, 8000.0) fails :too_fine
  expect high_pass(249.999999, 500.0) fails :too_fine
  expect notch(50.0, 0.000001, 500.0) fails :too_fine
  expect notch(0.001, 4.0, 500.0) fails :too_fine
}

// These read a section's frequencies back from its rounded coefficients, as parts of the sample
// rate.
fn center_of(taps: Coefficients) -> F64 {
  (F64(2 * taps.b0 + taps.b1) / F64(2 * taps.b0 - taps.b1)).sqrt().atan() / pi
}

fn width_of(taps: Coefficients) -> F64 { (F64(unity - taps.a2) / F64(unity + taps.a2)).atan() / pi }

// Where a high-pass section is 3 dB down on its own gain at half the sample rate.
fn cutoff_of(taps: Coefficients) -> F64 {
  target = gain_at(taps, 0.5, 1.0) / F64(2).sqrt()
  var low = 0.0, high = 0.5
  for _ in 0..40 {
    middle = (low + high) / 2.0
    if gain_at(taps, middle, 1.0) < target { low = middle } else { high = middle }
  }

  low
}

fn is_within(found: F64, asked: F64, part: F64) -> Bool { (found / asked - 1.0).abs() <= part }

fn sweep(from: F64, to: F64) -> List<F64> {
  List.filled_by(3000, i => from + (to - from) * F64(i) / 3000.0)
}

// How far an accepted design's gain may be from the exact filter's: where that's meant to be 0 or
// 1, and on the slopes between.
const gain_tolerance = 0.02
const slope_tolerance = 0.03

// The frequency on one side of an exact notch at which its gain is the sine of `phase`.
fn on_notch_slope(center: F64, width: F64, phase: F64) -> F64 {
  turn = (phase.tan() * (pi * width).tan()).atan()
  (((2.0 * pi * center).cos() * turn.cos()).acos() - turn) / (2.0 * pi)
}

// Returns whether the notch was accepted.
fn expect_true_notch(center: F64, width: F64) -> Bool {
  taps = notch(center, width, 1.0) catch :too_fine { return false }
  expect is_within(center_of(taps), center, 0.02)
  expect is_within(width_of(taps), width, 0.04)
  expect gain_at(taps, center, 1.0) <= gain_tolerance
  for phase in [-1.2, -0.8, -0.4, 0.4, 0.8, 1.2] {
    gain = gain_at(taps, on_notch_slope(center, width, phase), 1.0)
    expect (gain - phase.sin().abs()).abs() <= slope_tolerance
  }

  true
}

fn expect_true_high_pass(cutoff: F64) -> Bool {
  taps = high_pass(cutoff, 1.0) catch :too_fine { return false }
  expect is_within(cutoff_of(taps), cutoff, 0.02)
  expect (gain_at(taps, 0.5, 1.0) - 1.0).abs() <= gain_tolerance
  for ratio in [0.5, 0.85, 1.0, 1.2, 1.5, 2.0] {
    gain = gain_at(taps, (ratio * (pi * cutoff).tan()).atan() / pi, 1.0)
    expect (gain - 1.0 / (1.0 + ratio.powi(-4)).sqrt()).abs() <= slope_tolerance
  }

  true
}

test "a design whose frequency would be over 2% out is refused" {
  expect notch(0.0257, 10.0, 500.0) fails :too_fine   // It would be 2.6% low.
  expect high_pass(0.0238005, 500.0) fails :too_fine  // It would be 2.05% high.
}

test "a narrow notch that rounding would move off its center is refused" {
  expect notch(50.0, 0.1, 192_000.0) fails :too_fine  // It would leave 22% of the hum.
  expect notch(0.05, 0.001, 500.0) fails :too_fine    // It would leave 42%.
  expect notch(249.97, 0.001, 500.0) fails :too_fine  // It would leave nearly all.
}

test "a high-pass section that rounding would make too loud or too soft is refused" {
  expect high_pass(249.97, 500.0) fails :too_fine   // It would be 5% too loud.
  expect high_pass(249.972, 500.0) fails :too_fine  // It would be 3% too soft.
}

test "a notch is true, where low ones start to be accepted" {
  width = each(0.5, 1.0, 4.0, 10.0, 25.0, 60.0, 125.0) / 500.0
  accepted = sweep(4e-5, 1.2e-4).map(center => expect_true_notch(center, width))
  expect accepted.has(true) and accepted.has(false)
}

test "a notch is true, where narrow ones start to be accepted" {
  center = each(50.0, 125.0, 180.0) / 500.0
  accepted = sweep(5e-9, 5e-8).map(width => expect_true_notch(center, width))
  expect accepted.has(true) and accepted.has(false)
}

test "a notch is true, where high ones stop being accepted" {
  width = each(0.5, 4.0, 125.0, 240.0) / 500.0
  accepted = sweep(4e-5, 3e-4).map(gap => expect_true_notch(0.5 - gap, width))
  expect accepted.has(true) and accepted.has(false)
}

test "a very narrow notch is true, though it has to be further from each end of the band" {
  is_high = each(false, true)
  gaps = sweep(4e-5, 1.2e-4) + sweep(4e-5, 3e-4) + sweep(3e-4, 4e-3)
  accepted =
    gaps.map(gap => expect_true_notch(if is_high { 0.5 - gap } else { gap }, 0.001 / 500.0))
  expect accepted.has(true) and accepted.has(false)
}

test "a monitor's notches aren't refused" {
  center = each(50.0, 60.0) * each(1.0, 2.0, 3.0)
  expect notch(center, each(0.1, 1.0, 4.0), each(400.0, 500.0, 1000.0, 8000.0)) succeeds
}

test "a high-pass section is true, where low ones start to be accepted" {
  accepted = sweep(4e-5, 7e-5).map(cutoff => expect_true_high_pass(cutoff))
  expect accepted.has(true) and accepted.has(false)
}

test "a high-pass section is true, where high ones stop being accepted" {
  accepted = sweep(4e-5, 2e-4).map(gap => expect_true_high_pass(0.5 - gap))
  expect accepted.has(true) and accepted.has(false)
}

// Rounding does most harm at the two ends of the band, so this is spread over nine decades at each.
data Frequency { from_top: Bool, decades: u16 }

fn Frequency.part(self) -> F64 {
  distance = 0.25 * F64(10).pow(-9.0 * F64(@decades) / 65536.0)
  if @from_top { 0.5 - distance } else { distance }
}

test "any design that's accepted is the filter asked for" (hz: Frequency, width: Frequency) {
  _ = expect_true_high_pass(hz.part())
  _ = expect_true_notch(hz.part(), width.part())
}

test "any numbers give a section or a refusal" (hz: F64, width: F64, rate: F64) {
  first = high_pass(hz, rate) catch _ { high_pass(0.5, 500.0) }
  expect first.b0 + first.b1 + first.b2 == 0

  second = notch(hz, width, rate) catch _ { notch(50.0, 4.0, 500.0) }
  expect second.b0 + second.b1 + second.b2 == unity + second.a1 + second.a2
}
