// The size of c0 + c1/z + c2/z^2 on the unit circle.
fn magnitude(c0: Int, c1: Int, c2: Int, angle: F64) -> F64 {
  real = F64(c0 + c2) * angle.cos() + F64(c1)
  imaginary = F64(c0 - c2) * angle.sin()
  (real * real + imaginary * imaginary).sqrt()
}

fn gain_at(taps: Coefficients, hz: F64, sample_rate_hz: F64) -> F64 {
  angle = 2.0 * pi * hz / sample_rate_hz
  magnitude(taps.b0, taps.b1, taps.b2, angle) / magnitude(unity, taps.a1, taps.a2, angle)
}

test "a high-pass section has the Butterworth response" {
  (cutoff, rate) = each((0.5, 500.0), (0.05, 250.0), (40.0, 1000.0))
  taps = high_pass(cutoff, rate)
  expect taps.b0 + taps.b1 + taps.b2 == 0

  hz = cutoff * each(0.1, 0.5, 1.0, 2.0, 10.0)
  ratio = (pi * cutoff / rate).tan() / (pi * hz / rate).tan()
  butterworth = 1.0 / (1.0 + ratio.powi(4)).sqrt()
  expect (gain_at(taps, hz, rate) / butterworth - 1.0).abs() < 0.002
}

test "a notch removes its center, has its width, and passes the rest" {
  center = each(50.0, 60.0, 100.0, 120.0, 150.0, 180.0)
  taps = notch(center, 4.0, 500.0)
  expect gain_at(taps, center, 500.0) < 0.000001
  expect (gain_at(taps, center + each(-2.0, 2.0), 500.0) - 0.7071).abs() < 0.01
  expect gain_at(taps, 0.0, 500.0) == 1.0
  expect gain_at(taps, 25.0, 500.0) > 0.998
}

test "a frequency outside the band is refused" {
  bad = each(0.0, -1.0, 250.0, 300.0, F64.infinity(), 0.0 / 0.0)
  expect high_pass(bad, 500.0) fails :out_of_band
  expect notch(bad, 4.0, 500.0) fails :out_of_band
  expect notch(50.0, bad, 500.0) fails :out_of_band
}

test "a sample rate that isn't a positive number is refused" {
  expect high_pass(0.5, each(0.0, -500.0, F64.infinity(), 0.0 / 0.0)) fails :out_of_band
}

test "the diagnostic cutoff of 0.05 Hz can be had at 1,000 samples a second" {
  expect (gain_at(high_pass(0.05, 1000.0), 0.05, 1000.0) - 0.7071).abs() < 0.02
}

test "a design that rounding would spoil is refused" {
  expect high_pass(0.05, 8000.0) fails :too_fine
  expect high_pass(249.999999, 500.0) fails :too_fine
  expect notch(50.0, 0.000001, 500.0) fails :too_fine
  expect notch(0.001, 4.0, 500.0) fails :too_fine
}

test "any numbers give a section or a refusal" (hz: F64, width: F64, rate: F64) {
  first = high_pass(hz, rate) catch _ { high_pass(0.5, 500.0) }
  expect first.b0 + first.b1 + first.b2 == 0

  second = notch(hz, width, rate) catch _ { notch(50.0, 4.0, 500.0) }
  expect second.b0 + second.b1 + second.b2 == unity + second.a1 + second.a2
}
