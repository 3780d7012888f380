// Other tests try some inputs. These work out the supplied filters' worst case over all of them,
// from impulse responses: a linear filter's output is at most its largest input times its
// response's total size. A clearing leaves the filter as if its input had always been held, so
// that's just another input.
import ./biquad { one_count, unity }
import ./design { Coefficients }
import ./heart_filter {
  Mains, for_mains, negligible_level, sample_rate_hz, samples_before_clearing,
}
import ./reference/floating { impulse_response }

const ten_seconds = 10 * sample_rate_hz

fn total_size(response: [F64]) -> F64 { response.sum(h => h.abs()) }

// The most that rounding can move the last section's output, in levels. Each section adds the
// change in its remainder, which is within half a level of a constant, just ahead of its own
// feedback.
fn worst_rounding(cascade: [Coefficients]) -> F64 {
  var worst = 0.0
  for k, taps in cascade {
    var path = copy cascade[k..]
    path[0] = Coefficients { ..taps, b0: unity, b1: -unity, b2: 0 }
    worst += total_size(impulse_response(path)) / 2.0
  }

  worst
}

fn dot(a: [F64], b: [F64]) -> F64 {
  var total = 0.0
  for at, x in a { total += x * b[at] }
  total
}

// While the input is silent, a cascade's exact output is some mix of two ringings for each section.
// These are mixed again to be orthonormal over the wait for clearing, with which they begin.
fn ringings(cascade: [Coefficients]) -> List<List<F64>> {
  var basis = List<List<F64>>()
  for taps in cascade {
    for (b0, b1) in [(unity, 0), (0, unity)] {
      var ringing = impulse_response([Coefficients { ..taps, b0, b1, b2: 0 }])
      for earlier in basis {
        overlap = dot(ringing[..samples_before_clearing], earlier)
        for at, edit value in ringing { value -= overlap * earlier[at] }
      }

      length = dot(ringing[..samples_before_clearing], ringing).sqrt()
      expect length > 0.1  // Two sections with the same poles would ring in other ways too.
      basis.push(ringing.map(value => value / length))
    }
  }

  basis
}

// The most that the floating-point version can still give, in levels, of what's been cleared.
//
// Through a wait, the exact output since the last clearing was negligible but for rounding. That
// limits the size of its mix of ringings, and so, by Cauchy-Schwarz, each of its later samples.
// Clearings are at least a wait apart, and what's left of each is added up.
fn worst_clearing(cascade: [Coefficients]) -> F64 {
  largest = F64(negligible_level) + worst_rounding(cascade)
  mix = largest * F64(samples_before_clearing).sqrt()
  basis = ringings(cascade)

  var worst_from_here = 0.0, total = 0.0
  for at in reverse samples_before_clearing..basis[0].size {
    worst_from_here = max(worst_from_here, mix * basis.sum(ringing => ringing[at].powi(2)).sqrt())
    if at % samples_before_clearing == 0 { total += worst_from_here }
  }

  total
}

test "real clearings lose something, but no more than that worst case" {
  var filter = for_mains(each(Mains.all)), reference = floating.Cascade.new(filter.taps)
  var worst = 0.0
  for blip in [i16(1), -2, 3, -7, 20, -150, 32767] {
    for sample in List.filled(40, blip) + List.filled(ten_seconds, i16(0)) {
      exact = reference.step(F64(sample))
      _ = filter.step(sample)
      if filter.is_at_rest() { worst = max(worst, exact.abs() * F64(one_count)) }
    }
  }

  expect 1.0 < worst <= worst_clearing(filter.taps)
}

test "worst case: no input saturates a section of the supplied filters" {
  cascade = copy for_mains(each(Mains.all)).taps[..each(1..=4)]
  largest = 32768.0 * F64(one_count) * total_size(impulse_response(cascade))
  expect largest + worst_rounding(cascade) < F64(biquad.highest_level)
}

test "worst case: rounding and clearing together are within tolerance" {
  cascade = for_mains(each(Mains.all)).taps
  levels = worst_rounding(cascade) + worst_clearing(cascade)
  expect 0.5 + levels / F64(one_count) <= floating.tolerance
}

test "worst case: every section is negligible in time to be cleared within ten seconds" {
  cascade = copy for_mains(each(Mains.all)).taps[..each(1..=4)]
  tail = total_size(impulse_response(cascade)[ten_seconds - samples_before_clearing - 2..])

  // An earlier sample can differ from the one that's held by twice full scale.
  expect 65535.0 * F64(one_count) * tail + worst_rounding(cascade) < F64(negligible_level)
}
