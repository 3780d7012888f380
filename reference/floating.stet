// The same filters in floating point, which the tolerance is measured against. It's only for tests.
import ../design { Coefficients }

// How far an unclipped sample of the supplied filters may be from this version's, in counts.
pub const tolerance = 0.6

// A section in transposed direct form II, so that it shares no structure with the real one.
type Section { b0: F64, b1: F64, b2: F64, a1: F64, a2: F64, first: F64 = 0.0, second: F64 = 0.0 }

pub type Cascade { sections: List<Section> }

fn real(coefficient: Int) -> F64 { F64(coefficient) / 268_435_456.0 }

pub fn Cascade.new(cascade: [Coefficients]) -> Cascade {
  sections = cascade.map(taps => Section {
    b0: real(taps.b0),
    b1: real(taps.b1),
    b2: real(taps.b2),
    a1: real(taps.a1),
    a2: real(taps.a2),
  })

  Cascade { sections }
}

pub fn Cascade.step(edit self, sample: F64) -> F64 {
  var value = sample
  for edit section in @sections {
    output = section.b0 * value + section.first
    section.first = section.b1 * value - section.a1 * output + section.second
    section.second = section.b2 * value - section.a2 * output
    value = output
  }

  value
}

// That's 20 seconds, in which the supplied filters' slowest response falls by a factor of 10^19.
const response_size = 10_000

pub fn impulse_response(cascade: [Coefficients]) -> List<F64> {
  var filter = Cascade.new(cascade)
  List.filled_by(response_size, i => filter.step(if i == 0 { 1.0 } else { 0.0 }))
}
